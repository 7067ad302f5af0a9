// Scenes that follow a run from its request to its results.
import tasks
import server/scenarios { TestClient, remove_file, set_disk_fault, stored_rows, wait }
import ./main
import ./scenes {
  ann_with, expect_results, file_names, file_of, finish_run, flagged_blocks, path_of, report_of,
  residual_of, run_body, sign_up, start_run, upload, wait_for,
}
import ./signals { echo_of, late_echo_of, noise, plain_flags, silence, usual, with_talker }

with scenarios

test "a run stores its residual, and says how well it did" {
  scenarios.run(main.main, () => {
    far_end = noise(1100, 10_000)
    microphone = with_talker(echo_of(far_end), 600, 700)
    ann = ann_with(far_end, microphone)
    path = start_run(ann)
    expect_results(ann, path, far_end, microphone)

    shown = ann.get(path)
    expect shown.int_at("summary.blocks") == 5 and shown.int_at("summary.double_talk_blocks") == 1
    expect shown.json_at("summary.erle_db").to_float() is some(erle) and 20.0 < erle < 30.0
    bo = sign_up("bo")
    expect bo.get("{path}/residual").status() == 404
    expect bo.get("{path}/echo_path.csv").status() == 404

    expect ann.delete(path).status() == 204
    expect ann.get("{path}/echo_path.csv").status() == 404
  })
}

test "a summary has nulls if the microphone is silent or empty, or is all double-talk" {
  (microphone, blocks, double_talk_blocks) =
    each((silence(300), 2, 0), (silence(0), 0, 0), (noise(300, 20_000), 2, 2))
  scenarios.run(main.main, () => {
    ann = ann_with(noise(300, 1000), microphone)
    summary = wait_for(ann, start_run(ann), "done").json_at("summary")
    expect summary
      == "\{\"blocks\":{blocks},\"double_talk_blocks\":{double_talk_blocks},\"erle_db\":null,"
        + `"strongest_lag":null}`
    expect ann.get("/runs").json_at("runs.0.summary") == summary
  })
}

test "the report describes the stored residual, with its double-talk and its silence" {
  scenarios.run(main.main, () => {
    far_end = noise(1100, 10_000)
    var microphone = with_talker(echo_of(far_end), 300, 400)
    microphone[768..1024].fill(0)
    ann = ann_with(far_end, microphone)
    path = start_run(ann)
    expect_results(ann, path, far_end, microphone)

    sheet = ann.get("{path}/blocks.csv")
    expect sheet.header("content-type") == "text/csv; charset=utf-8"
    rows = sheet.body.lines()[1..].map(line => line.split(',').list())
    expect rows.map(row => row[7]) == ["false", "true", "false", "false", "false"]
    expect rows.map(row => row[6] == "undefined") == [false, false, false, true, false]

    residual = residual_of(ann, path)
    for row in rows {
      from = row[1].to_int() else panic("that's a number")
      upto = from + (row[2].to_int() else panic("that's a number"))
      expect row[4].to_int() == microphone[from..upto].sum(sample => Int(sample).pow(2))
      expect row[5].to_int() == residual[from..upto].sum(sample => Int(sample).pow(2))
    }

    expect sign_up("bo").get("{path}/blocks.csv").status() == 404
  })
}

test "a downloaded residual is clamped, whether or not the filter is frozen" {
  // The filter learns to copy the far end, and then the microphone hears the opposite, so the error
  // is about 60,000. Only the louder microphone is over the threshold.
  heard: i16 = each(30_000, 30_001)
  scenarios.run(main.main, () => {
    settings = Settings { filter_length: 1, step_size: 0.1, double_talk_threshold: 1.0 }
    loud = List.filled(256, i16(30_000))
    (far_end, microphone) = (loud + [30_000, -30_000], loud + [-heard, heard])
    ann = ann_with(far_end, microphone)
    path = start_run(ann, settings)
    expect_results(ann, path, far_end, microphone, settings)
    expect residual_of(ann, path)[256..] == [-32_768, 32_767]

    // The report measures the clamped samples.
    last_row = report_of(ann, path)[1].split(',').list()
    expect last_row[5] == "{32_768 * 32_768 + 32_767 * 32_767}"
    expect last_row[7] == "{heard == 30_001}"
  })
}

test "a downloaded residual is rounded, with halves away from zero" {
  scenarios.run(main.main, () => {
    // The first block leaves the coefficient at 0.5 * 2 * 1 / (1 + 1), and the second is frozen.
    settings = Settings { filter_length: 1, step_size: 0.5, double_talk_threshold: 2.0 }
    ann = ann_with(silence(255) + [1, 1, -1, 5, -5, 0], silence(255) + [2, 0, 0, 0, 0, 11])
    path = finish_run(ann, settings)
    expect flagged_blocks(ann, path) == [1]
    expect residual_of(ann, path)[255..] == [2, -1, 1, -3, 3, 11]
  })
}

test "an echo that's exactly at the threshold isn't double-talk, and is cancelled" {
  scenarios.run(main.main, () => {
    (far_end, echo) = (List.filled(512, i16(11_000)), List.filled(512, i16(7700)))
    ann = ann_with(far_end, echo)
    path = finish_run(ann, Settings { ..usual, double_talk_threshold: 0.7 })
    expect flagged_blocks(ann, path) == []
    expect residual_of(ann, path)[256..] == silence(256)
  })
}

test "the residual is as long as the microphone, whatever the far end's length" {
  (far_count, microphone_count) = each((0, 0), (0, 300), (300, 0), (100, 513), (513, 100))
  scenarios.run(main.main, () => {
    (far_end, microphone) = (noise(far_count, 10_000), echo_of(noise(microphone_count, 10_000)))
    ann = ann_with(far_end, microphone)
    expect_results(ann, start_run(ann), far_end, microphone)
  })
}

test "the filter carries on from one stretch to the next" {
  set_time_limit(120s)
  scenarios.run(main.main, () => {
    far_end = noise(stretch_size + 300, 10_000)
    microphone = echo_of(far_end + far_end[..300])
    ann = ann_with(far_end, microphone)
    path = start_run(ann)
    expect_results(ann, path, far_end, microphone)
    expect ann.get(path).int_at("summary.blocks") == 259
  })
}

test "a long filter and its detector carry on from one stretch to the next" {
  set_time_limit(120s)

  // The talker stops at the boundary, starts there or spans it. Or the far end stops just before
  // it, so that only the previous stretch shows that the next block is echo.
  (talk_from, talk_upto, far_upto, flagged) = each(
    (-100, 0, 800, [255]),
    (0, 100, 800, [256]),
    (-300, 300, 800, [254, 255, 256, 257]),
    (600, 700, -20, [258]),
  )

  scenarios.run(main.main, () => {
    settings = Settings { ..usual, filter_length: 300 }
    far_end = noise(stretch_size + far_upto, 10_000)
    echo = late_echo_of(far_end + silence(800 - far_upto), 299)
    microphone = with_talker(echo, stretch_size + talk_from, stretch_size + talk_upto)
    ann = ann_with(far_end, microphone)
    path = start_run(ann, settings)
    expect_results(ann, path, far_end, microphone, settings)
    expect flagged_blocks(ann, path) == flagged
  })
}

test "a delay moves the far end, whatever part of it the microphone then meets" {
  set_time_limit(120s)
  scenarios.run(main.main, () => {
    far_end = noise(700, 10_000)
    microphone = with_talker(noise(600, 1000, seed: 3), 300, 310)
    ann = ann_with(far_end, microphone)

    // These put each end of the far end before, inside and after the samples that are used.
    for delay in [-707, -706, -703, -700, -400, -100, -8, -7, -3, -1, 1, 255, 256, 599, 600] {
      settings = Settings { ..usual, delay }
      path = start_run(ann, settings)
      expect_results(ann, path, far_end, microphone, settings)

      flagged = flagged_blocks(ann, path)
      expect [0, 1, 2].map(block => flagged.has(block))
        == plain_flags(settings, far_end, microphone)
    }
  })
}

test "the optional settings carry on from one stretch to the next" {
  set_time_limit(120s)
  (delay, leakage) = each((-300, 0.0), (300, 0.0), (300, 0.001))
  scenarios.run(main.main, () => {
    settings = Settings {
      ..usual,
      regularization: 300,
      noise_floor: 60,
      hangover_blocks: 2,
      delay,
      leakage,
    }

    far_end = noise(stretch_size + 1100, 10_000)
    echo = late_echo_of(far_end, delay + 3)
    microphone = with_talker(echo, stretch_size - 300, stretch_size - 290)
    ann = ann_with(far_end, microphone)
    path = start_run(ann, settings)
    expect_results(ann, path, far_end, microphone, settings)
    expect flagged_blocks(ann, path) == [254, 255, 256]
  })
}

test "whatever fails, a run that was accepted is finished, once" {
  set_time_limit(120s)
  scenarios.run(main.main, () => {
    (far_end, microphone) = (noise(20, 10_000), noise(30, 1000))
    ann = ann_with(far_end, microphone)
    keyed = ann.with_header("idempotency-key", "k")
    reply = simulate(() => {
      sent = keyed.post("/runs", run_body("far", "mic"))
      wait(1s)
      sent
    })

    if reply.end is :status(202) { _ = wait_for(ann, path_of(reply), "done") }
    expect_results(ann, start_run(keyed), far_end, microphone)
    expect ann.get("/runs").int_at("runs.size") == 1
  })
}

test "a run that's done has all of its results, whenever the server was stopped" {
  set_time_limit(120s)
  scenarios.run(main.main, () => {
    ann = ann_with([100], [10])
    keyed = ann.with_header("idempotency-key", "k")
    simulate(only: [:crash, :power_loss], () => {
      _ = keyed.post("/runs", run_body("far", "mic"))
      wait(1s)
    })

    path = start_run(keyed)
    expect_results(ann, path, [100], [10])
    expect report_of(ann, path) == ["0,0,1,0.000000,100,100,0.00,false,false"]
  })
}

test "engineers who run at the same time each get their own residuals" {
  set_time_limit(120s)
  scenarios.run(main.main, () => {
    far_end = noise(20, 10_000)
    clients = [sign_up("ann"), sign_up("bo")]
    microphones = [noise(30, 1000, seed: 3), noise(40, 1000, seed: 4)]
    for i, client in clients {
      expect upload(client, "far", file_of(far_end)).status() == 201
      expect upload(client, "mic", file_of(microphones[i])).status() == 201
    }

    paths = simulate(only: [], () => {
      started = tasks.map_index(6, i => start_run(clients[i % 2]))
      wait(1s)
      started
    })

    for i, path in paths {
      expect_results(clients[i % 2], path, far_end, microphones[i % 2])
    }
  })
}

test "deleting a run or an account leaves no file behind, whenever it comes" {
  set_time_limit(120s)
  (leaves, delay) = (each(false, true), each(0ms, 3s, 1m))
  scenarios.run(main.main, () => {
    ann = ann_with([100], [10])
    set_disk_fault(:slow(2s))  // The worker is part of the way through after 3 s.
    path = start_run(ann)
    wait(delay)
    expect ann.delete(if leaves { "/me" } else { path }).status() == 204

    set_disk_fault(:ok)
    wait(2m)
    expect stored_rows("runs").is_empty()
    expect file_names().size == if leaves { 0 } else { 2 }
  })
}

test "a run whose results don't fit the quota fails, and works once there's room" {
  scenarios.run(main.main, settings: ["QUOTA_BYTES=7000"], () => {
    (far_end, microphone) = (noise(1000, 10_000), noise(1000, 1000))
    ann = ann_with(far_end, microphone)
    first = finish_run(ann)

    second = start_run(ann)
    expect wait_for(ann, second, "failed").text_at("failure") == "over_quota"
    expect ann.get("{second}/residual").status() == 409
    expect ann.get("{second}/blocks.csv").status() == 409
    expect ann.get("{second}/echo_path.csv").text_at("error") == "not_done"
    wait(2m)
    expect file_names().size == 5  // The two recordings, and the first run's results.

    expect ann.delete(first).status() == 204
    expect_results(ann, start_run(ann), far_end, microphone)
  })
}

test "a run fails if there's room for all but its echo path" {
  // A tap of 0 takes a byte. So the results are more than the room that's left, then more than the
  // whole quota, and then the echo path alone is.
  filter_length = each(3500, 6000, 32_768)
  scenarios.run(main.main, settings: ["QUOTA_BYTES=7000"], () => {
    ann = ann_with([], silence(1000))
    path = start_run(ann, Settings { ..usual, filter_length })
    expect wait_for(ann, path, "failed").text_at("failure") == "over_quota"
    wait(2m)
    expect file_names().size == 2
    expect_results(ann, start_run(ann), [], silence(1000))
  })
}

// Starts a run whose results can't be saved, since the disk fills up first.
fn start_run_and_fill_disk(client: TestClient) -> Text {
  set_disk_fault(:slow(2s))
  path = start_run(client)
  set_disk_fault(:full)
  path
}

test "a run waits out a short failure, even if its recordings are deleted" {
  scenarios.run(main.main, () => {
    (far_end, microphone) = (noise(20, 10_000), noise(30, 1000))
    ann = ann_with(far_end, microphone)
    path = start_run_and_fill_disk(ann)
    wait(1m)

    set_disk_fault(:ok)
    for name in ["far", "mic"] { expect ann.delete("/recordings/{name}").status() == 204 }
    expect ann.get(path).text_at("status") == "pending"
    expect ann.get("{path}/residual").status() == 409
    too_early = ann.get("{path}/echo_path.csv")
    expect too_early.status() == 409 and too_early.text_at("error") == "not_done"
    expect_results(ann, path, far_end, microphone)
  })
}

test "a run waits for as long as the disk is too full to save anything" {
  set_time_limit(120s)
  scenarios.run(main.main, () => {
    ann = ann_with([100], [10])
    path = start_run_and_fill_disk(ann)
    wait(1h)

    set_disk_fault(:ok)
    expect_results(ann, path, [100], [10])
  })
}

test "a run that keeps failing says so, and isn't left pending" {
  set_time_limit(120s)
  scenarios.run(main.main, () => {
    ann = ann_with([100], [10])

    for name in file_names() { remove_file("data/blobs/{name}") }

    path = start_run(ann)
    wait(20m)
    expect wait_for(ann, path, "failed").text_at("failure") == "server_error"
  })
}

test "any name of a recording can be in a download's name" {
  scenarios.run(main.main, () => {
    ann = sign_up("ann")
    expect upload(ann, "%0D%0A", file_of([1])).status() == 400
    expect upload(ann, "%22%3B%C3%A9", file_of([1])).status() == 201
    name = `\";é`
    path = start_run(ann, far_end: name, microphone: name)
    expect_results(ann, path, [1], [1])
    expect ann.get("{path}/blocks.csv").status() == 200
  })
}
