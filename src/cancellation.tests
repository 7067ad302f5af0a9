// Scenes that compare a run's results with what its recordings call for.
import server/scenarios
import ./main
import ./scenes {
  ann_with, expect_results, finish_run, flagged_blocks, report_of, residual_of, sign_up, start_run,
  wait_for,
}
import ./signals { echo_of, late_echo_of, noise, plain_flags, silence, usual, with_talker }

with scenarios

test "a run stores its residual, and says how well it did" {
  scenarios.run(main.main, () => {
    far_end = noise(1100, 10_000)
    microphone = with_talker(echo_of(far_end), 600, 700)
    ann = ann_with(far_end, microphone)
    path = start_run(ann)
    expect_results(ann, path, far_end, microphone)

    shown = ann.get(path)
    expect shown.int_at("summary.blocks") == 5 and shown.int_at("summary.double_talk_blocks") == 1
    expect shown.json_at("summary.erle_db").to_float() is some(erle) and 20.0 < erle < 30.0
    bo = sign_up("bo")
    expect bo.get("{path}/residual").status() == 404
    expect bo.get("{path}/echo_path.csv").status() == 404

    expect ann.delete(path).status() == 204
    expect ann.get("{path}/echo_path.csv").status() == 404
  })
}

test "a summary has nulls if the microphone is silent or empty, or is all double-talk" {
  (microphone, blocks, double_talk_blocks) =
    each((silence(300), 2, 0), (silence(0), 0, 0), (noise(300, 20_000), 2, 2))
  scenarios.run(main.main, () => {
    ann = ann_with(noise(300, 1000), microphone)
    summary = wait_for(ann, start_run(ann), "done").json_at("summary")
    expect summary
      == "\{\"blocks\":{blocks},\"double_talk_blocks\":{double_talk_blocks},\"erle_db\":null,"
        + `"strongest_lag":null}`
    expect ann.get("/runs").json_at("runs.0.summary") == summary
  })
}

test "the report describes the stored residual, with its double-talk and its silence" {
  scenarios.run(main.main, () => {
    far_end = noise(1100, 10_000)
    var microphone = with_talker(echo_of(far_end), 300, 400)
    microphone[768..1024].fill(0)
    ann = ann_with(far_end, microphone)
    path = start_run(ann)
    expect_results(ann, path, far_end, microphone)

    sheet = ann.get("{path}/blocks.csv")
    expect sheet.header("content-type") == "text/csv; charset=utf-8"
    rows = sheet.body.lines()[1..].map(line => line.split(',').list())
    expect rows.map(row => row[7]) == ["false", "true", "false", "false", "false"]
    expect rows.map(row => row[6] == "undefined") == [false, false, false, true, false]

    residual = residual_of(ann, path)
    for row in rows {
      from = row[1].to_int() else panic("that's a number")
      upto = from + (row[2].to_int() else panic("that's a number"))
      expect row[4].to_int() == microphone[from..upto].sum(sample => Int(sample).pow(2))
      expect row[5].to_int() == residual[from..upto].sum(sample => Int(sample).pow(2))
    }

    expect sign_up("bo").get("{path}/blocks.csv").status() == 404
  })
}

test "a downloaded residual is clamped, whether or not the filter is frozen" {
  // The filter learns to copy the far end, and then the microphone hears the opposite, so the error
  // is about 60,000. Only the louder microphone is over the threshold.
  heard: i16 = each(30_000, 30_001)
  scenarios.run(main.main, () => {
    settings = Settings { filter_length: 1, step_size: 0.1, double_talk_threshold: 1.0 }
    loud = List.filled(256, i16(30_000))
    (far_end, microphone) = (loud + [30_000, -30_000], loud + [-heard, heard])
    ann = ann_with(far_end, microphone)
    path = start_run(ann, settings)
    expect_results(ann, path, far_end, microphone, settings)
    expect residual_of(ann, path)[256..] == [-32_768, 32_767]

    // The report measures the clamped samples.
    last_row = report_of(ann, path)[1].split(',').list()
    expect last_row[5] == "{32_768 * 32_768 + 32_767 * 32_767}"
    expect last_row[7] == "{heard == 30_001}"
  })
}

test "a downloaded residual is rounded, with halves away from zero" {
  scenarios.run(main.main, () => {
    // The first block leaves the coefficient at 0.5 * 2 * 1 / (1 + 1), and the second is frozen.
    settings = Settings { filter_length: 1, step_size: 0.5, double_talk_threshold: 2.0 }
    ann = ann_with(silence(255) + [1, 1, -1, 5, -5, 0], silence(255) + [2, 0, 0, 0, 0, 11])
    path = finish_run(ann, settings)
    expect flagged_blocks(ann, path) == [1]
    expect residual_of(ann, path)[255..] == [2, -1, 1, -3, 3, 11]
  })
}

test "an echo that's exactly at the threshold isn't double-talk, and is cancelled" {
  scenarios.run(main.main, () => {
    (far_end, echo) = (List.filled(512, i16(11_000)), List.filled(512, i16(7700)))
    ann = ann_with(far_end, echo)
    path = finish_run(ann, Settings { ..usual, double_talk_threshold: 0.7 })
    expect flagged_blocks(ann, path) == []
    expect residual_of(ann, path)[256..] == silence(256)
  })
}

test "the residual is as long as the microphone, whatever the far end's length" {
  (far_count, microphone_count) = each((0, 0), (0, 300), (300, 0), (100, 513), (513, 100))
  scenarios.run(main.main, () => {
    (far_end, microphone) = (noise(far_count, 10_000), echo_of(noise(microphone_count, 10_000)))
    ann = ann_with(far_end, microphone)
    expect_results(ann, start_run(ann), far_end, microphone)
  })
}

test "the filter carries on from one stretch to the next" {
  set_time_limit(120s)
  scenarios.run(main.main, () => {
    far_end = noise(stretch_size + 300, 10_000)
    microphone = echo_of(far_end + far_end[..300])
    ann = ann_with(far_end, microphone)
    path = start_run(ann)
    expect_results(ann, path, far_end, microphone)
    expect ann.get(path).int_at("summary.blocks") == 259
  })
}

test "a long filter and its detector carry on from one stretch to the next" {
  set_time_limit(120s)

  // The talker stops at the boundary, starts there or spans it. Or the far end stops just before
  // it, so that only the previous stretch shows that the next block is echo.
  (talk_from, talk_upto, far_upto, flagged) = each(
    (-100, 0, 800, [255]),
    (0, 100, 800, [256]),
    (-300, 300, 800, [254, 255, 256, 257]),
    (600, 700, -20, [258]),
  )

  scenarios.run(main.main, () => {
    settings = Settings { ..usual, filter_length: 300 }
    far_end = noise(stretch_size + far_upto, 10_000)
    echo = late_echo_of(far_end + silence(800 - far_upto), 299)
    microphone = with_talker(echo, stretch_size + talk_from, stretch_size + talk_upto)
    ann = ann_with(far_end, microphone)
    path = start_run(ann, settings)
    expect_results(ann, path, far_end, microphone, settings)
    expect flagged_blocks(ann, path) == flagged
  })
}

test "a delay moves the far end, whatever part of it the microphone then meets" {
  set_time_limit(120s)
  scenarios.run(main.main, () => {
    far_end = noise(700, 10_000)
    microphone = with_talker(noise(600, 1000, seed: 3), 300, 310)
    ann = ann_with(far_end, microphone)

    // These put each end of the far end before, inside and after the samples that are used.
    for delay in [-707, -706, -703, -700, -400, -100, -8, -7, -3, -1, 1, 255, 256, 599, 600] {
      settings = Settings { ..usual, delay }
      path = start_run(ann, settings)
      expect_results(ann, path, far_end, microphone, settings)

      flagged = flagged_blocks(ann, path)
      expect [0, 1, 2].map(block => flagged.has(block))
        == plain_flags(settings, far_end, microphone)
    }
  })
}

test "the optional settings carry on from one stretch to the next" {
  set_time_limit(120s)
  (delay, leakage) = each((-300, 0.0), (300, 0.0), (300, 0.001))
  scenarios.run(main.main, () => {
    settings = Settings {
      ..usual,
      regularization: 300,
      noise_floor: 60,
      hangover_blocks: 2,
      delay,
      leakage,
    }

    far_end = noise(stretch_size + 1100, 10_000)
    echo = late_echo_of(far_end, delay + 3)
    microphone = with_talker(echo, stretch_size - 300, stretch_size - 290)
    ann = ann_with(far_end, microphone)
    path = start_run(ann, settings)
    expect_results(ann, path, far_end, microphone, settings)
    expect flagged_blocks(ann, path) == [254, 255, 256]
  })
}
