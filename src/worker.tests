// Scenes in which a run meets crashes, disk faults, other runs or its own deletion.
import tasks
import server/scenarios { TestClient, remove_file, set_disk_fault, stored_rows, wait }
import ./main
import ./scenes {
  ann_with, expect_results, file_names, file_of, path_of, report_of, run_body, sign_up, start_run,
  upload, wait_for,
}
import ./signals { noise }

with scenarios

test "whatever fails, a run that was accepted is finished, once" {
  set_time_limit(120s)
  scenarios.run(main.main, () => {
    (far_end, microphone) = (noise(20, 10_000), noise(30, 1000))
    ann = ann_with(far_end, microphone)
    keyed = ann.with_header("idempotency-key", "k")
    reply = simulate(() => {
      sent = keyed.post("/runs", run_body("far", "mic"))
      wait(1s)
      sent
    })

    if reply.end is :status(202) { _ = wait_for(ann, path_of(reply), "done") }
    expect_results(ann, start_run(keyed), far_end, microphone)
    expect ann.get("/runs").int_at("runs.size") == 1
  })
}

test "a run that's done has all of its results, whenever the server was stopped" {
  set_time_limit(120s)
  scenarios.run(main.main, () => {
    ann = ann_with([100], [10])
    keyed = ann.with_header("idempotency-key", "k")
    simulate(only: [:crash, :power_loss], () => {
      _ = keyed.post("/runs", run_body("far", "mic"))
      wait(1s)
    })

    path = start_run(keyed)
    expect_results(ann, path, [100], [10])
    expect report_of(ann, path) == ["0,0,1,0.000000,100,100,0.00,false,false"]
  })
}

test "engineers who run at the same time each get their own residuals" {
  set_time_limit(120s)
  scenarios.run(main.main, () => {
    far_end = noise(20, 10_000)
    clients = [sign_up("ann"), sign_up("bo")]
    microphones = [noise(30, 1000, seed: 3), noise(40, 1000, seed: 4)]
    for i, client in clients {
      expect upload(client, "far", file_of(far_end)).status() == 201
      expect upload(client, "mic", file_of(microphones[i])).status() == 201
    }

    paths = simulate(only: [], () => {
      started = tasks.map_index(6, i => start_run(clients[i % 2]))
      wait(1s)
      started
    })

    for i, path in paths {
      expect_results(clients[i % 2], path, far_end, microphones[i % 2])
    }
  })
}

test "deleting a run or an account leaves no file behind, whenever it comes" {
  set_time_limit(120s)
  (leaves, delay) = (each(false, true), each(0ms, 3s, 1m))
  scenarios.run(main.main, () => {
    ann = ann_with([100], [10])
    set_disk_fault(:slow(2s))  // The worker is part of the way through after 3 s.
    path = start_run(ann)
    wait(delay)
    expect ann.delete(if leaves { "/me" } else { path }).status() == 204

    set_disk_fault(:ok)
    wait(2m)
    expect stored_rows("runs").is_empty()
    expect file_names().size == if leaves { 0 } else { 2 }
  })
}

// Starts a run whose results can't be saved, since the disk fills up first.
fn start_run_and_fill_disk(client: TestClient) -> Text {
  set_disk_fault(:slow(2s))
  path = start_run(client)
  set_disk_fault(:full)
  path
}

test "a run waits out a short failure, even if its recordings are deleted" {
  scenarios.run(main.main, () => {
    (far_end, microphone) = (noise(20, 10_000), noise(30, 1000))
    ann = ann_with(far_end, microphone)
    path = start_run_and_fill_disk(ann)
    wait(1m)

    set_disk_fault(:ok)
    for name in ["far", "mic"] { expect ann.delete("/recordings/{name}").status() == 204 }
    expect ann.get(path).text_at("status") == "pending"
    expect ann.get("{path}/residual").status() == 409
    too_early = ann.get("{path}/echo_path.csv")
    expect too_early.status() == 409 and too_early.text_at("error") == "not_done"
    expect_results(ann, path, far_end, microphone)
  })
}

test "a run waits for as long as the disk is too full to save anything" {
  set_time_limit(120s)
  scenarios.run(main.main, () => {
    ann = ann_with([100], [10])
    path = start_run_and_fill_disk(ann)
    wait(1h)

    set_disk_fault(:ok)
    expect_results(ann, path, [100], [10])
  })
}

test "a run that keeps failing says so, and isn't left pending" {
  set_time_limit(120s)
  scenarios.run(main.main, () => {
    ann = ann_with([100], [10])

    for name in file_names() { remove_file("data/blobs/{name}") }

    path = start_run(ann)
    wait(20m)
    expect wait_for(ann, path, "failed").text_at("failure") == "server_error"
  })
}
