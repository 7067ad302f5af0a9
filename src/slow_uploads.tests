// Scenes in which a run's results are ready while its engineer is still uploading.
import server/scenarios { TestClient, becomes_true, close, wait, write_bytes }
import ./main
import ./scenes { begin_upload, file_of, run_body, sign_up, upload, wait_for }
import ./signals { noise, silence }

with scenarios

// Begins to upload a recording of `count` samples, and sends the first `sent` bytes.
fn begin_slow_upload(client: TestClient, count: Size, sent: Size) {
  file = file_of(silence(count))
  _ = begin_upload(client, file.size, "slow")
  _ = write_bytes("raw", file[..sent], 1s)
}

// Keeps that upload open, by a byte before each time that the server would give up on it.
fn trickle(minutes: Size) {
  for _ in 0..2 * minutes { expect write_bytes("raw", [0], 30s).bytes().is_empty() }
}

// Runs the recording "noise" against itself, and returns the run's path.
fn run_noise(client: TestClient) -> Text {
  "/runs/{client.post("/runs", run_body("noise", "noise", "16", "0.5", "9")).text_at("id")}"
}

fn status_of(client: TestClient, path: Str) -> Text { client.get(path).text_at("status") }

test "a run waits for a slow upload, and then has its usual results" {
  set_time_limit(5m)
  scenarios.run(main.main, settings: ["QUOTA_BYTES=10000000"], () => {
    (ann, bo) = (sign_up("ann"), sign_up("bo"))
    file = file_of(noise(1_000_000, 10_000))
    for client in [ann, bo] { expect upload(client, "noise", file).status() == 201 }

    begin_slow_upload(ann, 4_500_000, sent: 8_900_012)
    held_up = run_noise(ann)
    trickle(minutes: 59)
    other = run_noise(bo)
    trickle(minutes: 1)
    expect status_of(ann, held_up) == "pending" and status_of(bo, other) == "done"

    close("raw")
    expect becomes_true(10m, () => status_of(ann, held_up) == "done")
    for part in ["residual", "blocks.csv", "echo_path.csv"] {
      expect ann.get("{held_up}/{part}").bytes() == bo.get("{other}/{part}").bytes()
    }
  })
}

test "with no upload under way, a run whose results don't fit fails" {
  set_time_limit(120s)
  scenarios.run(main.main, settings: ["QUOTA_BYTES=10000000"], () => {
    ann = sign_up("ann")
    expect upload(ann, "noise", file_of(silence(3_000_000))).status() == 201
    expect wait_for(ann, run_noise(ann), "failed").text_at("failure") == "over_quota"
  })
}
