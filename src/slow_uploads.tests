// Scenes in which a run's results are ready while its engineer is still uploading.
import server/scenarios {
  TestClient, becomes_true, close, main_host, remove_file, server_log, wait, write_bytes,
}
import ./benches { Bench, with_bench }
import ./main
import ./run_settings { Settings }
import ./scenes {
  begin_upload, file_names, file_of, sign_up, start_run, status_of, upload, wait_for,
}
import ./signals { noise, silence, usual }

with scenarios

// Begins to upload a recording of `count` samples, and sends the first `sent` bytes.
fn begin_slow_upload(client: TestClient, count: Size, sent: Size) {
  file = file_of(silence(count))
  _ = begin_upload(client, file.size, "slow")
  _ = write_bytes("raw", file[..sent], 1s)
}

// Keeps that upload open, by a byte before each time that the server would give up on it.
fn trickle(minutes: Size) {
  for _ in 0..2 * minutes { expect write_bytes("raw", [0], 30s).bytes().is_empty() }
}

// Runs the recording "far" against itself, and returns the run's path.
fn run_against_itself(client: TestClient) -> Text {
  settings = Settings { ..usual, filter_length: 16, double_talk_threshold: 9.0 }
  start_run(client, settings, microphone: "far")
}

test "a run waits for a slow upload, and then has its usual results" {
  set_time_limit(5m)
  scenarios.run(main.main, settings: ["QUOTA_BYTES=10000000"], () => {
    (ann, bo) = (sign_up("ann"), sign_up("bo"))
    file = file_of(noise(1_000_000, 10_000))
    for client in [ann, bo] { expect upload(client, "far", file).status() == 201 }

    begin_slow_upload(ann, 4_500_000, sent: 8_900_012)
    held_up = run_against_itself(ann)
    trickle(minutes: 59)
    other = run_against_itself(bo)
    trickle(minutes: 1)
    expect status_of(ann, held_up) == "pending" and status_of(bo, other) == "done"

    close("raw")
    expect becomes_true(10m, () => status_of(ann, held_up) == "done")
    for part in ["residual", "blocks.csv", "echo_path.csv"] {
      expect ann.get("{held_up}/{part}").bytes() == bo.get("{other}/{part}").bytes()
    }
  })
}

test "with no upload under way, a run whose results don't fit fails" {
  set_time_limit(120s)
  scenarios.run(main.main, settings: ["QUOTA_BYTES=10000000"], () => {
    ann = sign_up("ann")
    expect upload(ann, "far", file_of(silence(3_000_000))).status() == 201
    expect wait_for(ann, run_against_itself(ann), "failed").text_at("failure") == "over_quota"
  })
}

// An unfinished upload is only measured after each MiB, so this is about the least quota that one
// can crowd a run out of.
const mebibyte = 1 << 20
const quota = mebibyte + 1000

const sample_count = 2000
const recording_size = 12 + 2 * sample_count
const results_size = recording_size + 94 + 72  // The residual, the report and the echo path.

fn Bench.crowd_quota(self) { begin_slow_upload(@ann, quota, sent: mebibyte) }

test "runs that are held up keep no place" {
  set_time_limit(120s)
  with_bench(sample_count, quota, bench => {
    ann = bench.ann
    expect upload(ann, "short", file_of([1])).status() == 201
    bench.crowd_quota()
    held_up = List.filled_by(5, _ => run_against_itself(ann))
    short = start_run(ann, far_end: "short", microphone: "short")
    wait(1s)
    expect status_of(ann, short) == "done"
      and held_up.all(path => status_of(ann, path) == "pending")
  })
}

// A run's end frees its recording, unless that's still listed or another run is waiting for it.
type Holder = nobody | list | other_run

test "a slow upload never changes whether a run fits, even by a sample" {
  set_time_limit(5m)
  (is_uploading, holder, fits) = (each(false, true), each(Holder.all), each(false, true))
  with_bench(sample_count, quota, bench => {
    ann = bench.ann
    freed = if holder is :nobody { recording_size } else { 0 }
    room = quota - recording_size + freed - results_size
    filler = file_of(silence((room - 12) / 2 + if fits { 0 } else { 1 }))
    expect upload(ann, "filler", filler).status() == 201

    // The filler stays unreadable, which keeps the other run pending.
    for name in file_names() { remove_file("data/blobs/{name}") }
    if holder is :other_run { _ = start_run(ann, microphone: "filler") }

    path = run_against_itself(ann)
    if holder is not :list { expect ann.delete("/recordings/far").status() == 204 }
    if is_uploading { bench.crowd_quota() }
    bench.set_readable(true)
    if is_uploading {
      trickle(minutes: 1)
      expect status_of(ann, path) == if fits { "pending" } else { "failed" }
      close("raw")
    }

    ended = wait_for(ann, path, if fits { "done" } else { "failed" })
    if not fits { expect ended.text_at("failure") == "over_quota" }
  })
}

test "a run waits for disk space only while its own engineer's upload is using some" {
  set_time_limit(120s)
  is_own = each(true, false)
  with_bench(sample_count, quota, bench => {
    ann = bench.ann
    expect ann.delete("/recordings/far").status() == 204
    expect upload(ann, "far", file_of(silence(200_000))).status() == 201
    uploader = if is_own { ann } else { sign_up("bo") }

    // The store keeps a little over a MiB for itself.
    main_host().edit_disk(disk => disk.free_bytes = mebibyte + 1_200_000)
    begin_slow_upload(uploader, 500_000, sent: 900_000)
    path = run_against_itself(ann)
    trickle(minutes: 20)
    close("raw")
    wait(10m)
    expect status_of(ann, path) == if is_own { "done" } else { "failed" }
  })
}

test "a run waits for file descriptors only while its engineer is uploading" {
  set_time_limit(120s)
  is_uploading = each(false, true)
  with_bench(sample_count, quota, bench => {
    if is_uploading { begin_slow_upload(bench.ann, 1000, sent: 100) }

    // Hundreds of unfinished uploads would do this. These answers outlast the scene.
    for _ in 0..1000 { Disk.open.answer_next(:failed(:too_many)) }
    path = run_against_itself(bench.ann)
    if is_uploading { trickle(minutes: 30) } else { wait(30m) }
    expect status_of(bench.ann, path) == if is_uploading { "pending" } else { "failed" }
  })
}

type Minutes = Int where 1 <= it <= 20
data Phase { is_readable: Bool, minutes: Minutes }

test "a run fails after ten other failures, wherever held-up tries come among them" (
  phases: [Phase; 3],
) {
  set_time_limit(5m)
  with_bench(sample_count, quota, bench => {
    bench.crowd_quota()
    path = run_against_itself(bench.ann)
    for phase in phases {
      bench.set_readable(phase.is_readable)
      trickle(phase.minutes)
    }

    bench.set_readable(false)
    trickle(minutes: 110)
    expect bench.ann.get(path).text_at("failure") == "server_error"
    tries = server_log(0).filter(line => line.contains("will be retried"))
    expect tries.count(line => not line.contains("unfinished uploads")) == 10
  })
}
