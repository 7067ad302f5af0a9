// Tries the built server on what a simulation can't show: the largest recording, and runs that take
// real time. It starts in an empty folder, with the program's path in PROGRAM and its address in
// URL.
import exec
import json { Json }
import random
import settings
import tasks
import unix
import web

const max_samples = 1 << 26
const longest_filter = 32_768

data Joined is Json { token: Text }
data Summary { blocks: Int, double_talk_blocks: Int, erle_db: F64, strongest_lag: Int? }
data Run is Json { id: Text, status: Text, summary: Summary? }

fn insist(holds: Bool, what: Literal) {
  if not holds { panic("expected that {what}") }
}

// Starts the server, and waits until it says that it's ready.
fn start() -> exec.Child {
  program = settings.program("PROGRAM") else panic("PROGRAM isn't set")
  options = exec.Start { output: :pipe, error: :inherit, overrides: exec.any_environment() }
  :started(server) = exec.start(program, options) else panic("the server didn't start")
  if Exec.stream(server, :output)?.next() is none { panic("the server didn't start") }
  server
}

fn join(name: Str) -> web.Client {
  url = settings.url("URL") else panic("URL isn't set")
  var api = web.Client { site: web.site(url), timeout: 2m }
  login = json.object().put("name", name).put("password", "a long password").finish()
  api.auth = web.bearer_from_secret(copy api.post_json<Joined>("/join", login).token, url)
  api
}

fn header(count: Size) -> List<u8> {
  var bytes = copy "ECB1".bytes
  bytes.put_le32(48_000)
  bytes.put_le32(u32(count))
  bytes
}

// Repeats the same 1,024 samples of noise, divided by `attenuation`.
fn recording(count: Size, attenuation: Int) -> List<u8> {
  var rng = random.new(1), period = List<u8>(), file = header(count)
  for _ in 0..1024 {
    period.put_le16(u16.wrap((rng.below(20_001) - 10_000) / attenuation))
  }

  for _ in 0..count.ceil_div(1024) { file.extend(period) }
  file.truncate(12 + 2 * count)
  file
}

fn upload(api: web.Client, name: Str, file: [u8]) {
  body: web.Body = :bytes("application/octet-stream", file)
  _ = api.request("/recordings/{name}", web.Request { method: "PUT", body })
}

fn upload_pair(api: web.Client, count: Size) {
  upload(api, "far", recording(count, 1))
  upload(api, "mic", recording(count, 4))
}

fn start_run(api: web.Client, filter_length: Int, delay: Int = 0, leakage: F64 = 0.0) -> Text {
  body = json.object()
    .put("far_end", "far")
    .put("microphone", "mic")
    .put("filter_length", filter_length)
    .put("step_size", 0.5)
    .put("double_talk_threshold", 0.5)
    .put("delay", delay)
    .put("leakage", leakage)
    .finish()
  api.post_json<Run>("/runs", body).id
}

fn wait_for_summary(api: web.Client, id: Str) -> Summary {
  for _ in 0..1200 {
    run = api.get_json<Run>("/runs/{id}")
    if run.status != "pending" { return run.summary else panic("the run failed") }
    _ = tasks.sleep(100ms)
  }

  panic("the run is still pending after two minutes")
}

fn download(api: web.Client, id: Str, part: Str) -> List<u8> {
  api.request("/runs/{id}/{part}", web.Request { max_body: 1 << 28 }).body
}

fn check_largest_run(api: web.Client, id: Str) {
  summary = wait_for_summary(api, id)
  insist(summary.blocks == max_samples / 256, "every block is counted")
  insist(summary.double_talk_blocks == 0 and summary.erle_db > 60.0, "the echo is removed")

  residual = download(api, id, "residual")
  insist(residual.size == 12 + 2 * max_samples, "the residual is as long as the microphone")
  insist(residual.le32(4) == 48_000 and residual.le32(8) == max_samples, "its header says so")

  lines = download(api, id, "blocks.csv").split('\n').count() - 1
  insist(lines == 1 + summary.blocks, "the report has a row for each block")

  insist(summary.strongest_lag == 0, "the echo is found where it is")
  insist(download(api, id, "echo_path.csv").contains(",0,0.2"), "the echo path shows it")
}

fn check_longest_filter(api: web.Client, id: Str) {
  insist(wait_for_summary(api, id).blocks == 188, "Bo's run is whole")
  lines = download(api, id, "echo_path.csv").split('\n').count() - 1
  insist(lines == 1 + longest_filter, "the echo path has a row for each tap")
}

// Times a leaky run over 400,000 samples, which are noise and its echo until `silent_from`.
fn time_leaky_run(api: web.Client, silent_from: Int) -> Duration {
  var rng = random.new(1), far_end = header(400_000), microphone = header(400_000)
  for n in 0..400_000 {
    sample = if n < silent_from { rng.below(16_001) - 8000 } else { 0 }
    far_end.put_le16(u16.wrap(sample))
    microphone.put_le16(u16.wrap((sample + 2 * sample.sign()) / 4))
  }

  upload(api, "far", far_end)
  upload(api, "mic", microphone)
  started = Clock.monotonic()
  summary = wait_for_summary(api, start_run(api, 4096, leakage: 0.01))
  insist(summary.double_talk_blocks == 0, "the filter is never frozen")
  Clock.monotonic() - started
}

fn main() {
  var server = start()
  (ann, bo) = (join("ann"), join("bo"))
  upload_pair(ann, max_samples)
  upload_pair(bo, 48_000)

  // Each of Ann's would take many minutes, and Bo doesn't wait for them.
  var slow_runs = List<Text>()
  for _ in 0..6 { slow_runs.push(start_run(ann, longest_filter)) }
  check_longest_filter(bo, start_run(bo, longest_filter))

  // Deleting them stops them, or her next run would have to wait.
  for id in slow_runs {
    _ = ann.request("/runs/{id}", web.Request { method: "DELETE" })
  }

  check_largest_run(ann, start_run(ann, 16))

  // A run that's cut short is done again.
  interrupted = start_run(ann, 16, delay: -8, leakage: 0.000_01)
  _ = exec.stop(server, :kill, 0s)
  server = start()
  check_largest_run(ann, interrupted)

  // Subnormal coefficients would take many times longer. The margin is for a busy machine.
  with_sound = time_leaky_run(join("cy"), silent_from: 400_000)
  with_silence = time_leaky_run(join("di"), silent_from: 10_000)
  insist(with_silence < with_sound * 2, "a long silence doesn't slow a leaky run down")

  // A run doesn't hold up a shutdown. On Windows, :term is a kill.
  _ = start_run(ann, longest_filter)
  stopped = exec.stop(server, :term, 30s)
  insist(stopped is :exited(0) or Process.system() is :windows, "the server stops cleanly")
}
