// Starts the built server and calls it, for the scripts in test/ and slow/.
import exec
import json { Json }
import random
import settings
import tasks
import web

pub const max_samples = 1 << 26

data Joined is Json { token: Text }
pub data Summary { blocks: Int, double_talk_blocks: Int, erle_db: F64, strongest_lag: Int? }
data Run is Json { id: Text, status: Text, summary: Summary? }

pub fn insist(holds: Bool, what: Literal) {
  if not holds { panic("expected that {what}") }
}

// Starts the server, and waits until it says that it's ready.
pub fn start(variables: [exec.EnvVar] = [], log: exec.Stdio = :inherit) -> exec.Child {
  program = settings.program("PROGRAM") else panic("PROGRAM isn't set")
  options = exec.Start {
    output: :pipe,
    error: log,
    settings: variables,
    overrides: exec.any_environment(),
  }

  :started(server) = exec.start(program, options) else panic("the server didn't start")
  if Exec.stream(server, :output)?.next() is none { panic("the server didn't start") }
  server
}

pub fn join(name: Str) -> web.Client {
  url = settings.url("URL") else panic("URL isn't set")
  var api = web.Client { site: web.site(url), timeout: 2m }
  login = json.object().put("name", name).put("password", "a long password").finish()
  api.auth = web.bearer_from_secret(copy api.post_json<Joined>("/join", login).token, url)
  api
}

pub fn header(count: Size) -> List<u8> {
  var bytes = copy "ECB1".bytes
  bytes.put_le32(48_000)
  bytes.put_le32(u32(count))
  bytes
}

// Repeats the same 1,024 samples of noise, divided by `attenuation`.
pub fn recording(count: Size, attenuation: Int) -> List<u8> {
  var rng = random.new(1), period = List<u8>(), file = header(count)
  for _ in 0..1024 {
    period.put_le16(u16.wrap((rng.below(20_001) - 10_000) / attenuation))
  }

  for _ in 0..count.ceil_div(1024) { file.extend(period) }
  file.truncate(12 + 2 * count)
  file
}

pub fn upload(api: web.Client, name: Str, file: [u8]) {
  body: web.Body = :bytes("application/octet-stream", file)
  _ = api.request("/recordings/{name}", web.Request { method: "PUT", body })
}

pub fn start_run(api: web.Client, filter_length: Int, delay: Int = 0, leakage: F64 = 0.0) -> Text {
  body = json.object()
    .put("far_end", "far")
    .put("microphone", "mic")
    .put("filter_length", filter_length)
    .put("step_size", 0.5)
    .put("double_talk_threshold", 0.5)
    .put("delay", delay)
    .put("leakage", leakage)
    .finish()
  api.post_json<Run>("/runs", body).id
}

pub fn wait_for_summary(api: web.Client, id: Str) -> Summary {
  for _ in 0..1200 {
    run = api.get_json<Run>("/runs/{id}")
    if run.status != "pending" { return run.summary else panic("the run failed") }
    _ = tasks.sleep(100ms)
  }

  panic("the run is still pending after two minutes")
}

pub fn download(api: web.Client, id: Str, part: Str) -> List<u8> {
  api.request("/runs/{id}/{part}", web.Request { max_body: 1 << 28 }).body
}
