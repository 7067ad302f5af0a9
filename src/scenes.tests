// Helpers for the tests that run the real server on a simulated network, disk and clock.
import io
import server/scenarios { Reply, TestClient, anonymous, as_user, becomes_true, write_bytes }
import ./run_settings { Settings }
import ./signals { is_rounding_of, plain_run, usual }

pub fn sign_up(name: Str) -> TestClient {
  as_user(name).with_login(anonymous().post("/join", "name={name}&password={name}+password", :form))
}

pub fn log_in(name: Str) -> TestClient {
  as_user(name)
    .with_login(anonymous().post("/login", "name={name}&password={name}+password", :form))
}

// Writes a recording as README.md describes it, without the program's own code.
pub fn file_of(samples: [i16], rate: u32 = 8000) -> List<u8> {
  var bytes = copy "ECB1".bytes
  bytes.put_le32(rate)
  bytes.put_le32(u32(samples.size))
  for sample in samples { bytes.put_le16(u16.wrap(sample)) }
  bytes
}

pub fn samples_of(file: [u8]) -> List<i16> {
  file[12..].chunks(2).map(pair => i16.wrap(Int(pair[0]) + 256 * Int(pair[1])))
}

pub fn upload(client: TestClient, name: Str, bytes: [u8]) -> Reply {
  client.call_with_bytes("PUT", "/recordings/{name}", bytes)
}

// Sends the head of a request on the connection "raw", and leaves any body to the caller.
pub fn send_head(client: TestClient, request: Str, body_size: Size = 0) -> Reply {
  credentials = client.headers.map(((name, value)) => "{name}: {value}\r\n").join("")
  head = "{request} HTTP/1.1\r\nhost: 127.0.0.1\r\ncontent-length: {body_size}\r\n"
  write_bytes("raw", "{head}{credentials}\r\n", 1s)
}

pub fn begin_upload(client: TestClient, size: Size, name: Str = "far") -> Reply {
  send_head(client, "PUT /recordings/{name}", size)
}

pub fn has_status(reply: Reply, status: Int) -> Bool {
  reply.bytes().starts_with("HTTP/1.1 {status} ")
}

// The settings are JSON, so that a test can send what no number of ours can hold. `optional`
// is more of the body's members.
pub fn run_body(
  far_end: Str,
  microphone: Str,
  filter_length: Str = "8",
  step_size: Str = "0.5",
  threshold: Str = "0.5",
  optional: Str = "",
) -> Text {
  more = if optional.is_empty() { "" } else { ", {optional}" }
  """
    \{"far_end": "{far_end}", "microphone": "{microphone}", "filter_length": {filter_length},
    "step_size": {step_size}, "double_talk_threshold": {threshold}{more}}
    """
}

// Ann, with the recordings "far" and "mic".
pub fn ann_with(far_end: [i16], microphone: [i16]) -> TestClient {
  ann = sign_up("ann")
  expect upload(ann, "far", file_of(far_end)).status() == 201
  expect upload(ann, "mic", file_of(microphone)).status() == 201
  ann
}

// How a run shows the `usual` settings, which are also what `run_body` asks for by default.
pub const usual_json = `{"filter_length":8,"step_size":0.5,"double_talk_threshold":0.5,`
  + `"regularization":1,"noise_floor":0,"hangover_blocks":0,"delay":0,"leakage":0}`

// Each one's name, its value and its default.
fn optional_settings(settings: Settings) -> List<(Text, Text, Text)> {
  [
    ("regularization", "{settings.regularization}", "1"),
    ("noise_floor", "{settings.noise_floor}", "0"),
    ("hangover_blocks", "{settings.hangover_blocks}", "0"),
    ("delay", "{settings.delay}", "0"),
    ("leakage", "{settings.leakage}", "0"),
  ]
}

// The path of the run that this reply accepted.
pub fn path_of(accepted: Reply) -> Text {
  expect accepted.status() == 202
  "/runs/{accepted.text_at("id")}"
}

// Starts a run, and returns its path. It leaves out each optional setting that has its default.
pub fn start_run(
  client: TestClient,
  settings: Settings = usual,
  far_end: Str = "far",
  microphone: Str = "mic",
) -> Text {
  var optional = List<Text>()
  for (name, value, default_value) in optional_settings(settings) {
    if value != default_value { optional.push("\"{name}\": {value}") }
  }

  Settings { filter_length, step_size, double_talk_threshold, .. } = settings
  body = run_body(
    far_end,
    microphone,
    "{filter_length}",
    "{step_size}",
    "{double_talk_threshold}",
    optional.join(", "),
  )
  path_of(client.post("/runs", body))
}

pub fn status_of(client: TestClient, path: Str) -> Text { client.get(path).text_at("status") }

pub fn wait_for(client: TestClient, path: Str, status: Str) -> Reply {
  expect becomes_true(30m, () => status_of(client, path) == status)
  client.get(path)
}

// Starts a run, and returns its path once it's done.
pub fn finish_run(
  client: TestClient,
  settings: Settings = usual,
  far_end: Str = "far",
  microphone: Str = "mic",
) -> Text {
  path = start_run(client, settings, far_end, microphone)
  _ = wait_for(client, path, "done")
  path
}

pub fn residual_of(client: TestClient, path: Str) -> List<i16> {
  samples_of(client.get("{path}/residual").bytes())
}

// The rows of a run's report, after its header.
pub fn report_of(client: TestClient, path: Str) -> List<Text> {
  client.get("{path}/blocks.csv").body.lines()[1..].map(line => "{line}")
}

// The numbers of the blocks whose row in a run's report has `cell` in this column.
pub fn blocks_where(client: TestClient, path: Str, column: Str, cell: Str) -> List<Int> {
  rows = client.get("{path}/blocks.csv").body.lines().map(line => line.split(',').list())
  at = rows[0].find(column) else panic("the report has that column")
  rows[1..].filter(row => row[at] == cell).map(row => row[0].to_int() else panic("that's a number"))
}

pub fn flagged_blocks(client: TestClient, path: Str) -> List<Int> {
  blocks_where(client, path, "double_talk", "true")
}

// The rows of a run's echo path, after its header.
pub fn echo_path_of(client: TestClient, path: Str) -> List<Text> {
  reply = client.get("{path}/echo_path.csv")
  expect reply.status() == 200 and reply.header("content-type") == "text/csv; charset=utf-8"
  lines = reply.body.lines()
  expect lines[0] == "tap,lag,coefficient"
  lines[1..].map(line => "{line}")
}

// As JSON.
pub fn strongest_lag_of(client: TestClient, path: Str) -> Text {
  client.get(path).json_at("summary.strongest_lag")
}

// Waits for the run, and compares its residual and its echo path with the plain canceller's.
pub fn expect_results(
  client: TestClient,
  path: Str,
  far_end: [i16],
  microphone: [i16],
  settings: Settings = usual,
) {
  _ = wait_for(client, path, "done")
  file = client.get("{path}/residual").bytes()
  expect file[..12] == file_of(microphone)[..12] and file.size == 12 + 2 * microphone.size
  plain = plain_run(settings, far_end, microphone)
  expect is_rounding_of(samples_of(file), plain.residual)

  rows = echo_path_of(client, path)
  expect rows.size == settings.filter_length
  for tap, row in rows {
    expect row.strip_prefix("{tap},{tap + settings.delay},")?.to_float() is some(coefficient)
      and (coefficient - plain.weights[tap]).abs() <= 0.000_000_501
  }
}

// The library's own names in this folder begin with a dash.
pub fn file_names() -> List<Text> {
  io.list_names("data/blobs").map(name => "{name}").filter(name => not name.starts_with("-"))
}
