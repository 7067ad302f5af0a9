// Helpers for the tests that run the real server on a simulated network, disk and clock.
import server/scenarios { Reply, TestClient, anonymous, as_user }

pub fn sign_up(name: Str) -> TestClient {
  as_user(name).with_login(anonymous().post("/join", "name={name}&password={name}+password", :form))
}

pub fn log_in(name: Str) -> TestClient {
  as_user(name)
    .with_login(anonymous().post("/login", "name={name}&password={name}+password", :form))
}

// Writes a recording as README.md describes it, without the program's own code.
pub fn file_of(samples: [i16], rate: u32 = 8000) -> List<u8> {
  var bytes = copy "ECB1".bytes
  bytes.put_le32(rate)
  bytes.put_le32(u32(samples.size))
  for sample in samples { bytes.put_le16(u16.wrap(sample)) }
  bytes
}

pub fn upload(client: TestClient, name: Str, bytes: [u8]) -> Reply {
  client.call_with_bytes("PUT", "/recordings/{name}", bytes)
}

// The settings are JSON, so that a test can send what no number of ours can hold.
pub fn run_body(
  far_end: Str,
  microphone: Str,
  filter_length: Str = "8",
  step_size: Str = "0.5",
  threshold: Str = "0.5",
) -> Text {
  """
    \{"far_end": "{far_end}", "microphone": "{microphone}", "filter_length": {filter_length},
    "step_size": {step_size}, "double_talk_threshold": {threshold}}
    """
}
