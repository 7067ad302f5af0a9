// Helpers for the scripts that try four of the largest runs at once.
import exec
import tasks
import web
import ./client { join, max_samples, recording, start, start_run, upload, wait_for_summary }

const readme: Str = embed "../README.md"

// Starts the server with the memory that README.md asks for, taking a GB as only 10^9 bytes.
pub fn start_with_advised_memory(log: exec.Stdio = :inherit) -> exec.Child {
  (_, advice) = readme.cut_text("Allow ")
  gigabytes = advice?.cut_text(" GB of memory").0.to_int() else panic("README.md gives an amount")
  start([exec.any_env("STET_MEMORY", "{gigabytes * 1_000_000_000}")], log)
}

// Four engineers, whose recordings are as long as any can be.
pub fn join_engineers() -> List<web.Client> {
  engineers = ["ann", "bob", "cyd", "dee"].map(name => join(name))
  for (name, attenuation) in [("far", 1), ("mic", 4)] {
    file = recording(max_samples, attenuation)
    _ = tasks.map(engineers, api => upload(api, name, file))
  }

  engineers
}

// Does a run for each engineer, all at once, and returns their ids.
pub fn run_all(engineers: [web.Client], filter_length: Int) -> List<Text> {
  tasks.map(engineers, api => {
    id = start_run(api, filter_length)
    _ = wait_for_summary(api, id)
    id
  })
}
