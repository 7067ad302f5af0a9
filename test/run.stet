// Tries the built server on what a simulation can't show: the largest recording, and runs that take
// real time. It starts in an empty folder, with the program's path in PROGRAM and its address in
// URL.
import exec
import unix
import web
import ./client {
  download, insist, join, max_samples, recording, start, start_run, upload, wait_for_summary,
}

const longest_filter = 32_768

fn upload_pair(api: web.Client, count: Size) {
  upload(api, "far", recording(count, 1))
  upload(api, "mic", recording(count, 4))
}

fn check_largest_run(api: web.Client, id: Str) {
  summary = wait_for_summary(api, id)
  insist(summary.blocks == max_samples / 256, "every block is counted")
  insist(summary.double_talk_blocks == 0 and summary.erle_db > 60.0, "the echo is removed")

  residual = download(api, id, "residual")
  insist(residual.size == 12 + 2 * max_samples, "the residual is as long as the microphone")
  insist(residual.le32(4) == 48_000 and residual.le32(8) == max_samples, "its header says so")

  lines = download(api, id, "blocks.csv").split('\n').count() - 1
  insist(lines == 1 + summary.blocks, "the report has a row for each block")

  insist(summary.strongest_lag == 0, "the echo is found where it is")
  insist(download(api, id, "echo_path.csv").contains(",0,0.2"), "the echo path shows it")
}

fn check_longest_filter(api: web.Client, id: Str) {
  insist(wait_for_summary(api, id).blocks == 188, "Bo's run is whole")
  lines = download(api, id, "echo_path.csv").split('\n').count() - 1
  insist(lines == 1 + longest_filter, "the echo path has a row for each tap")
}

fn main() {
  var server = start()
  (ann, bo) = (join("ann"), join("bo"))
  upload_pair(ann, max_samples)
  upload(ann, "far", recording(max_samples, 1))  // A repeat reads back all of the stored copy.
  upload_pair(bo, 48_000)

  // Each of Ann's would take many minutes, and Bo doesn't wait for them.
  var slow_runs = List<Text>()
  for _ in 0..6 { slow_runs.push(start_run(ann, longest_filter)) }
  check_longest_filter(bo, start_run(bo, longest_filter))

  // Deleting them stops them, or her next run would have to wait.
  for id in slow_runs {
    _ = ann.request("/runs/{id}", web.Request { method: "DELETE" })
  }

  check_largest_run(ann, start_run(ann, 16))

  // A run that's cut short is done again.
  interrupted = start_run(ann, 16, delay: -8, leakage: 0.000_01)
  _ = exec.stop(server, :kill, 0s)
  server = start()
  check_largest_run(ann, interrupted)

  // A run doesn't hold up a shutdown. On Windows, :term is a kill.
  _ = start_run(ann, longest_filter)
  stopped = exec.stop(server, :term, 30s)
  insist(stopped is :exited(0) or Process.system() is :windows, "the server stops cleanly")
}
