// Times four of the largest runs with the memory that README.md asks for, and with no limit. Run it
// on an idle machine with four cores, from the project's top, after `stet build`:
//
//     DATA=$(mktemp -d) PROGRAM=$PWD/tmp/main URL=http://127.0.0.1:8080 stet run slow/side_by_side.stet
import exec
import web
import ../test/client { insist, start }
import ../test/largest_runs { join_engineers, run_all, start_with_advised_memory }

fn time_runs(engineers: [web.Client]) -> Duration {
  started = Clock.monotonic()
  _ = run_all(engineers, filter_length: 1024)
  Clock.monotonic() - started
}

fn main() {
  var server = start()
  engineers = join_engineers()
  unlimited = time_runs(engineers)
  _ = exec.stop(server, :term, 30s)

  server = start_with_advised_memory()
  limited = time_runs(engineers)
  _ = exec.stop(server, :term, 30s)

  Console.print("They took {limited}, and {unlimited} with no limit.")
  insist(limited < unlimited * 3 / 2, "the runs go side by side")
}
