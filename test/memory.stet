// Checks that README.md asks for enough memory for four of the largest runs, while eight of the
// largest reports are downloaded.
import exec
import io
import tasks
import ./client { download, insist }
import ./largest_runs { join_engineers, run_all, start_with_advised_memory }

fn main() {
  var server = start_with_advised_memory(log: :file("server.log", :append))
  engineers = join_engineers()
  done = run_all(engineers[..1], filter_length: 1)[0]

  _ = tasks.all(
    () => run_all(engineers, filter_length: 64),
    () => tasks.map_index(8, _ => download(engineers[0], done, "blocks.csv").size),
  )

  _ = exec.stop(server, :term, 30s)
  log = io.read_text("server.log")
  insist(log.contains("memory: the limit is"), "the server has the limit, and this is its log")
  insist(not log.contains("task stopped"), "nothing is stopped for lack of memory")
  insist(not log.contains("will be retried"), "no run is begun again")
}
