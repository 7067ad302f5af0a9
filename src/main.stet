// A bench for echo cancellers. Engineers upload recordings, and run normalized LMS over them.
// NOTES.md lists what must always hold, and README.md says what checks each of those rules.

import cores
import settings
import system
import server/attachments
import server/auth
import server/config
import server/http
import server/members
import server/private_rows
import server/saved_state
import ./access
import ./accounts
import ./privacy
import ./recordings
import ./runs
import ./state { database }
import ./unfinished { Uploaders }
import ./worker

// A saved row can only be read for its owner, once they've signed in, in a change that's made for
// them, or by the worker. That takes this claim and those in src/access.stet.
// - It trusts sign-in, and doesn't cover another program that opens the same data.
// - It doesn't follow a row once that's been read, and it doesn't hide keys or counts.
claim never uses private_rows.read_as except [
  access.viewer_for,
  access.writer_for,
  access.worker_for,
]

fn add_routes(edit router: http.Router<Text>, quota: Size) {
  accounts.add_routes(edit router)
  recordings.add_routes(edit router)
  runs.add_routes(edit router)
  worker.add_to(edit router, quota)
  router.health("/healthz", () => true)
}

fn sign_in(request: http.SignInRequest) -> auth.SignIn<Text> {
  members.identify_caller(request, database.members())
}

// HOSTS lists the names that the server answers to, DATA is the folder for its data, and
// QUOTA_BYTES is how much each engineer may store there.
fn main() {
  system.private_file_modes()  // so that this machine's other users can't read what it saves
  host = settings.host("HOST") else "127.0.0.1"
  port = settings.port("PORT") else 8080
  quota = settings.int("QUOTA_BYTES", min: 1, max: system.no_limit) else (1 << 30)
  files = attachments.Options { max_bytes_per_owner: quota }

  http_config = http.Config {
    max_body: 65_536,
    logged_params: ["id"],  // The log shows each write's :id, so it mustn't be a secret.
  }

  // Check the settings first, since opening the data may upgrade it, and that can't be undone.
  http_config.validate(host)
  with saved_state.Store = database.open(saved_state.Options { files }),
      Uploaders = unfinished.Register() {
    // Up to four cores serve requests. They share what's provided above, and each has its own
    // copy of anything that's created inside this call.
    cores.each(config.core_count(port), _ => {
      http.serve(
        host,
        port,
        http_config,
        sign_in,
        http.coded_errors,
        router => add_routes(edit router, quota),
        store: database.upkeep(),
      )
    })
  }
}
