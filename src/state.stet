// The stored data, and the rules that it follows. Rows are kept in memory, and the samples in
// files.
import json { Json }
import server/jobs
import server/private_rows { Private }
import server/saved_state { Tx }
import server/store
import ./recording { Listing }
import ./run { Run }

pub type RecordingName = Text where 1 <= it.size <= 200

// Only access.stet can look inside a `Private` row, so a handler that finds the wrong one can't
// show it.
pub type State {
  // By owner and name.
  pub recordings: store.Table<(Text, Text), Private<Listing>> = store.Table(),
  // By owner and id.
  pub runs: store.Table<(Text, Text), Private<Run>> = store.Table(),
}

pub State is store.Tables

pub const database = saved_state.Database<State>.new()

pub data RunKey { owner: Text, id: Text }
pub RunKey is Json { is_saved = true }

// Has a job for each pending run, which worker.stet carries out.
pub data RunQueue {}

pub RunQueue is jobs.Queue {
  name = "runs"
  Value = RunKey
}

// Deletes a removed member's rows, and so their files. The library calls it as that member.
pub fn State.remove_member(edit self, edit tx: Tx, _member_id: Str) {
  State { recordings: _, runs: _ } = self  // A new table won't compile until it's listed here.
  _ = @recordings.remove_range(:under(tx.user_id))
  _ = @runs.remove_range(:under(tx.user_id))
  RunQueue {}.remove_for(edit tx, copy tx.user_id)
}

// Whether every row that changed is under the user's key, and readable only by them.
fn changes_only_own<T: store.Row + Equal + Copy + Owned>(
  before: store.Table<(Text, Text), Private<T>>,
  after: store.Table<(Text, Text), Private<T>>,
  user_id: Str,
) -> Bool {
  after.all_changes(before, ((owner, _), _, _) => owner == user_id)
    and after.all_new_values(before, row => row.owner, owner => owner == user_id)
}

// Whether the user has at most 10,000 rows, or at least no more than they had.
fn is_within_limit<T: store.Row + Copy + Owned>(
  before: store.Table<(Text, Text), Private<T>>,
  after: store.Table<(Text, Text), Private<T>>,
  user_id: Str,
) -> Bool {
  after.count_under(user_id) <= max(10_000, before.count_under(user_id))
}

pub State is saved_state.Stored {
  keeps_members = true
  keeps_files = true
  keeps_jobs = true

  // This runs after every change, whichever route or job made it. If a rule is broken, nothing is
  // saved.
  fn rules(before: State, after: State, edit tx: Tx) {
    State { recordings, runs } = after  // A new table won't compile until it's listed here.

    kept_own_recordings = tx.keeps_rule(
      "an engineer can change only their own recordings",
      changes_only_own(before.recordings, recordings, tx.user_id),
    )
    proved require kept_own_recordings

    tx.guard_rule(
      "an engineer has at most 10,000 recordings",
      is_within_limit(before.recordings, recordings, tx.user_id),
      message: "You have too many recordings.",
    )

    kept_own_runs = tx.keeps_rule(
      "an engineer can change only their own runs",
      changes_only_own(before.runs, runs, tx.user_id),
    )
    proved require kept_own_runs

    tx.guard_rule(
      "an engineer has at most 10,000 runs",
      is_within_limit(before.runs, runs, tx.user_id),
      message: "You have too many runs.",
    )

    // A deleted run's job stays in the queue until its turn, so the limit above doesn't cover this.
    tx.guard_rule(
      "an engineer has at most 10,000 jobs waiting",
      RunQueue {}.count_for(tx, tx.user_id) <= 10_000,
      message: "You have too many runs waiting.",
    )
  }
}
