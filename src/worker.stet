// Carries out runs in the background. The queue is saved, so a run outlasts a restart, and it gives
// engineers turns.
import bytes
import error
import tasks
import server/attachments
import server/http
import server/jobs { Queue }
import server/private_rows { Private }
import server/rules
import server/saved_state { Operator, Tx }
import ./access
import ./cancellation { Outcome, cancel_echo }
import ./canceller { Diverged }
import ./pcm
import ./quota { would_fit }
import ./report { Report }
import ./run { Failure, Run }
import ./state { database, RunKey, RunQueue, State }
import ./unfinished

// The queue waits longer after each failure, so these take about a quarter of an hour.
const max_tries = 10

// A run that's held up has to take its turn again within ten minutes.
const longest_wait = 512s

pub fn add_to(edit router: http.Router<Text>, quota: Size) {
  // One engineer can't take every worker. The largest run needs 10 to 25 minutes of CPU time. A
  // try has no deadline, because a busy `cores.compute` turns away work that has one.
  options = jobs.Options {
    waits: jobs.doubling(1s, longest_wait),
    give_up: :not_ever,
    max_concurrent: 4,
    max_concurrent_per_owner: 2,
    try_timeout: forever,
    limits: tasks.Limits { cpu: :total(12h) },
  }

  database.background(edit router, operator => {
    RunQueue {}.run_calls(database, :exact, job => take_turn(operator, job, quota), options)
  })
}

// What came of a try.
type Attempt =
  | saved
  | not_pending
  | out_of_tries
  | diverged
  | not_saved(refusal: Setback, results_size: Size)

// A failure that another try may get past. The try is held up if its engineer's unfinished uploads
// may be the reason.
data Setback { cause: error.Error, is_held_up: Bool }

fn Setback.new(cause: error.Error, owner: Str) -> Setback {
  Setback { cause, is_held_up: unfinished.may_explain(cause, owner) }
}

// Decides how each try ends. If this returns, the job is over, and if it fails, the queue tries
// again.
fn take_turn(operator: Operator, job: jobs.Job<RunKey>, quota: Size) {
  key = job.value
  setback = match try_run(operator, job) {
    :saved | :not_pending => return
    :out_of_tries => return give_up(operator, key, :server_error)
    :diverged => return give_up(operator, key, :diverged)  // It would on every try.
    :not_saved(refusal, results_size) => {
      // The library refuses for the uploads' sake before it looks at what's stored.
      is_over_quota = refusal.cause.code == "over_quota"
        or (refusal.is_held_up and not would_fit(operator, key, results_size, quota))
      if is_over_quota { return give_up(operator, key, :over_quota) }
      refusal
    }
  } catch cause {
    Setback(cause, key.owner)
  }

  // A try that's held up fails like any other, so that the run leaves its place, but it doesn't
  // count toward `max_tries`. `jobs.again_in` would make the queue forget the tries that really
  // failed.
  if setback.is_held_up {
    change_pending(operator, key, pending => pending.held_up_tries += 1)
  }

  fail setback.cause
}

// This can be repeated after a crash, so it does nothing unless the run is still pending.
fn try_run(operator: Operator, job: jobs.Job<RunKey>) -> Attempt {
  // What's passed to `save` was made from that run's recordings and settings.
  claim before cancel_echo(used_inputs, used_settings, _) {
    any access.Viewer.run(asker, _, id) returned some(found) {
      asker.key(id) == (job.value.owner, job.value.id)
        and found.progress is :pending(its_inputs)
        and identical(used_inputs, its_inputs)
        and identical(used_settings, found.settings)
    }
  }

  claim before save(_, saved_key, saved) {
    saved_key == job.value and last cancel_echo returned some(made) and made == saved
  }

  key = job.value
  viewer = access.worker_for(operator, key.owner)
  wanted = viewer.run(database.state(), key.id) else return :not_pending
  :pending(inputs) = wanted.progress else return :not_pending

  // The queue wouldn't tell the run if it gave up, and a try that panics can't catch that.
  if job.earlier_tries - wanted.held_up_tries >= max_tries { return :out_of_tries }

  finished = cancel_echo(
    inputs,
    wanted.settings,
    () => viewer.run(database.state(), key.id) is none,
  ) catch Diverged { .. } {
    return :diverged
  }

  outcome = finished else return :not_pending
  save(operator, key, outcome) catch cause {
    return :not_saved(Setback(cause, key.owner), outcome.stored_size())
  }

  :saved
}

// All three files are saved in one change, so a run never has just some.
fn save(operator: Operator, key: RunKey, outcome: Outcome) {
  claim before attachments.create_many(contents: contents) {
    contents.size == 3
      and contents[0] == outcome.residual_file
      and bytes.spells(contents[1], Report { block_size: 256, blocks: outcome.blocks })
      and bytes.spells(contents[2], outcome.echo_path)
  }

  // The header that's stored beside the residual is its file's first twelve bytes.
  claim before Run.finish(header: header) { pcm.has_header(outcome.residual_file, header) }

  header = pcm.read_header(outcome.residual_file) else panic("a residual begins with its header")
  summary = report.summarize(outcome.blocks, outcome.echo_path.strongest_lag())
  attachments.create_many(
    rules.no_caller(),
    key.owner,
    database.upload_folder(),
    [outcome.residual_file, outcome.report_file(), outcome.echo_path_file()],
    database,
    (state, tx, files) => {
      edit_pending(edit state, edit tx, operator, key, pending => {
        pending.finish(header, residual: files[0], report: files[1], echo_path: files[2], summary)
      })
    },
  )
}

fn give_up(operator: Operator, key: RunKey, failure: Failure) {
  change_pending(operator, key, pending => pending.give_up(failure))
}

// Saves a small change to a run that's still pending, even if the disk is full.
fn change_pending(operator: Operator, key: RunKey, change: pure fn(edit Run)) {
  database.change(rules.no_caller(), (state, tx) => {
    tx.allow_when_full()
    edit_pending(edit state, edit tx, operator, key, change)
  })
}

// Does nothing if the run has been deleted or has ended meanwhile.
fn edit_pending(
  edit state: State,
  edit tx: Tx,
  operator: Operator,
  key: RunKey,
  change: fn(edit Run),
) {
  tx.act_for(operator, key.owner)
  viewer = access.writer_for(tx)
  var found = viewer.run(state, key.id) else return
  if found.progress is not :pending(_) { return }

  change(edit found)
  state.runs.put(viewer.key(key.id), Private(tx.user_id, found))
}
