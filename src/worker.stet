// Carries out runs in the background. The queue is saved, so a run outlasts a restart, and it gives
// engineers turns.
import bytes
import error
import tasks
import server/attachments
import server/http
import server/jobs { Queue }
import server/private_rows { Private }
import server/rules
import server/saved_state { Operator, Tx }
import ./access
import ./cancellation { Outcome, cancel_echo }
import ./canceller { Diverged }
import ./echo_path
import ./pcm
import ./quota { would_fit }
import ./report { Report }
import ./run { Failure, Run }
import ./state { database, RunKey, RunQueue, State }
import ./unfinished

// The queue waits longer after each failure, so these take about a quarter of an hour.
const max_tries = 10

// A run that's held up has to take its turn again within ten minutes.
const longest_wait = 512s

pub fn add_to(edit router: http.Router<Text>, quota: Size) {
  // One engineer can't take every worker. The largest run needs 10 to 25 minutes of CPU time. A
  // try has no deadline, because a busy `cores.compute` turns away work that has one.
  options = jobs.Options {
    waits: jobs.doubling(1s, longest_wait),
    give_up: :not_ever,
    max_concurrent: 4,
    max_concurrent_per_owner: 2,
    try_timeout: forever,
    limits: tasks.Limits { cpu: :total(12h) },
  }

  database.background(edit router, operator => {
    RunQueue {}.run_calls(database, :exact, job => take_turn(operator, job, quota), options)
  })
}

// A try that's held up fails like any other, so that the run leaves its place, but it doesn't count
// toward `max_tries`. `jobs.again_in` would make the queue forget the tries that really failed.
fn take_turn(operator: Operator, job: jobs.Job<RunKey>, quota: Size) {
  key = job.value
  try_run(operator, job, quota) catch failure {
    if unfinished.may_explain(failure, key.owner) {
      database.change(rules.no_caller(), (state, tx) => {
        tx.allow_when_full()
        edit_pending(edit state, edit tx, operator, key, pending => pending.held_up_tries += 1)
      })
    }

    fail failure
  }
}

// This can be repeated after a crash, so it does nothing unless the run is still pending.
fn try_run(operator: Operator, job: jobs.Job<RunKey>, quota: Size) {
  // What's passed to `save` was made from that run's recordings and settings.
  claim before cancel_echo(used_inputs, used_settings, _) {
    any access.Viewer.run(asker, _, id) returned some(found) {
      asker.key(id) == (job.value.owner, job.value.id)
        and found.progress is :pending(its_inputs)
        and identical(used_inputs, its_inputs)
        and identical(used_settings, found.settings)
    }
  }

  claim before save(_, saved_key, saved, _) {
    saved_key == job.value and last cancel_echo returned some(made) and made == saved
  }

  key = job.value
  viewer = access.worker_for(operator, key.owner)
  wanted = viewer.run(database.state(), key.id) else return
  :pending(inputs) = wanted.progress else return

  // The queue wouldn't tell the run if it gave up, and a try that panics can't catch that.
  failed_tries = job.earlier_tries - wanted.held_up_tries
  if failed_tries >= max_tries { return give_up(operator, key, :server_error) }

  // A filter that diverges would do so on every try.
  finished = cancel_echo(
    inputs,
    wanted.settings,
    () => viewer.run(database.state(), key.id) is none,
  ) catch Diverged { .. } {
    return give_up(operator, key, :diverged)
  }

  outcome = finished else return
  save(operator, key, outcome, quota) catch error.Error { code: "over_quota", .. } {
    give_up(operator, key, :over_quota)
  }
}

// All three files are saved in one change, so a run never has just some.
fn save(operator: Operator, key: RunKey, outcome: Outcome, quota: Size) {
  claim before attachments.create_many(contents: contents) {
    contents.size == 3
      and contents[0] == outcome.residual_file
      and bytes.spells(contents[1], Report { block_size: 256, blocks: outcome.blocks })
      and bytes.spells(contents[2], outcome.echo_path)
  }

  // The header that's stored beside the residual is its file's first twelve bytes.
  claim before Run.finish(header: header) { pcm.has_header(outcome.residual_file, header) }

  header = pcm.read_header(outcome.residual_file) else panic("a residual begins with its header")
  summary = report.summarize(outcome.blocks, outcome.echo_path.strongest_lag())
  report_file = bytes.encode(Report { block_size: canceller.block_size, blocks: outcome.blocks })
  echo_path_file = bytes.encode(outcome.echo_path)
  attachments.create_many(
    rules.no_caller(),
    key.owner,
    database.upload_folder(),
    [outcome.residual_file, report_file, echo_path_file],
    database,
    (state, tx, files) => {
      edit_pending(edit state, edit tx, operator, key, pending => {
        pending.finish(header, residual: files[0], report: files[1], echo_path: files[2], summary)
      })
    },
  ) catch refusal {
    // The library refuses for the uploads' sake before it looks at what's stored.
    size = outcome.residual_file.size + report_file.size + echo_path_file.size
    if unfinished.may_explain(refusal, key.owner) and not would_fit(operator, key, size, quota) {
      fail error.forbidden(code: "over_quota")
    }

    fail refusal
  }
}

fn give_up(operator: Operator, key: RunKey, failure: Failure) {
  database.change(rules.no_caller(), (state, tx) => {
    tx.allow_when_full()
    edit_pending(edit state, edit tx, operator, key, pending => pending.give_up(failure))
  })
}

// Does nothing if the run has been deleted or has ended meanwhile.
fn edit_pending(
  edit state: State,
  edit tx: Tx,
  operator: Operator,
  key: RunKey,
  change: fn(edit Run),
) {
  tx.act_for(operator, key.owner)
  viewer = access.writer_for(tx)
  var found = viewer.run(state, key.id) else return
  if found.progress is not :pending(_) { return }

  change(edit found)
  state.runs.put(viewer.key(key.id), Private(tx.user_id, found))
}
