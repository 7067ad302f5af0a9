// Carries out runs in the background. The queue is saved, so a run outlasts a restart, and it gives
// engineers turns.
import bytes
import cores
import error
import tasks
import server/attachments
import server/http
import server/jobs { Queue }
import server/private_rows { Private }
import server/rules
import server/saved_state { Operator, Tx }
import ./access { Viewer }
import ./canceller { Canceller, Diverged, Output }
import ./echo_path { EchoPath }
import ./equations { Pass }
import ./pcm { samples_in }
import ./recording { Recording }
import ./report { Block, Report }
import ./run { Failure, Inputs, Run }
import ./run_settings { Settings }
import ./state { database, RunKey, RunQueue, State }
import ./stored_files
import ./unfinished

// How many samples are read and processed at a time. With the longest filter it's about a second of
// work.
const stretch_size = 256 * canceller.block_size

// The queue waits longer after each failure, so these take about a quarter of an hour.
const max_tries = 10

// A run that's held up has to take its turn again within ten minutes.
const longest_wait = 512s

pub fn add_to(edit router: http.Router<Text>, quota: Size) {
  // One engineer can't take every worker. The largest run needs 10 to 25 minutes of CPU time. A
  // try has no deadline, because a busy `cores.compute` turns away work that has one.
  options = jobs.Options {
    waits: jobs.doubling(1s, longest_wait),
    give_up: :not_ever,
    max_concurrent: 4,
    max_concurrent_per_owner: 2,
    try_timeout: forever,
    limits: tasks.Limits { cpu: :total(12h) },
  }

  database.background(edit router, operator => {
    RunQueue {}.run_calls(database, :exact, job => take_turn(operator, job, quota), options)
  })
}

// A try that's held up fails like any other, so that the run leaves its place, but it doesn't count
// toward `max_tries`. `jobs.again_in` would make the queue forget the tries that really failed.
fn take_turn(operator: Operator, job: jobs.Job<RunKey>, quota: Size) {
  key = job.value
  try_run(operator, job, quota) catch failure {
    if unfinished.may_explain(failure, key.owner) {
      database.change(rules.no_caller(), (state, tx) => {
        tx.allow_when_full()
        edit_pending(edit state, edit tx, operator, key, pending => pending.held_up_tries += 1)
      })
    }

    fail failure
  }
}

// This can be repeated after a crash, so it does nothing unless the run is still pending.
fn try_run(operator: Operator, job: jobs.Job<RunKey>, quota: Size) {
  // What's passed to `save` was made from that run's recordings and settings.
  claim before cancel_echo(used_inputs, used_settings, _) {
    any access.Viewer.run(asker, _, id) returned some(found) {
      asker.key(id) == (job.value.owner, job.value.id)
        and found.progress is :pending(its_inputs)
        and identical(used_inputs, its_inputs)
        and identical(used_settings, found.settings)
    }
  }

  claim before save(_, saved_key, saved, _) {
    saved_key == job.value and last cancel_echo returned some(made) and made == saved
  }

  key = job.value
  viewer = access.worker_for(operator, key.owner)
  wanted = viewer.run(database.state(), key.id) else return
  :pending(inputs) = wanted.progress else return

  // The queue wouldn't tell the run if it gave up, and a try that panics can't catch that.
  failed_tries = job.earlier_tries - wanted.held_up_tries
  if failed_tries >= max_tries { return give_up(operator, key, :server_error) }

  // A filter that diverges would do so on every try.
  finished = cancel_echo(
    inputs,
    wanted.settings,
    () => viewer.run(database.state(), key.id) is none,
  ) catch Diverged { .. } {
    return give_up(operator, key, :diverged)
  }

  outcome = finished else return
  save(operator, key, outcome, quota) catch error.Error { code: "over_quota", .. } {
    give_up(operator, key, :over_quota)
  }
}

// All three files are saved in one change, so a run never has just some.
fn save(operator: Operator, key: RunKey, outcome: Outcome, quota: Size) {
  claim before attachments.create_many(contents: contents) {
    contents.size == 3
      and contents[0] == outcome.residual_file
      and bytes.spells(contents[1], Report { block_size: 256, blocks: outcome.blocks })
      and bytes.spells(contents[2], outcome.echo_path)
  }

  // The header that's stored beside the residual is its file's first twelve bytes.
  claim before Run.finish(header: header) { pcm.has_header(outcome.residual_file, header) }

  header = pcm.read_header(outcome.residual_file) else panic("a residual begins with its header")
  summary = report.summarize(outcome.blocks, outcome.echo_path.strongest_lag())
  report_file = bytes.encode(Report { block_size: canceller.block_size, blocks: outcome.blocks })
  echo_path_file = bytes.encode(outcome.echo_path)
  attachments.create_many(
    rules.no_caller(),
    key.owner,
    database.upload_folder(),
    [outcome.residual_file, report_file, echo_path_file],
    database,
    (state, tx, files) => {
      edit_pending(edit state, edit tx, operator, key, pending => {
        pending.finish(header, residual: files[0], report: files[1], echo_path: files[2], summary)
      })
    },
  ) catch refusal {
    // The library refuses for the uploads' sake before it looks at what's stored.
    size = outcome.residual_file.size + report_file.size + echo_path_file.size
    if unfinished.may_explain(refusal, key.owner) and not would_fit(operator, key, size, quota) {
      fail error.forbidden(code: "over_quota")
    }

    fail refusal
  }
}

// Whether a run's results of this size would fit beside what its engineer has stored. It saves
// nothing, but only a change can see how much that is.
fn would_fit(operator: Operator, key: RunKey, size: Size, quota: Size) -> Bool {
  database.change(rules.no_caller(), (state, tx) => {
    tx.act_for(operator, key.owner)
    added = size - bytes_freed_by_ending(state, access.writer_for(tx), key.id)

    // As in the library, a change that adds nothing fits even a quota that has been lowered.
    added <= max(quota - tx.files.bytes_used_by(key.owner), 0)
  })
}

// The size of the files that only this run still holds, since their recordings were deleted.
fn bytes_freed_by_ending(state: State, viewer: Viewer, id: Str) -> Int {
  ending = viewer.run(state, id) else return 0
  :pending(inputs) = ending.progress else return 0

  var files = List<attachments.File>()
  for (shown, held) in [(ending.far_end, inputs.far_end), (ending.microphone, inputs.microphone)] {
    if viewer.recording(state, shown.name)?.file != held.file { files.push_unique(held.file) }
  }

  for row in state.runs.all().under(viewer.owner()) {
    if files.is_empty() { break }
    if row.key().1 != id and viewer.open(row.value())?.progress is some(:pending(others)) {
      files.retain(file => not others.holds(file))
    }
  }

  files.sum(file => file.blob.size)
}

fn give_up(operator: Operator, key: RunKey, failure: Failure) {
  database.change(rules.no_caller(), (state, tx) => {
    tx.allow_when_full()
    edit_pending(edit state, edit tx, operator, key, pending => pending.give_up(failure))
  })
}

// Does nothing if the run has been deleted or has ended meanwhile.
fn edit_pending(
  edit state: State,
  edit tx: Tx,
  operator: Operator,
  key: RunKey,
  change: fn(edit Run),
) {
  tx.act_for(operator, key.owner)
  viewer = access.writer_for(tx)
  var found = viewer.run(state, key.id) else return
  if found.progress is not :pending(_) { return }

  change(edit found)
  state.runs.put(viewer.key(key.id), Private(tx.user_id, found))
}

data Outcome { residual_file: List<u8>, blocks: List<Block>, echo_path: EchoPath }

// What a run's two recordings hold.
spec data Contents { far_end: List<u8>, microphone: List<u8> }

// Whether everything that has been read of the inputs agrees with these contents.
spec fn Contents.were_read(self, inputs: Inputs) -> Bool {
  stored_files.holds(inputs.far_end.file, @far_end)
    and stored_files.holds(inputs.microphone.file, @microphone)
}

// The work that they call for, on the microphone's first `count` samples. Its sample n goes with
// the far end's sample n - D.
spec fn Contents.pass(self, settings: Settings, count: Size) -> Pass {
  Settings { filter_length, delay, .. } = settings
  window = samples_in(@far_end, 1 - filter_length - delay, count - delay)
  Pass.whole(settings, window, samples_in(@microphone, 0, count))
}

// Stops early, and returns none, once `is_deleted` is true.
fn cancel_echo(inputs: Inputs, settings: Settings, is_deleted: fn() -> Bool) -> Outcome? {
  spec count = inputs.microphone.header.sample_count
  claim if succeeds and result is some(outcome) {
    outcome.residual_file.size == inputs.microphone.file.blob.size
  }

  claim if succeeds and result is some(outcome) {
    pcm.has_header(outcome.residual_file, inputs.microphone.header)
  }

  // The samples in the residual's file, and the report's blocks, are what the equations give.
  claim if succeeds and result is some(outcome) {
    every contents: Contents {
      if contents.were_read(inputs) {
        contents.pass(settings, count)
          .has_output(samples_in(outcome.residual_file, 0, count), outcome.blocks)
      }
    }
  }

  // The echo path is the filter that made those, as it stood after the last sample.
  claim if succeeds and result is some(outcome) {
    outcome.echo_path.delay == settings.delay and every contents: Contents {
      if contents.were_read(inputs) {
        outcome.echo_path.shows(contents.pass(settings, count).coefficients(count))
      }
    }
  }

  header = inputs.microphone.header
  prove inputs.microphone.file.blob.size == 12 + 2 * count
  delay = settings.delay
  history = read_samples(inputs.far_end, 1 - settings.filter_length - delay, -delay)
  var filter = Canceller(settings, history)
  var residual_file = header.to_bytes()
  var blocks = List<Block>()
  residual_file.reserve(header.file_size())

  var from = 0
  while from < header.sample_count {
    invariant 0 <= from <= header.sample_count and residual_file.size == 12 + 2 * from
    invariant from % 256 == 0 or from == count
    invariant pcm.has_header(residual_file, header)
    invariant every contents: Contents {
      if contents.were_read(inputs) {
        is_under_way(contents.pass(settings, count), filter, residual_file, blocks, from)
      }
    }

    if is_deleted() { return none }

    upto = min(from + stretch_size, header.sample_count)
    far_end = read_samples(inputs.far_end, from - delay, upto - delay)
    microphone = read_samples(inputs.microphone, from, upto)

    spec (filter_before, file_before) = (filter, residual_file)
    output = process_in_background(edit filter, far_end, microphone)
    pcm.append_samples(edit residual_file, output.residual)
    prove every contents: Contents {
      if contents.were_read(inputs) {
        is_under_way(
          contents.pass(settings, count),
          filter,
          residual_file,
          blocks + output.blocks,
          upto,
        )
      }
    } by {
      pass = contents.pass(settings, count)
      prove is_under_way(pass, filter_before, file_before, blocks, from)
      prove far_end == samples_in(contents.far_end, from - delay, upto - delay)
      prove microphone == samples_in(contents.microphone, from, upto)
      prove pass.played(from, from) + far_end == pass.played(from, upto)
      prove microphone == pass.microphone[from..upto]
      prove identical(filter_before.pass_over(far_end, microphone), pass.stretch(from, upto))
      prove samples_in(residual_file, 0, upto) == samples_in(file_before, 0, from) + output.residual
      equations.stretches_join(
        pass,
        samples_in(file_before, 0, from),
        blocks,
        output.residual,
        output.blocks,
      )
    }

    blocks.extend(output.blocks)
    from = upto
  }

  Outcome { residual_file, blocks, echo_path: EchoPath.of(filter.coefficients, delay) }
}

// `Canceller.process`, on another thread.
fn process_in_background(edit filter: Canceller, far_end: [i16], microphone: [i16]) -> Output {
  require far_end.size == microphone.size
  spec pass = (old filter).pass_over(far_end, microphone)
  claim if succeeds { result.residual.size == microphone.size }
  claim if succeeds { pass.has_output(result.residual, result.blocks) }
  claim if succeeds { filter.has_reached(pass, microphone.size) }

  // Work on another thread can't edit our variables, so it returns a new filter.
  (next, output) = cores.compute(() => {
    var working = copy filter
    processed = working.process(far_end, microphone)
    (working, processed)
  }) else fail error.unavailable("the run was interrupted")

  filter = next
  output
}

// Whether these are the filter and the results of `pass` after `done` samples.
spec fn is_under_way(
  pass: Pass,
  filter: Canceller,
  residual_file: [u8],
  blocks: [Block],
  done: Int,
) -> Bool {
  filter.has_reached(pass, done) and pass.has_output(samples_in(residual_file, 0, done), blocks)
}

// A recording is silent before its start and after its end.
fn read_samples(source: Recording, from: Int, upto: Int) -> List<i16> {
  require from <= upto
  claim if succeeds { result.size == upto - from }
  claim if succeeds {
    every contents: List<u8> {
      if stored_files.holds(source.file, contents) { result == samples_in(contents, from, upto) }
    }
  }

  var samples = List.filled(upto - from, i16(0))
  (start, end) = (max(from, 0), min(upto, source.header.sample_count))
  if start < end {
    stored = stored_files.read(source.file, pcm.offset_of(start), pcm.sample_size * (end - start))
    samples[start - from..end - from].copy_from(pcm.read_samples(stored))
  }

  samples
}
