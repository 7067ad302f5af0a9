// These tests break each rule in `State.rules` on purpose. The routes never do, so nothing else
// would notice if a rule were weakened or removed.
import server/attachments
import ./pcm { Header }
import ./recording { Recording }
import ./run { Inputs }
import ./signals { usual }

// Returns whether the rules let `user_id` make this edit, starting from a State in which Ann has
// one recording and one run.
fn is_allowed(user_id: Str, make_edit: fn(edit State)) -> Bool {
  var before = State {}
  add_recording(edit before, "ann", 0)
  add_run(edit before, "ann", 0)
  var after = copy before, tx = saved_state.fake_tx(user_id, Moment.epoch())
  make_edit(edit after)
  saved_state.run_rules(before, after, edit tx)
  tx.broken_rule is none
}

fn empty_recording() -> Recording {
  header = Header { sample_rate: 8000, sample_count: 0 }
  Recording.of(header, attachments.fake_file("twelve bytes")) else panic("that's a header's size")
}

fn add_recording(edit state: State, owner: Str, number: Int) {
  state.recordings.put((owner, "{number}"), Private(owner, Listing {
    recording: empty_recording(),
  }))
}

fn pending_run() -> Run {
  inputs = Inputs.of(empty_recording(), empty_recording()) else panic("the rates are the same")
  Run("far", "mic", inputs, usual, Moment.epoch())
}

fn add_run(edit state: State, owner: Str, number: Int) {
  state.runs.put((owner, "{number}"), Private(owner, pending_run()))
}

test "an engineer can change only their own recordings" {
  expect is_allowed("ann", state => state.recordings.remove(("ann", "0")))
  expect not is_allowed("bo", state => state.recordings.remove(("ann", "0")))
  expect not is_allowed("bo", state => add_recording(edit state, "ann", 1))

  for_ann = Private("ann", Listing { recording: empty_recording() })
  expect not is_allowed("bo", state => state.recordings.insert(("bo", "1"), for_ann))
}

test "an engineer has at most 10,000 recordings" {
  expect is_allowed("ann", state => for i in 1..10_000 { add_recording(edit state, "ann", i) })
  expect not is_allowed("ann", state => for i in 1..10_001 { add_recording(edit state, "ann", i) })
}

test "an engineer can change only their own runs" {
  expect is_allowed("ann", state => state.runs.remove(("ann", "0")))
  expect not is_allowed("bo", state => state.runs.remove(("ann", "0")))
  expect not is_allowed("bo", state => add_run(edit state, "ann", 1))
  expect not is_allowed(
    "bo",
    state => state.runs.insert(("bo", "1"), Private("ann", pending_run())),
  )
}

test "an engineer has at most 10,000 runs" {
  expect is_allowed("ann", state => for i in 1..10_000 { add_run(edit state, "ann", i) })
  expect not is_allowed("ann", state => for i in 1..10_001 { add_run(edit state, "ann", i) })
}

test "an engineer has at most 10,000 jobs waiting" {
  count = each(10_000, 10_001)
  var tx = saved_state.fake_tx("ann", Moment.epoch())
  for i in 0..count {
    RunQueue {}.add(edit tx, "ann", RunKey { owner: "ann", id: "{i}" })
  }

  saved_state.run_rules(State {}, State {}, edit tx)
  expect (tx.broken_rule is none) == (count == 10_000)
}

test "a removed member's rows are deleted, and nobody else's are" {
  var state = State {}, tx = saved_state.fake_tx("ann", Moment.epoch())
  for owner in ["ann", "bo"] {
    add_recording(edit state, owner, 0)
    add_run(edit state, owner, 0)
  }

  state.remove_member(edit tx, "ann")
  expect state.recordings.all().keys() == [("bo", "0")]
  expect state.runs.all().keys() == [("bo", "0")]
}
