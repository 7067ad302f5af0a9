// Proves that looking up a recording or a run reveals nothing of another engineer's, even by a
// refusal. Nothing calls this code. The two lists aren't covered, so main.tests tests those.
import error
import server/private_rows { Private }
import ./access { Viewer }
import ./recording { Listing, Recording }
import ./recordings
import ./run { Inputs, Run }
import ./runs
import ./state { State }

// Each way in which a route reads rows by name or id. Add a case for each new one.
pub type Lookup =
  | recording(name: Text)
  | stored_copy(name: Text)
  | repeat(name: Text, sha256: Text)
  | inputs(far_end: Text, microphone: Text)
  | run(id: Text)

type Answer =
  | recording(Recording)
  | listing(Listing?)
  | inputs(Inputs)
  | run(Run)
  | refused(error.Error)

fn answer(state: State, viewer: Viewer, lookup: Lookup) -> Answer {
  match lookup {
    :recording(name) => Answer.recording(recordings.find(state, viewer, name))
    :stored_copy(name) => :listing(viewer.listing(state, name))
    :repeat(name, sha256) => :listing(recordings.find_repeated(state, viewer, name, sha256))
    :inputs(far_end, microphone) => :inputs(runs.find_inputs(state, viewer, far_end, microphone))
    :run(id) => :run(runs.find(state, viewer, id))
  } catch refusal {
    :refused(refusal)
  }
}

// A row that's added or replaced, or with none, removed.
pub type Change = recording(Private<Listing>?) | run(Private<Run>?)

// No change under another engineer's key makes any difference to what the viewer is told.
pub fn other_rows_change_no_answer(
  edit state: State,
  viewer: Viewer,
  lookup: Lookup,
  key: (Text, Text),
  change: Change,
) -> ProofOnly<Bool> fails nothing {
  claim result

  if key.0 == viewer.owner() { return proof_only(true) }

  before = answer(state, viewer, lookup)
  match change {
    :recording(some(row)) => state.recordings.put(key, row)
    :recording(none) => state.recordings.remove(key)
    :run(some(row)) => state.runs.put(key, row)
    :run(none) => state.runs.remove(key)
  }

  after = answer(state, viewer, lookup)
  proof_only(identical(before, after))
}
