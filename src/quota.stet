// Whether a run's results fit its engineer's quota. server/attachments decides that when they're
// saved, so this is for when it has refused them before it got that far.
import server/attachments
import server/rules
import server/saved_state { Operator }
import ./access { Viewer }
import ./state { database, RunKey, State }

// Whether a run's results of this size would fit beside what its engineer has stored. It saves
// nothing, but only a change can see how much that is.
pub fn would_fit(operator: Operator, key: RunKey, size: Size, quota: Size) -> Bool {
  database.change(rules.no_caller(), (state, tx) => {
    tx.act_for(operator, key.owner)
    added = size - bytes_freed_by_ending(state, access.writer_for(tx), key.id)

    // As in the library, a change that adds nothing fits even a quota that has been lowered.
    added <= max(quota - tx.files.bytes_used_by(key.owner), 0)
  })
}

// The size of the files that only this run still holds, since their recordings were deleted.
fn bytes_freed_by_ending(state: State, viewer: Viewer, id: Str) -> Int {
  ending = viewer.run(state, id) else return 0
  :pending(inputs) = ending.progress else return 0

  var files = List<attachments.File>()
  for (shown, held) in [(ending.far_end, inputs.far_end), (ending.microphone, inputs.microphone)] {
    if viewer.recording(state, shown.name)?.file != held.file { files.push_unique(held.file) }
  }

  for row in state.runs.all().under(viewer.owner()) {
    if files.is_empty() { break }
    if row.key().1 != id and viewer.open(row.value())?.progress is some(:pending(others)) {
      files.retain(file => not others.holds(file))
    }
  }

  files.sum(file => file.blob.size)
}
