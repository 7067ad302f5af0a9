// Uploads that are still arriving, which can hold up their engineer's runs.
import error
import system

// The engineers who are uploading just now. Every core has to share one value.
pub locked port Uploaders = Register { add, remove, has }

// Has the owner of each upload, by an id.
pub type Register { owners: Map<Int, Text> = Map(), last_id: Int = 0 }

pub fn Register.new() -> Register { Register {} }

// Its owner counts as uploading until this is dropped.
pub unique type Entry { id: Int } cleanup Uploaders.remove(id)

pub fn Register.add(edit self, owner: Str) -> Entry {
  @last_id += 1
  @owners[@last_id] = owner
  Entry { id: @last_id }
}

fn Register.remove(edit self, id: Int) { _ = @owners.swap_remove(id) }

fn Register.has(self, owner: Str) -> Bool { @owners.any((_, uploader) => uploader == owner) }

// Whether the owner's unfinished uploads may be why a file of theirs couldn't be read or saved.
pub fn may_explain(refusal: error.Error, owner: Str) -> Bool {
  // Each takes disk space and file descriptors.
  if refusal.cause is :full or system.fs_error_of(refusal) is some(:too_many) {
    return Uploaders.has(owner)
  }

  // The library won't let them add up to more than the quota. That refusal has no code of its own.
  refusal.status == 503 and refusal.operator_message().contains("unfinished uploads")
}
