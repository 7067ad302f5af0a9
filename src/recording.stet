// A stored recording. Only this module can make one, so each has been checked against its header.
import server/attachments { File }
import server/store
import ./pcm { Header }

// About 23 minutes at 48 kHz.
pub const max_samples = 1 << 26
pub const max_file_size = pcm.offset_of(max_samples)

pub type Recording { pub readonly header: Header, pub readonly file: File }
  claim @file.blob.size == 12 + 2 * @header.sample_count

pub Recording is store.Row { removed = ["is_damaged"] }

// Returns none if the file is longer or shorter than its header says.
pub fn Recording.of(header: Header, take file: File) -> Recording? {
  claim (result is not none) == (file.blob.size == 12 + 2 * header.sample_count)
  claim if result is some(recording) { recording.header == header and recording.file == file }

  if file.blob.size != header.file_size() { return none }
  Recording { header, file }
}

// The row for a recording that's listed under a name.
pub data Listing {
  recording: Recording,
  // A message from `recordings.check_stored_copy` to the `save` that follows it. It says nothing of
  // the file at any other time.
  should_replace: Bool = false,
}

// The row used to be just the Recording.
pub Listing is store.Row {
  version = 2
  fn upgrade(take recording: Recording) -> Listing { Listing { recording } }
}

// Says which recording something was made from, without keeping its file.
pub data Description { name: Text, header: Header, sha256: Text }

pub fn Recording.describe(self, name: Str) -> Description {
  Description { name, header: @header, sha256: @file.sha256 }
}
