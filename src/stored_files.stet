// Reads back the files that server/attachments has stored, which it has no call for. This is our
// only use of server/blobs, where it keeps them.
import error
import server/attachments { File }
import server/blobs
import ./state { database }

// Whether the file is as long as `contents`, and each read of it so far has given those bytes.
pub spec fn holds(file: File, contents: [u8]) -> Bool {
  contents.size == file.blob.size and every read(which, at, size) returned found {
    if which == file {
      at + size <= contents.size and found == contents[at..at + size]
    }
  }
}

// Returns `size` bytes of the file, from the offset `at`.
pub fn read(file: File, at: Size, size: Size) -> List<u8> {
  claim if succeeds { result.size == size }

  var found = List<u8>()
  blobs.read(database.upload_folder(), file.blob, at, at + size, chunk => found.extend(chunk))
  if found.size != size { fail error.other("a stored file is damaged") }
  found
}

// Whether all of the file can be read. The library checks what it reads against its checksums. Any
// failure counts, since a bad sector or a lost file is as bad as a flipped bit.
pub fn is_sound(file: File) -> Bool {
  var size = 0
  blobs.read(
    database.upload_folder(),
    file.blob,
    0,
    file.blob.size,
    chunk => size += chunk.size,
  ) catch _ {
    return false
  }

  size == file.blob.size
}
