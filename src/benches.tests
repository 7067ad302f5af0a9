// A start for the scenes that tamper with a recording's file on the server's disk.
import server/scenarios { TestClient, read_file_bytes, remove_file, write_file }
import ./main
import ./scenes { file_names, file_of, sign_up, upload }
import ./signals { noise }

// Ann has uploaded `file` as "far", and the server wrote it to `path` as the bytes `stored`.
pub data Bench { ann: TestClient, file: List<u8>, path: Text, stored: List<u8> }

// The recording is `count` samples of noise.
pub fn with_bench(count: Size, quota: Size = 1 << 30, scene: fn(Bench)) {
  scenarios.run(main.main, settings: ["QUOTA_BYTES={quota}"], () => {
    (ann, file) = (sign_up("ann"), file_of(noise(count, 10_000)))
    expect upload(ann, "far", file).status() == 201
    path = "data/blobs/{file_names()[0]}"
    scene(Bench { ann, file, path, stored: stored_at(path) })
  })
}

// While the recording can't be read, each try of a run fails before it has any results.
pub fn Bench.set_readable(self, is_readable: Bool) {
  if is_readable { write_file(@path, @stored) } else { remove_file(@path) }
}

pub fn stored_at(path: Str) -> List<u8> { read_file_bytes(path) else panic("the file is stored") }

// Doing this again restores the file.
pub fn flip_bit(path: Str, at: Size) {
  var stored = stored_at(path)
  stored[at] ^= 1
  write_file(path, stored)
}
