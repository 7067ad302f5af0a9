test "a header is the magic, the rate and the count, in little-endian" {
  bytes: List<u8> = ['E', 'C', 'B', '1', 0x80, 0x3e, 0, 0, 3, 1, 0, 0]
  header = Header { sample_rate: 16_000, sample_count: 259 }
  expect read_header(bytes) == header
  expect header.to_bytes() == bytes
  expect header.file_size() == 530
}

test "a header that's cut short isn't read" {
  bytes = Header { sample_rate: 8000, sample_count: 0 }.to_bytes()
  expect read_header(bytes[..each(0..12)]) is none
}

expect read_header(['R', 'I', 'F', 'F', 0x80, 0x3e, 0, 0, 0, 0, 0, 0]) is none
expect read_header(['E', 'C', 'B', '1', 0, 0, 0, 0, 0, 0, 0, 0]) is none  // The rate is 0.

expect read_samples([1, 0, 0xff, 0xff, 0xff, 0x7f, 0, 0x80]) == [1, -1, 32_767, -32_768]

test "samples read back as they were written" (samples: List<i16>) {
  var bytes = List<u8>()
  append_samples(edit bytes, samples)
  expect read_samples(bytes) == samples
}
