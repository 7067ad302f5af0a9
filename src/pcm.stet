// The bench's layout for a recording. All numbers are little-endian.
//
//     bytes 0 to 3    "ECB1"
//     bytes 4 to 7    the sample rate in Hz, unsigned
//     bytes 8 to 11   the number of samples, unsigned
//     the rest        mono samples, of 16 bits each, signed

pub const media_type = "application/octet-stream"

const magic = "ECB1"
pub const header_size = 12
pub const sample_size = 2

pub type SampleRate = Int where 1 <= it < 1 << 32
pub type SampleCount = Int where 0 <= it < 1 << 32

pub data Header { sample_rate: SampleRate, sample_count: SampleCount }

// Whether the file's first twelve bytes are this header.
pub spec fn has_header(file: [u8], header: Header) -> Bool {
  file.size >= 12
    and file[..4] == "ECB1"
    and little_endian(file[4..8]) == header.sample_rate
    and little_endian(file[8..12]) == header.sample_count
}

// The file's sample n. A recording is silent before its start and after its end.
pub spec fn sample_in(file: [u8], n: Int) -> i16 {
  at = 12 + 2 * n
  if 12 <= at <= file.size - 2 { i16.wrap(file[at] + 256 * file[at + 1]) } else { 0 }
}

// Its samples `from` up to `upto`.
pub spec fn samples_in(file: [u8], from: Int, upto: Int) -> [i16] {
  claim if from <= upto { result.size == upto - from }

  range_list(from, upto).map(n => sample_in(file, n))
}

// Returns none unless `bytes` begins with a header.
pub fn read_header(bytes: [u8]) -> Header? {
  claim if result is some(header) { has_header(bytes, header) }
  claim every header: Header {
    if has_header(bytes, header) { result == header }
  }

  if not bytes.starts_with(magic) { return none }

  Header { sample_rate: try SampleRate.of(try bytes.le32(4)), sample_count: try bytes.le32(8) }
}

pub fn Header.to_bytes(self) -> List<u8> {
  claim result.size == 12
  claim read_header(result) == self
  claim has_header(result, self)

  var bytes = copy magic.bytes
  bytes.put_le32(u32(@sample_rate))
  bytes.put_le32(u32(@sample_count))
  bytes
}

// Where the sample at `index` begins in a file.
pub fn offset_of(index: SampleCount) -> Size { header_size + sample_size * index }

pub fn Header.file_size(self) -> Size { offset_of(@sample_count) }

pub fn read_samples(bytes: [u8]) -> List<i16> {
  require bytes.size % sample_size == 0
  claim result.size * 2 == bytes.size
  claim every i, sample in result { sample == i16.wrap(bytes.load_le16(2 * i)) }

  List.filled_by(bytes.size / sample_size, i => i16.wrap(bytes.load_le16(sample_size * i)))
}

pub fn append_samples(edit bytes: List<u8>, samples: [i16]) {
  claim bytes.size == old bytes.size + 2 * samples.size
  claim bytes[..old bytes.size] == old bytes
  claim every i, sample in samples { i16.wrap(bytes.load_le16(old bytes.size + 2 * i)) == sample }
  claim every count: Size {
    if old bytes.size == 12 + 2 * count {
      samples_in(bytes, 0, count + samples.size) == samples_in(old bytes, 0, count) + samples
    }
  }

  for sample in samples { bytes.put_le16(u16.wrap(sample)) }
}
