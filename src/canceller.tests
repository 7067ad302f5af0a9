import ./run_settings { NoiseFloor, Regularization, StepSize, Threshold }
import ./signals {
  echo_of, is_rounding_of, noise, plain_detections, plain_flags, plain_residual, silence, usual,
  with_talker,
}

const never_frozen = Settings { ..usual, double_talk_threshold: 1e9 }

fn after_silence(settings: Settings) -> Canceller {
  Canceller(settings, silence(settings.filter_length - 1))
}

fn Canceller.residual_of(edit self, far_end: [i16], microphone: [i16]) -> List<i16> {
  @process(far_end, microphone).residual
}

expect [0.49, 0.5, -0.5, 1.5, -2.4].map(to_sample) == [0, 1, -1, 2, -2]
expect [32_767.5, 65_536.0, 1e300].all(value => to_sample(value) == 32_767)
expect [-32_768.5, -65_536.0, -1e300].all(value => to_sample(value) == -32_768)

test "one tap, worked by hand" {
  // The coefficient goes from 0 to 1 * 20 * 3 / (9 + 1) = 6, and then to 6 - 2 * 2 / (4 + 1) = 5.2.
  var canceller = after_silence(Settings { ..never_frozen, filter_length: 1, step_size: 1.0 })
  expect canceller.residual_of([3, 2, 4], [20, 10, 0]) == [20, -2, -21]
}

test "it learns the room, and removes the echo" {
  far_end = noise(1024, 10_000)
  var canceller = after_silence(usual)
  residual = canceller.residual_of(far_end, echo_of(far_end))
  expect residual[512..].all(sample => -2 <= sample <= 2)

  room = [0.0, 0.0, 0.25, 0.0, 0.0, -0.125, 0.0, 0.0]
  for delay, found in canceller.coefficients.reversed() {
    expect (found - room[delay]).abs() < 0.001
  }
}

test "regularization keeps room noise from wrecking the filter while the far end is quiet" {
  (regularization, is_kept) = each((1, false), (300, true))
  far_end = noise(1024, 10_000) + noise(1024, 2, seed: 3)
  var microphone = echo_of(far_end)
  var canceller = after_silence(Settings { ..never_frozen, regularization })
  for n, hiss in noise(2048, 50, seed: 4) { microphone[n] += hiss }
  _ = canceller.residual_of(far_end, microphone)
  expect ((canceller.coefficients.reversed()[2] - 0.25).abs() < 0.02) == is_kept
}

test "a residual that's too loud is clamped" {
  // The filter learns to copy the far end, and then the microphone hears the opposite.
  loud = List.filled(256, i16(30_000))
  var canceller = after_silence(Settings { ..never_frozen, filter_length: 1, step_size: 0.1 })
  _ = canceller.residual_of(loud, loud)
  expect canceller.residual_of([30_000, -30_000], [-30_000, 30_000]) == [-32_768, 32_767]
}

// The claims say nothing of an error that isn't a number, so this tries hard to make one.
test "the coefficients stay finite with the largest step and a microphone that's no echo" {
  settings = Settings {
    filter_length: each(1, 2, 64),
    step_size: 2.0 - F64.epsilon(),
    double_talk_threshold: F64.max_value(),
  }

  far_end = noise(20_000, each(1, 32_767))
  microphone = List.filled_by(20_000, n => if n % 2 == 0 { i16(32_767) } else { -32_768 })
  var canceller = after_silence(settings)
  expect not canceller.process(far_end, microphone).blocks.any(block => block.is_double_talk)

  // A step can lengthen w by at most μ·|d|·|x| / (x·x + L), which is no more than 32,768.
  expect canceller.coefficients.all(weight => weight.abs() <= 20_000.0 * 32_768.0)
}

test "the filter stays within the same bound if the step size and the leakage add up to 2" {
  (step_size, leakage) = each((1.999, 0.001), (1.5, 0.5), (1.001, 0.999))
  settings = Settings { ..never_frozen, filter_length: each(1, 2, 64), step_size, leakage }
  far_end = each(noise(20_000, 32_767), List.filled(20_000, i16(32_767)))
  microphone = List.filled_by(20_000, n => if n % 2 == 0 { i16(32_767) } else { -32_768 })
  var canceller = after_silence(settings)
  _ = canceller.residual_of(far_end, microphone)
  expect canceller.coefficients.all(weight => weight.abs() <= 20_000.0 * 32_768.0)
}

test "a filter that grows as fast as any can is stopped before an error overflows" {
  filter_length = each(1, 2, 300)
  settings = Settings { ..never_frozen, filter_length, step_size: 1.999_999, leakage: 0.999_999 }
  var canceller = after_silence(settings)

  // The silence moves the blocks' ends to different stages of the growth.
  loud = silence(32 * each(0..8)) + List.filled(2000, i16(32_767))
  expect canceller.process(loud, loud) fails Diverged {}
  expect canceller.coefficients.sum(weight => weight.abs() * 32_768.0).is_finite()
}

// A processor takes many times longer over a float that's this close to 0.
fn is_subnormal(value: F64) -> Bool { 0.0 < value.abs() < F64.smallest_normal() }

test "muting the microphone while the far end plays doesn't slow the filter down" {
  far_end = noise(30_000, 10_000)
  var canceller = after_silence(usual)
  residual = canceller.residual_of(far_end, echo_of(far_end[..1000]) + silence(29_000))
  expect residual[2000..] == silence(28_000)
  expect not canceller.coefficients.any(is_subnormal)
}

test "with leakage, a long silence takes the coefficients to 0, and never slows the filter down" {
  set_time_limit(120s)
  (leakage, count) = each((0.01, 80_000), (0.5, 1200), (1.0 - F64.epsilon() / 2.0, 30))
  far_end = noise(1000, 8000)
  var canceller = after_silence(Settings { ..usual, leakage })
  _ = canceller.residual_of(far_end, echo_of(far_end))
  for _ in 0..count {
    _ = canceller.process_block([0], [0])
    expect not canceller.coefficients.any(is_subnormal)
  }

  expect canceller.coefficients.all(weight => weight == 0.0)
}

type FewTaps = Int where 1 <= it <= 4  // so that the filter settles within a passage
type Peak = Int where 0 <= it <= 10_000
type Heard = nothing | echo | talker | far_end_itself
data Passage { far_end_peak: Peak, heard: Heard }
type Passages = List<Passage> where it.size <= 4

fn Heard.samples(self, far_end: [i16]) -> List<i16> {
  match self {
    :nothing => silence(far_end.size)
    :echo => echo_of(far_end)
    :talker => with_talker(echo_of(far_end), 0, far_end.size)
    :far_end_itself => far_end
  }
}

test "no recording or setting slows the filter down" (
  taps: FewTaps,
  step_size: StepSize,
  regularization: Regularization,
  leakage: Leakage,
  passages: Passages,
) {
  var canceller = after_silence(Settings {
    ..never_frozen,
    filter_length: taps,
    step_size,
    regularization: each(1, regularization),
    leakage: each(0.0, leakage),
  })

  for passage in passages {
    far_end = noise(16 * block_size, passage.far_end_peak)
    microphone = passage.heard.samples(far_end)
    for from in 0..far_end.size by block_size {
      upto = from + block_size
      _ = canceller.process_block(far_end[from..upto], microphone[from..upto])
      expect not canceller.coefficients.any(is_subnormal)
    }
  }
}

test "with a silent far end, the residual is the microphone" (microphone: List<i16>) {
  var canceller = after_silence(usual)
  expect canceller.residual_of(silence(microphone.size), microphone) == microphone
}

type Taps = Int where 1 <= it <= 40

test "it agrees with the plain canceller on any samples" (
  taps: Taps,
  step_size: StepSize,
  threshold: Threshold,
  regularization: Regularization,
  noise_floor: NoiseFloor,
  leakage: Leakage,
  pairs: List<(i16, i16)>,
) {
  settings = Settings {
    filter_length: taps,
    step_size,
    double_talk_threshold: each(threshold, 1e9),
    noise_floor: each(0, noise_floor),
    regularization: each(1, regularization),
    leakage: each(0.0, leakage),
  }

  (far_end, microphone) = (pairs.map(pair => pair.0), pairs.map(pair => pair.1))
  var canceller = after_silence(settings)
  residual = canceller.residual_of(far_end, microphone)
  expect is_rounding_of(residual, plain_residual(settings, far_end, microphone))
}

test "it agrees with the plain canceller across blocks" {
  settings = Settings { ..usual, filter_length: each(1, 7, 256, 300) }
  far_end = noise(each(0, 1, 256, 257, 700), 20_000)
  var canceller = after_silence(settings)
  residual = canceller.residual_of(far_end, echo_of(far_end))
  expect is_rounding_of(residual, plain_residual(settings, far_end, echo_of(far_end)))
}

test "it agrees with the plain canceller through double-talk" {
  settings = Settings { ..usual, filter_length: each(7, 300), leakage: each(0.0, 0.001) }
  far_end = noise(1200, 10_000)
  microphone = with_talker(echo_of(far_end), 500, 600)
  var canceller = after_silence(settings)
  residual = canceller.residual_of(far_end, microphone)
  expect is_rounding_of(residual, plain_residual(settings, far_end, microphone))
}

test "a talker freezes the filter for the whole block, and comes through with no echo" {
  far_end = noise(1024, 10_000)
  microphone = with_talker(echo_of(far_end), 700, 768)
  var canceller = after_silence(usual)
  _ = canceller.residual_of(far_end[..512], microphone[..512])
  learned = copy canceller.coefficients

  frozen = canceller.process_block(far_end[512..768], microphone[512..768])
  expect frozen.is_double_talk and canceller.coefficients == learned
  for n, voice in with_talker(silence(256), 188, 256) {
    expect (frozen.residual[n] - voice).abs() <= 2
  }

  after = canceller.process_block(far_end[768..], microphone[768..])
  expect not after.is_double_talk and canceller.coefficients != learned
}

type FewBlocks = Int where 0 <= it <= 4
type Sounds = List<Heard> where it.size <= 12

test "the blocks after a talker are held, and leave the filter as it was" (
  hangover_blocks: FewBlocks,
  sounds: Sounds,
) {
  settings = Settings { ..usual, hangover_blocks, leakage: each(0.0, 0.01) }
  far_end = noise(sounds.size * block_size, 10_000)
  var microphone = List<i16>(), blocks = List<Processed>(), canceller = after_silence(settings)
  for index, sound in sounds {
    played = far_end[index * block_size..(index + 1) * block_size]
    heard = sound.samples(played)
    before = copy canceller.coefficients
    block = canceller.process_block(played, heard)
    if block.is_double_talk { expect canceller.coefficients == before }
    microphone.extend(heard)
    blocks.push(block)
  }

  flags = plain_flags(settings, far_end, microphone)
  for index, is_detected in plain_detections(settings, far_end, microphone) {
    expect blocks[index].is_double_talk == flags[index]
    expect blocks[index].is_held == (flags[index] and not is_detected)
  }

  residual = blocks.flat_map(block => block.residual)
  expect is_rounding_of(residual, plain_residual(settings, far_end, microphone))
}

test "an echo isn't a talker for as long as the filter reaches back" {
  // The far end clicks 7 samples before the second block, and its echo is that block's first
  // sample.
  var far_end = silence(256)
  far_end[249] = 1000
  for (filter_length, is_double_talk) in [(8, false), (7, true)] {
    var canceller = after_silence(Settings { ..usual, filter_length })
    _ = canceller.process_block(far_end, silence(256))
    expect canceller.process_block([0], [100]).is_double_talk == is_double_talk
  }
}

fn detects(played: i16, heard: i16, threshold: Threshold, noise_floor: NoiseFloor = 0) -> Bool {
  settings = Settings { ..usual, double_talk_threshold: threshold, noise_floor }
  has_near_end_talker([played], [heard], settings)
}

expect not detects(-1000, 500, 0.5)  // A tie is echo.
expect detects(1000, -501, 0.5)
expect detects(32_767, -32_768, 1.0)
expect detects(0, 1, F64.max_value())
expect not detects(0, 0, 0.5)

expect not detects(100, -60, 0.5, noise_floor: 60)  // A tie is noise.
expect detects(100, -61, 0.5, noise_floor: 60)
expect not detects(1000, 61, 0.5, noise_floor: 60)
expect detects(0, -32_768, 0.5, noise_floor: 32_767)

// This works in whole numbers, so it can't share a rounding with the detector.
test "double-talk begins just over the threshold, as that was written" (played: i16) {
  for thousandths in 1..=2000 {
    written = "{thousandths / 1000}.{(thousandths % 1000).zero_pad(3)}"
    threshold = written.to_float() else panic("that's a number")
    loudest_echo = Int(played).abs() * thousandths / 1000
    for heard in loudest_echo..=min(loudest_echo + 1, 32_768) {
      var canceller = after_silence(Settings { ..usual, double_talk_threshold: threshold })
      expect canceller.process_block([played], [i16(-heard)]).is_double_talk
        == (heard > loudest_echo)
    }
  }
}

test "each block is reported, including a short last one" {
  far_end = noise(1100, 10_000)
  var microphone = with_talker(echo_of(far_end), 511, 600), canceller = after_silence(usual)
  microphone[768..1024].fill(0)

  blocks = canceller.process(far_end, microphone).blocks
  expect blocks.map(block => block.is_double_talk) == plain_flags(usual, far_end, microphone)
  expect blocks.map(block => block.is_double_talk) == [false, true, true, false, false]
  expect blocks.map(block => block.erle() is none) == [false, false, false, true, false]
}

test "it doesn't matter at which block a recording is split" {
  far_end = noise(1100, 10_000)
  microphone = with_talker(echo_of(far_end), 600, 700)
  settings = Settings { ..usual, hangover_blocks: each(0, 1) }
  var at_once = after_silence(settings), in_parts = after_silence(settings)
  whole = at_once.process(far_end, microphone)

  at = each(0..=4) * block_size
  first = in_parts.process(far_end[..at], microphone[..at])
  rest = in_parts.process(far_end[at..], microphone[at..])
  expect first.residual + rest.residual == whole.residual
  expect first.blocks + rest.blocks == whole.blocks
}
