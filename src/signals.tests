// Signals and settings for the tests, and a slow, plain canceller to compare the real one with.
import random
import ./run_settings { Settings }

pub const usual = Settings { filter_length: 8, step_size: 0.5, double_talk_threshold: 0.5 }

// With these, a run's results can be worked out by hand.
pub const one_tap = Settings { filter_length: 1, step_size: 1.0, double_talk_threshold: 0.5 }

pub fn noise(count: Size, peak: Int, seed: u64 = 1) -> List<i16> {
  var rng = random.new(seed), samples = List<i16>()
  for _ in 0..count { samples.push(i16(rng.below(2 * peak + 1) - peak)) }
  samples
}

pub fn silence(count: Size) -> List<i16> { List.filled(count, i16(0)) }

// A block at each of these levels.
pub fn blocks_of(levels: [i16]) -> List<i16> { levels.flat_map(level => List.filled(256, level)) }

// What a microphone hears in a room with two reflections, of 2 and 5 samples' delay.
pub fn echo_of(far_end: [i16]) -> List<i16> {
  List.filled_by(
    far_end.size,
    n => i16(sample_at(far_end, n - 2) / 4 - sample_at(far_end, n - 5) / 8),
  )
}

// The same in a room with one reflection, of any delay.
pub fn late_echo_of(far_end: [i16], delay: Int) -> List<i16> {
  List.filled_by(far_end.size, n => i16(sample_at(far_end, n - delay) / 4))
}

fn sample_at(samples: [i16], n: Int) -> Int { Int(samples.get(n) else 0) }

// Adds a loud talker to the samples from `from` up to `upto`.
pub fn with_talker(take samples: List<i16>, from: Size, upto: Size) -> List<i16> {
  for i, voice in noise(upto - from, 20_000, seed: 2) { samples[from + i] += voice }
  samples
}

// Whether a talker is detected in each block of 256 samples, as README.md defines it.
pub fn plain_detections(settings: Settings, far_end: [i16], microphone: [i16]) -> List<Bool> {
  var detections = List<Bool>()
  for start in 0..microphone.size by 256 {
    end = min(start + 256, microphone.size)
    var played = 0.0
    for n in start - settings.filter_length + 1..end {
      played = max(played, F64(sample_at(far_end, n - settings.delay)).abs())
    }

    // Over a silent far end, any sound's ratio is infinite.
    block = microphone[start..end]
    is_over_echo = block.any(heard => {
      heard != 0 and F64(heard).abs() / played > settings.double_talk_threshold
    })

    detections.push(is_over_echo and block.any(heard => Int(heard).abs() > settings.noise_floor))
  }

  detections
}

// A block is double-talk if there's a detection in it, or in the hangover's blocks before it.
pub fn plain_flags(settings: Settings, far_end: [i16], microphone: [i16]) -> List<Bool> {
  detections = plain_detections(settings, far_end, microphone)
  List.filled_by(detections.size, block => {
    detections[max(block - settings.hangover_blocks, 0)..block + 1].has(true)
  })
}

// `weights` are as they stood after the last sample.
pub data PlainRun { residual: List<F64>, weights: List<F64> }

// The textbook's equations, a sample at a time, with `weights[k]` for tap k.
pub fn plain_run(settings: Settings, far_end: [i16], microphone: [i16]) -> PlainRun {
  taps = settings.filter_length
  flags = plain_flags(settings, far_end, microphone)
  var weights = List.filled(taps, 0.0), residual = List<F64>()
  for n, heard in microphone {
    inputs = List.filled_by(taps, k => F64(sample_at(far_end, n - k - settings.delay)))
    var estimate = 0.0, energy = F64(taps * settings.regularization.pow(2))
    for k in 0..taps {
      estimate += weights[k] * inputs[k]
      energy += inputs[k] * inputs[k]
    }

    error = F64(heard) - estimate
    residual.push(error.clamp(-32_768.0, 32_767.0))
    if flags[n / 256] { continue }
    for k in 0..taps {
      step = settings.step_size * error * inputs[k] / energy
      weights[k] = (1.0 - settings.leakage) * weights[k] + step
    }
  }

  PlainRun { residual, weights }
}

pub fn plain_residual(settings: Settings, far_end: [i16], microphone: [i16]) -> List<F64> {
  plain_run(settings, far_end, microphone).residual
}

// Whether each sample is the plain one, rounded. The two add in different orders, so a value that's
// within a millionth of a half may go either way.
pub fn is_rounding_of(samples: [i16], exact: [F64]) -> Bool {
  if samples.size != exact.size { return false }
  for n, sample in samples {
    if not ((F64(sample) - exact[n]).abs() <= 0.500_001) { return false }
  }

  true
}
