// What the canceller has to compute, as README.md defines it. Only claims use this. It goes a
// sample at a time, and shares no code with the canceller but `math.dot`.
part proofs/hangover, proofs/stretches

import math
import ./report { Block }
import ./run_settings { Settings }

// The canceller's work on some samples, starting from the coefficients `initial` and with
// `initial_hangover` blocks still to hold. `window` is the delayed far end, from L - 1 samples
// before the microphone's first.
pub spec data Pass {
  settings: Settings,
  initial: List<F64>,
  initial_hangover: Int,
  window: List<i16>,
  microphone: List<i16>,
}
  where initial.size == settings.filter_length
    and window.size == settings.filter_length - 1 + microphone.size

// A whole run. The coefficients start at 0, and no block is held.
pub spec fn Pass.whole(settings: Settings, window: [i16], microphone: [i16]) -> Pass {
  require window.size == settings.filter_length - 1 + microphone.size

  initial = range_list(0, settings.filter_length).map(_ => 0.0)
  Pass { settings, initial, initial_hangover: 0, window, microphone }
}

pub spec fn loudest(samples: [i16]) -> Int {
  claim 0 <= result <= 32_768
  claim every sample in samples { Int(sample).abs() <= result }
  claim result == 0 or any sample in samples { Int(sample).abs() == result }

  last = samples.last() else return 0
  max(loudest(samples[..samples.size - 1]), Int(last).abs())
}

pub spec fn energy_of(samples: [i16]) -> Int {
  claim result >= 0 and (result == 0) == samples.all(sample => sample == 0)

  samples.sum(sample => Int(sample) * Int(sample))
}

// Geigel's detector.
spec fn is_louder_than_echo(microphone: [i16], window: [i16], threshold: F64) -> Bool {
  if loudest(window) == 0 { return loudest(microphone) > 0 }
  F64(loudest(microphone)) / F64(loudest(window)) > threshold
}

pub spec fn is_talker_heard(microphone: [i16], window: [i16], settings: Settings) -> Bool {
  is_louder_than_echo(microphone, window, settings.double_talk_threshold)
    and loudest(microphone) > settings.noise_floor
}

// e = d - w·x
pub spec fn error_of(heard: i16, coefficients: [F64], recent: [i16]) -> F64 {
  opaque

  require recent.size == coefficients.size <= 32_768

  F64(heard) - math.dot(coefficients, recent.map(sample => F64(sample)))
}

// (1 − λ)·w, or 0 if that's negligible.
pub spec fn faded(weight: F64, leakage: F64) -> F64 {
  if ((1.0 - leakage) * weight).abs() <= 1e-100 { 0.0 } else { (1.0 - leakage) * weight }
}

// (1 − λ)·w + g·x, where g = μ·e / (x·x + L·R²). A negligible g is skipped, and with no leakage the
// first term is w itself, however small.
pub spec fn adapted(heard: i16, coefficients: [F64], recent: [i16], settings: Settings) -> [F64] {
  opaque

  require recent.size == coefficients.size <= 32_768
  claim result.size == coefficients.size

  error = error_of(heard, coefficients, recent)
  regularization = recent.size * settings.regularization * settings.regularization
  gain = settings.step_size * error / F64(energy_of(recent) + regularization)
  leaked = coefficients.map(weight => faded(weight, settings.leakage))
  kept = if settings.leakage == 0.0 { coefficients } else { leaked }
  stepped = range_list(0, recent.size).map(i => kept[i] + gain * F64(recent[i]))
  if gain.abs() >= 1e-100 { stepped } else { kept }
}

// Whether `sample` is `value` rounded, or the nearest end of the 16-bit range if it's outside that.
pub spec fn is_rounded_and_clamped(sample: i16, value: F64) -> Bool {
  opaque

  (if value >= 32_767.0 { sample == 32_767 })
    and (if value <= -32_768.0 { sample == -32_768 })
    and (if -32_768.0 <= value <= 32_767.0 { F64(sample) == value.round() })
}

// The far-end samples whose echo the filter can find in the microphone's `from` up to `upto`.
pub spec fn Pass.played(self, from: Int, upto: Int) -> [i16] {
  require 0 <= from <= upto <= @microphone.size

  @window[from..upto + @settings.filter_length - 1]
}

// Whether the block has a detection of its own.
pub spec fn Pass.has_talker(self, block: Int) -> Bool {
  opaque

  require 0 <= 256 * block < @microphone.size

  (from, upto) = (256 * block, min(256 * block + 256, @microphone.size))
  is_talker_heard(@microphone[from..upto], @played(from, upto), @settings)
}

// How many blocks are still to be held, as this one arrives.
pub spec fn Pass.hangover_left(self, block: Int) -> Int {
  require 0 <= block <= (@microphone.size + 255) / 256

  if block == 0 { return @initial_hangover }
  if @has_talker(block - 1) { return @settings.hangover_blocks }
  max(@hangover_left(block - 1) - 1, 0)
}

pub spec fn Pass.is_double_talk(self, block: Int) -> Bool {
  opaque

  require 0 <= 256 * block < @microphone.size

  @has_talker(block) or @hangover_left(block) > 0
}

pub spec fn Pass.is_held(self, block: Int) -> Bool {
  require 0 <= 256 * block < @microphone.size

  @is_double_talk(block) and not @has_talker(block)
}

// The coefficients as sample n arrives.
pub spec fn Pass.coefficients(self, n: Int) -> [F64] {
  require 0 <= n <= @microphone.size
  claim result.size == @settings.filter_length

  if n == 0 { return @initial }
  before = @coefficients(n - 1)
  if @is_double_talk((n - 1) / 256) { return before }
  adapted(@microphone[n - 1], before, @played(n - 1, n), @settings)
}

// Whether a coefficient is ever beyond ±10^200.
pub spec fn Pass.runs_away(self) -> Bool {
  any n in 0..=@microphone.size { not @coefficients(n).all(weight => weight.abs() <= 1e200) }
}

// Sample n of the residual, before it's rounded and clamped.
pub spec fn Pass.error(self, n: Int) -> F64 {
  require 0 <= n < @microphone.size

  error_of(@microphone[n], @coefficients(n), @played(n, n + 1))
}

// Whether the residual begins with these samples.
pub spec fn Pass.has_residual(self, samples: [i16]) -> Bool {
  samples.size <= @microphone.size
    and every n, sample in samples { is_rounded_and_clamped(sample, @error(n)) }
}

// Whether `block` is this row of the report, for that residual.
pub spec fn Pass.has_block(self, residual: [i16], index: Int, block: Block) -> Bool {
  (from, upto) = (256 * index, min(256 * index + 256, @microphone.size))
  0 <= from < upto <= residual.size
    and block.is_double_talk == @is_double_talk(index)
    and block.is_held == @is_held(index)
    and block.microphone_energy == energy_of(@microphone[from..upto])
    and block.residual_energy == energy_of(residual[from..upto])
}

// Whether the residual and the report begin with these samples and their blocks.
pub spec fn Pass.has_output(self, residual: [i16], blocks: [Block]) -> Bool {
  @has_residual(residual)
    and blocks.size == (residual.size + 255) / 256
    and every index, block in blocks { @has_block(residual, index, block) }
}

// Whether the samples `from` up to `upto` are whole blocks.
pub spec fn Pass.is_stretch(self, from: Int, upto: Int) -> Bool {
  0 <= from <= upto <= @microphone.size
    and from % 256 == 0
    and (upto % 256 == 0 or upto == @microphone.size)
}

// The work on just those samples.
pub spec fn Pass.stretch(self, from: Int, upto: Int) -> Pass {
  require @is_stretch(from, upto)

  Pass {
    settings: @settings,
    initial: @coefficients(from),
    initial_hangover: @hangover_left(from / 256),
    window: @played(from, upto),
    microphone: @microphone[from..upto],
  }
}

// The coefficients are the same at every sample of a flagged block, and after its last.
pub proof fn double_talk_freezes_the_filter(pass: Pass, block: Int, n: Int) {
  require 0 <= 256 * block < pass.microphone.size, pass.is_double_talk(block)
  require 256 * block <= n <= min(256 * block + 256, pass.microphone.size)
  decreases n
  claim identical(pass.coefficients(n), pass.coefficients(256 * block))

  if n > 256 * block { double_talk_freezes_the_filter(pass, block, n - 1) }
}

// What a reader of the report can rely on, for each of its rows.
pub proof fn row_is_true(pass: Pass, residual: [i16], blocks: [Block], index: Int) {
  spec from = 256 * index
  spec upto = min(from + 256, pass.microphone.size)

  require pass.has_output(residual, blocks), 0 <= index < blocks.size

  claim if blocks[index].is_double_talk {
    every n in from..=upto { identical(pass.coefficients(n), pass.coefficients(from)) }
  } by {
    // The row's flag is the equations' flag, so the lemma above applies.
    prove every n in from..=upto { identical(pass.coefficients(n), pass.coefficients(from)) } by {
      double_talk_freezes_the_filter(pass, index, n)
    }
  }

  claim if blocks[index].erle() returns decibels {
    (decibels is none) == pass.microphone[from..upto].all(sample => sample == 0)
  }

  // Silence is never taken for a talker, so it's flagged only if it's held.
  claim if pass.microphone[from..upto].all(sample => sample == 0) {
    blocks[index].is_double_talk == blocks[index].is_held
  }

  prove pass.has_block(residual, index, blocks[index])
}
