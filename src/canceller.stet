// The echo canceller: a normalized least-mean-squares filter that works a block at a time.
import math
import ./equations {
  Pass, adapted, energy_of, error_of, faded, is_rounded_and_clamped, is_talker_heard, loudest,
}
import ./report { Block }
import ./run_settings { Hangover, Leakage, Settings }

pub const block_size = 256

// Both lists go from the oldest far-end sample to the newest, so the last coefficient is the one
// for an echo that comes just the setting's `delay` late.
pub type Canceller {
  settings: Settings,
  pub readonly coefficients: List<F64>,
  history: List<i16>,
  hangover_left: Hangover = 0,
}
  claim @coefficients.size == @settings.filter_length
  claim @history.size == @settings.filter_length - 1

// `history` is what the far end played just before the microphone's first sample.
pub fn Canceller.new(settings: Settings, take history: List<i16>) -> Canceller {
  require history.size == settings.filter_length - 1
  claim result.has_reached(Pass.whole(settings, history, []), 0)

  Canceller { settings, coefficients: List.filled(settings.filter_length, 0.0), history }
}

// What the canceller has to do with these samples, from where it is now.
pub spec fn Canceller.pass_over(self, far_end: [i16], microphone: [i16]) -> Pass {
  require far_end.size == microphone.size

  Pass {
    settings: @settings,
    initial: @coefficients,
    initial_hangover: @hangover_left,
    window: @history + far_end,
    microphone,
  }
}

// Whether this is the canceller of `pass`, as sample n arrives.
pub spec fn Canceller.has_reached(self, pass: Pass, n: Int) -> Bool {
  0 <= n <= pass.microphone.size
    and identical(@settings, pass.settings)
    and identical(@coefficients, pass.coefficients(n))
    and @history == pass.played(n, n)
    and @hangover_left == pass.hangover_left((n + 255) / 256)
}

pub data Output { residual: List<i16> = [], blocks: List<Block> = [] }

// The filter has grown too large to give results. That takes a step size and a leakage that add up
// to over 2.
pub data Diverged {}

// A sample can at most double the filter, so from here a block can't overflow a float.
const largest_weight = 1e200

// Processes the recordings' next stretch. Each but the last should be a whole number of blocks.
pub fn Canceller.process(edit self, far_end: [i16], microphone: [i16]) -> Output {
  require far_end.size == microphone.size
  spec pass = (old self).pass_over(far_end, microphone)
  claim if succeeds { result.residual.size == microphone.size }
  claim if succeeds { result.blocks.size == microphone.size.ceil_div(256) }
  claim if succeeds and result.blocks.all(block => block.is_double_talk) {
    identical(@coefficients, old @coefficients)
  }

  claim if succeeds { pass.has_output(result.residual, result.blocks) }
  claim if succeeds { @has_reached(pass, microphone.size) }
  claim if fails { pass.settings.leakage > 0.0 and pass.runs_away() }

  var output = Output {}
  for index in 0..microphone.size.ceil_div(block_size) {
    invariant output.residual.size == min(256 * index, microphone.size)
    invariant @has_reached(pass, output.residual.size)

    // The output so far is right, and `stretches_join` adds each block to it.
    invariant pass.has_output(output.residual, output.blocks)

    from = index * block_size
    upto = min(from + block_size, microphone.size)
    prove pass.played(from, from) + far_end[from..upto] == pass.played(from, upto)
    Processed { residual, is_double_talk, is_held } =
      @process_block(far_end[from..upto], microphone[from..upto])
    block = Block.measure(microphone[from..upto], residual, is_double_talk, is_held)
    proof equations.stretches_join(pass, output.residual, output.blocks, residual, [block])
    output.blocks.push(block)
    output.residual.extend(residual)
    if @settings.leakage > 0.0 and not @coefficients.all(weight => weight.abs() <= largest_weight) {
      fail Diverged {}
    }
  }

  output
}

data Processed { residual: List<i16>, is_double_talk: Bool, is_held: Bool }

// The detector sees all of a block before the filter does, so a talker who begins in the middle of
// one freezes the whole of it.
fn Canceller.process_block(edit self, far_end: [i16], microphone: [i16]) -> Processed {
  require far_end.size == microphone.size, 1 <= microphone.size <= block_size
  spec pass = (old self).pass_over(far_end, microphone)
  claim result.residual.size == microphone.size
  claim if result.is_double_talk { identical(@coefficients, old @coefficients) }
  claim result.is_double_talk == pass.is_double_talk(0)
  claim result.is_held == pass.is_held(0)
  claim pass.has_residual(result.residual)
  claim @has_reached(pass, microphone.size)

  // Every far-end sample whose echo the filter can find in this block.
  window = @history + far_end
  has_talker = has_near_end_talker(window, microphone, @settings)
  is_held = not has_talker and @hangover_left > 0
  is_double_talk = has_talker or is_held
  prove is_double_talk == pass.is_double_talk(0)
  prove if is_double_talk {
    every n in 0..=microphone.size { identical(pass.coefficients(n), @coefficients) }
  }

  residual = if is_double_talk {
    subtract_echo(@coefficients, window, microphone)
  } else {
    subtract_echo_and_adapt(edit @coefficients, @settings, window, microphone)
  }

  @history = copy window[far_end.size..]
  if has_talker { @hangover_left = @settings.hangover_blocks }
  if is_held { @hangover_left -= 1 }
  Processed { residual, is_double_talk, is_held }
}

// Geigel's detector: someone is talking if the microphone is louder than an echo could be, and
// than the room's noise.
fn has_near_end_talker(window: [i16], microphone: [i16], settings: Settings) -> Bool {
  claim result == is_talker_heard(microphone, window, settings)

  (heard, played) = (peak(microphone), peak(window))
  if heard <= settings.noise_floor { return false }
  if played == 0 { return true }

  // A ratio that ties with the threshold rounds to the same float. A product such as 0.7 * 11,000
  // can fall just short.
  F64(heard) / F64(played) > settings.double_talk_threshold
}

fn peak(samples: [i16]) -> Int {
  claim result == loudest(samples)

  var highest = 0
  for sample in samples { highest = max(highest, Int(sample).abs()) }
  highest
}

fn subtract_echo(coefficients: [F64], window: [i16], microphone: [i16]) -> List<i16> {
  require 1 <= coefficients.size <= 32_768, window.size == coefficients.size - 1 + microphone.size
  claim result.size == microphone.size
  claim every at, sample in result {
    is_rounded_and_clamped(
      sample,
      error_of(microphone[at], coefficients, window[at..at + coefficients.size]),
    )
  }

  inputs = window.map(sample => F64(sample))
  prove every at in 0..microphone.size {
    identical(
      inputs[at..at + coefficients.size],
      window[at..at + coefficients.size].map(sample => F64(sample)),
    )
  }

  List.filled_by(microphone.size, at => {
    to_sample(F64(microphone[at]) - estimate_echo(coefficients, inputs[at..at + coefficients.size]))
  })
}

// A smaller update is skipped. It's far too small to hear, and while the microphone is muted such
// updates would shrink the coefficients to subnormal floats, which are many times slower to use.
const least_gain = 1e-100

// Updates the coefficients after each sample.
fn subtract_echo_and_adapt(
  edit coefficients: [F64],
  settings: Settings,
  window: [i16],
  microphone: [i16],
) -> List<i16> {
  require coefficients.size == settings.filter_length, 1 <= microphone.size <= block_size
  require window.size == coefficients.size - 1 + microphone.size
  spec pass = Pass { settings, initial: old coefficients, initial_hangover: 0, window, microphone }
  proved require not pass.is_double_talk(0)
  claim result.size == microphone.size
  claim pass.has_residual(result)
  claim identical(coefficients, pass.coefficients(microphone.size))

  length = coefficients.size
  inputs = window.map(sample => F64(sample))

  // This keeps the step small when the far end is quiet. It's the energy of a signal of ±R.
  regularization = length * settings.regularization * settings.regularization

  var energy = window[..length - 1].sum(sample => Int(sample) * Int(sample)), residual = List<i16>()
  for at, heard in microphone {
    invariant energy == energy_of(window[at..at + length - 1]) and residual.size == at
    invariant identical(coefficients, pass.coefficients(at))

    recent = inputs[at..at + length]
    energy += Int(window[at + length - 1]) * Int(window[at + length - 1])
    prove identical(recent, window[at..at + length].map(sample => F64(sample)))
    error = F64(heard) - estimate_echo(coefficients, recent)
    prove identical(error, pass.error(at))
    gain = settings.step_size * error / F64(energy + regularization)
    if settings.leakage > 0.0 { fade(edit coefficients, settings.leakage) }
    if gain.abs() >= least_gain { add_scaled(edit coefficients, recent, gain) }
    prove identical(
      coefficients,
      adapted(heard, pass.coefficients(at), window[at..at + length], settings),
    )
    energy -= Int(window[at]) * Int(window[at])
    residual.push(to_sample(error))
  }

  residual
}

// `math.dot` is inline, so a proof needs this claim to tell that it's the equations' w·x.
fn estimate_echo(coefficients: [F64], recent: [F64]) -> F64 {
  require recent.size == coefficients.size
  claim identical(result, math.dot(coefficients, recent))

  math.dot(coefficients, recent)
}

// A coefficient that fades to this is taken as 0, or a long silence would make it subnormal too.
const negligible_weight = 1e-100

simd fn fade(edit weights: [F64], leakage: Leakage) {
  claim every i, weight in weights { identical(weight, faded((old weights)[i], leakage)) }

  // Whatever the leakage is, it leaves no coefficient that's slow to use.
  claim every weight in weights { not (0.0 < weight.abs() < F64.smallest_normal()) }

  for i in 0..weights.size {
    kept = (1.0 - leakage) * weights[i]
    weights[i] = if kept.abs() <= negligible_weight { 0.0 } else { kept }
  }
}

simd fn add_scaled(edit sums: [F64], values: [F64], scale: F64) {
  require values.size == sums.size
  claim every i, sum in sums { identical(sum, (old sums)[i] + scale * values[i]) }

  for i in 0..sums.size { sums[i] += scale * values[i] }
}

// Halves round away from zero.
fn to_sample(value: F64) -> i16 {
  claim is_rounded_and_clamped(result, value)

  i16(value.round().to_int_clamped(-32_768, 32_767))
}
