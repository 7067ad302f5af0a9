// The echo canceller: a normalized least-mean-squares filter that works a block at a time.
import math
import ./report { Block }

pub const block_size = 256

// The longest filter covers an echo of 680 ms at 48 kHz.
pub type FilterLength = Int where 1 <= it <= 32_768

// Outside this range, normalized LMS doesn't converge.
pub type StepSize = F64 where 0.0 < it < 2.0, "must be above 0 and below 2"

// The loudest that an echo can be, as a multiple of the far end's peak.
pub type Threshold = F64 where 0.0 < it <= F64.max_value(), "must be above 0"

pub data Settings {
  filter_length: FilterLength,
  step_size: StepSize,
  double_talk_threshold: Threshold,
}

// Both lists go from the oldest far-end sample to the newest, so the last coefficient is the one
// for an echo with no delay.
pub type Canceller { settings: Settings, pub readonly coefficients: List<F64>, history: List<i16> }
  claim @coefficients.size == @settings.filter_length
  claim @history.size == @settings.filter_length - 1

pub fn Canceller.new(settings: Settings) -> Canceller {
  Canceller {
    settings,
    coefficients: List.filled(settings.filter_length, 0.0),
    history: List.filled(settings.filter_length - 1, i16(0)),
  }
}

pub data Output { residual: List<i16> = [], blocks: List<Block> = [] }

// Processes the recordings' next stretch. Each but the last should be a whole number of blocks.
pub fn Canceller.process(edit self, far_end: [i16], microphone: [i16]) -> Output {
  require far_end.size == microphone.size
  claim result.residual.size == microphone.size
  claim result.blocks.size == microphone.size.ceil_div(256)
  claim if result.blocks.all(block => block.is_double_talk) {
    identical(@coefficients, old @coefficients)
  }

  var output = Output {}
  for index in 0..microphone.size.ceil_div(block_size) {
    from = index * block_size
    upto = min(from + block_size, microphone.size)
    Processed { residual, is_double_talk } =
      @process_block(far_end[from..upto], microphone[from..upto])
    output.blocks.push(Block.measure(microphone[from..upto], residual, is_double_talk))
    output.residual.extend(residual)
  }

  output
}

data Processed { residual: List<i16>, is_double_talk: Bool }

// The detector sees all of a block before the filter does, so a talker who begins in the middle of
// one freezes the whole of it.
fn Canceller.process_block(edit self, far_end: [i16], microphone: [i16]) -> Processed {
  require far_end.size == microphone.size, microphone.size <= block_size
  claim result.residual.size == microphone.size
  claim if result.is_double_talk { identical(@coefficients, old @coefficients) }

  // Every far-end sample whose echo the filter can find in this block.
  window = @history + far_end
  is_double_talk = has_near_end_talker(window, microphone, @settings.double_talk_threshold)
  inputs = window.map(sample => F64(sample))
  residual = if is_double_talk {
    subtract_echo(@coefficients, inputs, microphone)
  } else {
    subtract_echo_and_adapt(edit @coefficients, @settings.step_size, inputs, microphone)
  }

  @history = copy window[far_end.size..]
  Processed { residual, is_double_talk }
}

// Geigel's detector: someone is talking if the microphone is louder than an echo could be.
fn has_near_end_talker(window: [i16], microphone: [i16], threshold: Threshold) -> Bool {
  F64(peak(microphone)) > threshold * F64(peak(window))
}

fn peak(samples: [i16]) -> Int {
  claim every sample in samples { Int(sample).abs() <= result }
  claim result == 0 or any sample in samples { Int(sample).abs() == result }

  var loudest = 0
  for sample in samples { loudest = max(loudest, Int(sample).abs()) }
  loudest
}

fn subtract_echo(coefficients: [F64], window: [F64], microphone: [i16]) -> List<i16> {
  require window.size == coefficients.size - 1 + microphone.size
  claim result.size == microphone.size

  List.filled_by(microphone.size, at => {
    to_sample(F64(microphone[at]) - math.dot(coefficients, window[at..at + coefficients.size]))
  })
}

// Updates the coefficients after each sample.
fn subtract_echo_and_adapt(
  edit coefficients: [F64],
  step_size: F64,
  window: [F64],
  microphone: [i16],
) -> List<i16> {
  require coefficients.size >= 1, window.size == coefficients.size - 1 + microphone.size
  claim result.size == microphone.size

  length = coefficients.size

  // This keeps the step finite when the far end is silent. It's the energy of a signal of ±1.
  regularization = F64(length)

  // The running energy never drifts, since it's a sum of whole numbers that's below 2^53.
  var energy = math.dot(window[..length - 1], window[..length - 1]), residual = List<i16>()
  for at, heard in microphone {
    recent = window[at..at + length]
    energy += recent[length - 1] * recent[length - 1]
    error = F64(heard) - math.dot(coefficients, recent)
    add_scaled(edit coefficients, recent, step_size * error / (energy + regularization))
    energy -= recent[0] * recent[0]
    residual.push(to_sample(error))
  }

  residual
}

simd fn add_scaled(edit sums: [F64], values: [F64], scale: F64) {
  require values.size == sums.size

  for i in 0..sums.size { sums[i] += scale * values[i] }
}

// Halves round away from zero.
fn to_sample(value: F64) -> i16 {
  claim if value >= 32_767.0 { result == 32_767 }
  claim if value <= -32_768.0 { result == -32_768 }
  claim if -32_768.0 <= value <= 32_767.0 { F64(result) == value.round() }

  i16(value.round().to_int_clamped(-32_768, 32_767))
}
