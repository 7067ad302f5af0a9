// What an engineer chooses for a run. The canceller and the equations that check it both use these.

// The longest filter covers an echo of 680 ms at 48 kHz.
pub type FilterLength = Int where 1 <= it <= 32_768

// Outside this range, normalized LMS doesn't converge.
pub type StepSize = F64 where 0.0 < it < 2.0, "must be above 0 and below 2"

// The loudest that an echo can be, as a multiple of the far end's peak.
pub type Threshold = F64 where 0.0 < it <= F64.max_value(), "must be above 0"

// A far end that's much quieter than this hardly moves the filter.
pub type Regularization = Int where 1 <= it <= 32_767

// A microphone whose peak is no higher than this has no talker.
pub type NoiseFloor = Int where 0 <= it <= 32_767

// How many blocks stay frozen after one in which a talker is detected.
pub type Hangover = Int where 0 <= it <= 10_000

// How many samples late the far end is played. The canceller is given it already delayed.
pub type Delay = Int where -1_000_000 <= it <= 1_000_000

// The share of each coefficient that fades away after a sample, unless the filter is frozen.
pub type Leakage = F64 where 0.0 <= it < 1.0, "must be at least 0 and below 1"

// A default is for a request that leaves the setting out, and for a run that was stored before the
// setting was added.
pub data Settings {
  filter_length: FilterLength,
  step_size: StepSize,
  double_talk_threshold: Threshold,
  regularization: Regularization = 1,
  noise_floor: NoiseFloor = 0,
  hangover_blocks: Hangover = 0,
  delay: Delay = 0,
  leakage: Leakage = 0.0,
}
