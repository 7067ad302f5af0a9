// How well the echo was cancelled, as echo return loss enhancement (ERLE).
import bytes { Bytes }
import csv
import json { Json }
import ./equations { energy_of }
import ./pcm { Header }

// A Decimal has no infinity and no NaN.
pub type Decibels = Decimal(2)

// A sum of squared samples.
pub type Energy = Size

pub data Block {
  microphone_energy: Energy,
  residual_energy: Energy,
  is_double_talk: Bool,
  // Whether it's double-talk only because a talker was detected shortly before it.
  is_held: Bool = false,
}

// What a run's report file holds.
pub data Report { block_size: Size, blocks: List<Block> }
pub Report is Bytes { is_saved = true }

pub fn Block.measure(
  microphone: [i16],
  residual: [i16],
  is_double_talk: Bool,
  is_held: Bool,
) -> Block {
  claim result.is_double_talk == is_double_talk and result.is_held == is_held
  claim result.microphone_energy == energy_of(microphone)
  claim result.residual_energy == energy_of(residual)

  Block {
    microphone_energy: energy(microphone),
    residual_energy: energy(residual),
    is_double_talk,
    is_held,
  }
}

fn energy(samples: [i16]) -> Energy {
  claim result == energy_of(samples)

  var total = 0
  for sample in samples { total += Int(sample) * Int(sample) }
  total
}

pub fn Block.erle(self) -> Decibels? { erle(@microphone_energy, @residual_energy) }

// Returns none if the microphone is silent. A silent residual counts as the least energy that any
// sound has, so that a perfect cancellation gets a high figure and not an infinite one.
fn erle(microphone: Energy, residual: Energy) -> Decibels? {
  claim (result is none) == (microphone == 0)

  if microphone == 0 { return none }
  ratio = F64(microphone) / F64(max(residual, 1))
  some(
    Decibels.from_float(10.0 * ratio.log10(), :half_even)
      else panic("the ratio is finite and above 0")
  )
}

pub data Summary {
  blocks: Size,
  double_talk_blocks: Size,
  erle_db: Decibels?,
  strongest_lag: Int? = none,
}

pub Summary is Json { writes_null = true }

// The ERLE leaves out double-talk, where the residual is meant to keep the talker's voice.
pub fn summarize(blocks: [Block], strongest_lag: Int?) -> Summary {
  claim result.blocks == blocks.size and result.strongest_lag == strongest_lag
  claim result.double_talk_blocks == blocks.count(block => block.is_double_talk)
  claim (result.erle_db is none)
    == blocks.all(block => block.is_double_talk or block.microphone_energy == 0)

  echo_only = blocks.filter(block => not block.is_double_talk)
  Summary {
    blocks: blocks.size,
    double_talk_blocks: blocks.size - echo_only.size,
    erle_db: erle(
      echo_only.sum(block => block.microphone_energy),
      echo_only.sum(block => block.residual_energy),
    ),
    strongest_lag,
  }
}

const columns: List<Text> = [
  "block",
  "first_sample",
  "sample_count",
  "start_seconds",
  "microphone_energy",
  "residual_energy",
  "erle_db",
  "double_talk",
  "held",
]

// Whether these cells show the block's number, its energies and its flags, and whether it has an
// ERLE.
spec fn is_row_of(cells: [Text], index: Int, block: Block) -> Bool {
  cells.size == 9
    and cells[0] == signed_decimal(index)
    and cells[4] == signed_decimal(block.microphone_energy)
    and cells[5] == signed_decimal(block.residual_energy)
    and (cells[6] == "undefined") == (block.microphone_energy == 0)
    and cells[7] == if block.is_double_talk { "true" } else { "false" }
    and cells[8] == if block.is_held { "true" } else { "false" }
}

// `header` is the microphone recording's.
pub fn Report.to_sheet(self, header: Header) -> csv.Writer {
  // After the columns' names, there's one row for each block, in order.
  claim csv.Writer.write_row.calls.size == 1 + @blocks.size
  claim before csv.Writer.write_row(_, cells) {
    index = csv.Writer.write_row.calls.size - 1
    index < 0 or (index < @blocks.size and is_row_of(cells, index, @blocks[index]))
  }

  var sheet = csv.Writer.for_programs(',')
  sheet.write_row(columns)
  for index, block in @blocks {
    first_sample = index * @block_size
    sheet.write_row([
      "{index}",
      "{first_sample}",
      "{min(@block_size, header.sample_count - first_sample)}",
      (F64(first_sample) / F64(header.sample_rate)).to_fixed(6),
      "{block.microphone_energy}",
      "{block.residual_energy}",
      if block.erle() is some(decibels) { decibels.text() } else { "undefined" },
      "{block.is_double_talk}",
      "{block.is_held}",
    ])
  }

  sheet
}
