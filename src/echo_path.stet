// The filter that a run ended with, which is its estimate of the room's echo.
import bytes { Bytes }
import csv
import ./canceller { Diverged }
import ./run_settings { Delay }

// A Decimal has no −0.
pub type Coefficient = Decimal(6)

// What a run's echo path file holds. Tap 0 comes first, and weighs the newest far-end sample.
pub data EchoPath { delay: Delay, coefficients: List<Coefficient> }
pub EchoPath is Bytes { is_saved = true }

// Whether this shows those weights, which are in the canceller's order, with tap 0 last.
pub spec fn EchoPath.shows(self, weights: [F64]) -> Bool {
  @coefficients.size == weights.size and every tap, shown in @coefficients {
    Coefficient.from_float(weights[weights.size - 1 - tap], :half_up) == shown
  }
}

pub fn EchoPath.of(weights: [F64], delay: Delay) -> EchoPath {
  claim if succeeds { result.shows(weights) and result.delay == delay }
  claim fails == weights.any(weight => Coefficient.from_float(weight, :half_up) is none)

  EchoPath { delay, coefficients: weights.reversed().map(to_coefficient) }
}

// If μ + λ is at most 2, a sample can lengthen the filter by at most 2^15. A run has at most 2^26
// samples, so a weight is then within a quarter of a Coefficient's range.
fn to_coefficient(weight: F64) -> Coefficient {
  Coefficient.from_float(weight, :half_up) else fail Diverged {}
}

// Whether no coefficient is further from 0 than this tap's, and no earlier one is as far.
spec fn EchoPath.is_strongest(self, tap: Int) -> Bool {
  0 <= tap < @coefficients.size and every other, coefficient in @coefficients {
    (size, strongest) = (coefficient.units.abs(), @coefficients[tap].units.abs())
    if other < tap { size < strongest } else { size <= strongest }
  }
}

// Returns none if every coefficient is 0.
pub fn EchoPath.strongest_lag(self) -> Int? {
  claim (result is none) == @coefficients.all(coefficient => coefficient == 0)
  claim if result is some(lag) { @is_strongest(lag - @delay) }

  tap = try @coefficients.find_max_by(coefficient => coefficient.abs())
  if @coefficients[tap] == 0 { return none }
  tap + @delay
}

// Whether these cells show the tap, its lag and its coefficient.
spec fn EchoPath.has_row(self, tap: Int, cells: [Text]) -> Bool {
  0 <= tap < @coefficients.size
    and cells.size == 3
    and cells[0] == signed_decimal(tap)
    and cells[1] == signed_decimal(tap + @delay)
    and cells[2] == @coefficients[tap].text()
}

pub fn EchoPath.to_sheet(self) -> csv.Writer {
  // After the columns' names, there's one row for each tap, in order.
  claim csv.Writer.write_row.calls.size == 1 + @coefficients.size
  claim before csv.Writer.write_row(_, cells) {
    tap = csv.Writer.write_row.calls.size - 1
    tap < 0 or @has_row(tap, cells)
  }

  var sheet = csv.Writer.for_programs(',')
  sheet.write_row(["tap", "lag", "coefficient"])
  for tap, coefficient in @coefficients {
    sheet.write_row(["{tap}", "{tap + @delay}", coefficient.text()])
  }

  sheet
}
