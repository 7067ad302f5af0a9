fn shown(weight: F64) -> Text { to_coefficient(weight).text() }

test shown {
  0.7                 => "0.700000"
  -0.299_999_4        => "-0.299999"
  0.999_999_6         => "1.000000"
  0.007_812_5         => "0.007813"
  -0.007_812_5        => "-0.007813"
  -0.000_000_6        => "-0.000001"
  2_199_023_255_552.0 => "2199023255552.000000"
}

test "a weight that rounds to 0 has no sign" {
  expect shown(each(0.0, -0.0, -0.000_000_4, -1e-20, -1e-100, -5e-324)) == "0.000000"
}

test "a weight that can't be shown is from a filter that diverged" {
  expect shown(-9.2e12) == "-9200000000000.000000"
  expect EchoPath.of([0.5, each(9.3e12, -9.3e12, 1e200)], 0) fails Diverged {}
}

type Weight = F64 where -2_199_023_255_552.0 <= it <= 2_199_023_255_552.0

test "any weight that a run can reach is shown to within half a millionth" (weight: Weight) {
  text = shown(weight)
  expect text != "-0.000000" and text.cut('.').1?.size == 6
  read_back = text.to_float() else panic("that's a number")
  expect (read_back - weight).abs() <= 0.000_000_5 + weight.abs() * F64.epsilon()
}

test "the sheet has a row for each tap, from the newest sample's" {
  var sheet = EchoPath.of([-0.25, 0.0, 1.5], -1).to_sheet()
  expect sheet.take_text().lines()
    == ["tap,lag,coefficient", "0,-1,1.500000", "1,0,0.000000", "2,1,-0.250000"]
}

fn strongest_of(by_tap: [F64]) -> Int? { EchoPath.of(by_tap.reversed(), 100).strongest_lag() }

test strongest_of {
  [0.1, -0.3, 0.2]            => 101
  [0.0, 0.3, -0.3, 0.3]       => 101
  [0.299_999_6, 0.300_000_4]  => 100  // They're shown alike.
  [0.0, -0.000_000_6]         => 101
  [0.000_000_4, -0.000_000_4] => none
}
