import ./capture

test quotient {
  0, 4       => "0"
  -5, 4      => "-1.25"
  -1, 1000   => "-0.001"
  700, 10    => "70"
  1, 1 << 24 => "0.000000059604644775390625"
}

test "a time matches a Decimal's own text" (nanoseconds: i32, more: u16) {
  units = Int(nanoseconds) * more
  expect quotient(units, 1_000_000)
    == capture.Milliseconds.units(units).text().without_trailing_zeros()
}
