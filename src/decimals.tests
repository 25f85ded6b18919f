import ./capture

test quotient {
  0, 4       => "0"
  -5, 4      => "-1.25"
  -1, 1000   => "-0.001"
  700, 10    => "70"
  1, 1 << 24 => "0.000000059604644775390625"
}

// The divisor needn't be a product of twos and fives, so long as the digits end.
expect quotient(-21, 12) == "-1.75"

test "the dividend, and ten times a remainder, can be too large for an Int" {
  divisor = 8_589_934_592_000_000_000
  expect quotient(1, divisor) == "0.000000000000000000116415321826934814453125"
  expect quotient(1 - i128(divisor) * 100_000, divisor)
    == "-99999.999999999999999999883584678173065185546875"
}

test "a time matches a Decimal's own text" (nanoseconds: i32, more: u16) {
  units = Int(nanoseconds) * more
  expect quotient(units, 1_000_000)
    == capture.Milliseconds.units(units).text().without_trailing_zeros()
}
