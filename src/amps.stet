// Prints Q15 samples as exact amps.

// The current that a sample of 32768 would stand for. Its limits keep the product with any sample
// inside an Int.
pub type FullScale = Amps where 0 < it <= 100_000
pub type Amps = Decimal(9)

// A sample, or the absolute value of one, which can be 32768.
pub type Level = Int where -32_768 <= it <= 32_768

// 32768, times the number of a FullScale's units in an amp.
const divisor = 32_768_000_000_000

// Returns level × full_scale ÷ 32768 with all of its digits, and no trailing zeros. That can take
// 24 decimal places, which is more than a Decimal has, so this does the long division itself.
pub fn text(level: Level, full_scale: FullScale) -> Text {
  // Without its sign, the printed number is digits(result) ÷ denominator(result).
  claim digits(result) * 32_768 * 1_000_000_000
    == level.abs() * full_scale.units * denominator(result)
  claim is_decimal(result) and (result[0] == '-') == (level < 0)

  dividend = level.abs() * full_scale.units
  whole = dividend / divisor
  var printed: Text = if level < 0 { "-" } else { "" }
  proof reads_as_whole_number(printed, decimal(whole))
  printed.add_int(whole)

  var remainder = dividend % divisor
  if remainder == 0 { return printed }

  printed.push('.')
  while remainder > 0 {
    invariant 0 <= remainder < divisor and printed.bytes.has('.')
    invariant digits(printed) * divisor + remainder == dividend * denominator(printed)

    printed.push(u8('0' + remainder * 10 / divisor))
    remainder = remainder * 10 % divisor
  }

  printed
}

// Whether a text has only digits, apart from one point and a minus sign at its start.
spec fn is_decimal(printed: [u8]) -> Bool {
  printed.size > 0 and printed.count(c => c == '.') <= 1 and every at, c in printed {
    '0' <= c <= '9' or c == if at == 0 { '-' } else { '.' }
  }
}

// All of a text's digits, read as one whole number. It's 125 for "-1.25".
spec fn digits(printed: [u8]) -> Int {
  last = printed.last() else return 0
  before = digits(printed[..printed.size - 1])
  if '0' <= last <= '9' { before * 10 + (last - '0') } else { before }
}

// Ten to the power of the number of places after a text's point. It's 100 for "-1.25".
spec fn denominator(printed: [u8]) -> Int {
  if printed.size == 0 { return 1 }
  before = printed[..printed.size - 1]
  if before.has('.') { denominator(before) * 10 } else { 1 }
}

proof fn reads_as_whole_number(sign: [u8], number: [u8]) {
  require sign == "" or sign == "-", every c in number { '0' <= c <= '9' }
  claim digits(sign + number) == value_of_digits(number, 10)

  if number.size > 0 { reads_as_whole_number(sign, number[..number.size - 1]) }
}
