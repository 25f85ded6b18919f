// Prints a fraction as an exact decimal.

// Enough for a mean's amps: 15 to divide by 32768, the full scale's own 9, and 18 to divide by as
// many as 2^18 samples.
const max_places = 42

// Returns dividend ÷ divisor with all of its digits. That can take more places than a Decimal has,
// so this does the long division itself. It's inline so that it divides by a constant.
pub inline fn quotient(dividend: i128, divisor: Int) -> Text {
  proved require divisor > 0 and dividend.abs() / divisor <= Int.max_value()
  proved require dividend * pow10(max_places) % divisor == 0
  claim spells(result, dividend, divisor)
  claim terminates
  claim never panics

  whole = Int(dividend.abs() / divisor)
  var printed: Text = if dividend < 0 { "-" } else { "" }
  proof reads_as_whole_number(printed, decimal(whole))
  printed.add_int(whole)

  var remainder = Int(dividend.abs() % divisor)
  prove digits(printed) * divisor + remainder == dividend.abs() and denominator(printed) == 1
  spec start = if dividend < 0 { 1 } else { 0 }
  prove is_plain(printed, start)
  if remainder == 0 { return printed }

  // The digits that are still to come, padded with zeros to `places_left` and read as one number.
  spec var places_left = max_places
  spec var to_come = remainder * pow10(max_places) / divisor
  printed.push('.')
  while remainder > 0 {
    invariant 0 <= remainder < divisor and printed.bytes.has('.')
    invariant digits(printed) * divisor + remainder == dividend.abs() * denominator(printed)
    invariant places_left >= 0 and remainder * pow10(places_left) == to_come * divisor
    invariant remainder > 0 or '1' <= printed[printed.size - 1] <= '9'
    invariant every at in start..printed.size { '0' <= printed[at] <= '9' or printed[at] == '.' }
    invariant printed.bytes.count(c => c == '.') == 1
    decreases places_left

    // With no places left, the remainder would be a multiple of the divisor, and so 0.
    prove places_left > 0
    (digit, rest) = next_digit(remainder, divisor)
    printed.push(u8('0' + digit))
    remainder = rest
    spec places_left -= 1
    spec to_come -= digit * pow10(places_left)
  }

  printed
}

// One step of long division, which gives a digit and the next remainder. Only a mean's divisor can
// need the wide arithmetic, which would slow down a table of samples.
inline fn next_digit(remainder: Int, divisor: Int) -> (Int, Int) {
  proved require 0 <= remainder < divisor
  claim 0 <= result.0 <= 9 and 0 <= result.1 < divisor
  claim result.0 * divisor + result.1 == remainder * 10

  if divisor <= Int.max_value() / 10 { return (remainder * 10 / divisor, remainder * 10 % divisor) }
  tenfold = i128(remainder) * 10
  (Int(tenfold / divisor), Int(tenfold % divisor))
}

// Whether a text is exactly dividend ÷ divisor, written in the one plain way.
pub spec fn spells(printed: [u8], dividend: Int, divisor: Int) -> Bool {
  if printed.size == 0 or (printed[0] == '-') != (dividend < 0) { return false }
  is_plain(printed, if dividend < 0 { 1 } else { 0 })
    and digits(printed) * divisor == max(dividend, -dividend) * denominator(printed)
}

// The code and its claims could agree on a wrong `spells`, so these pin down what it means.
pub proof fn spells_only_the_plain_form() {
  claim spells("-1.25", -5, 4) and spells("0.5", 1, 2) and spells("0", 0, 4) and spells("70", 70, 1)
  claim not (spells("1.25", -5, 4) or spells("-1.2", -5, 4) or spells("-12.5", -5, 4))
  claim not (spells("007", 7, 1) or spells("5.", 5, 1) or spells("1.50", 3, 2))
  claim not (spells(".5", 1, 2) or spells("-0", 0, 1) or spells("-", -1, 1) or spells("", 0, 1))
}

// Whether a text, from `start` on, is digits with at most one point among them, and no zero that
// could be left out. That rules out "007", ".5", "5." and "1.50".
spec fn is_plain(printed: [u8], start: Int) -> Bool {
  0 <= start < printed.size
    and (every at in start..printed.size { '0' <= printed[at] <= '9' or printed[at] == '.' })
    and printed.count(c => c == '.') <= 1
    and printed[start] != '.'
    and (printed[start] != '0' or printed.size == start + 1 or printed[start + 1] == '.')
    and (not printed.has('.') or '1' <= printed[printed.size - 1] <= '9')
}

// All of a text's digits, read as one whole number. It's 125 for "-1.25".
spec fn digits(printed: [u8]) -> Int {
  last = printed.last() else return 0
  before = digits(printed[..printed.size - 1])
  if '0' <= last <= '9' { before * 10 + (last - '0') } else { before }
}

// Ten to the power of the number of places after a text's point. It's 100 for "-1.25".
spec fn denominator(printed: [u8]) -> Int {
  if printed.size == 0 { return 1 }
  before = printed[..printed.size - 1]
  if before.has('.') { denominator(before) * 10 } else { 1 }
}

proof fn reads_as_whole_number(sign: [u8], number: [u8]) {
  require sign == "" or sign == "-", every c in number { '0' <= c <= '9' }
  claim digits(sign + number) == value_of_digits(number, 10)

  if number.size > 0 { reads_as_whole_number(sign, number[..number.size - 1]) }
}
