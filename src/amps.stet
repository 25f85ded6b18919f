// Prints Q15 samples as exact amps.
import ./decimals

// The current that a sample of 32768 would stand for. Its limits keep the product with any sample
// inside an Int.
pub type FullScale = Amps where 0 < it <= 100_000
pub type Amps = Decimal(9)

// A sample, or the absolute value of one, which can be 32768.
pub type Level = Int where -32_768 <= it <= 32_768

// 32768, times the number of a FullScale's units in an amp.
pub const divisor = 32_768_000_000_000

// Returns level × full_scale ÷ 32768 with all of its digits, which can take 24 decimal places.
pub fn text(level: Level, full_scale: FullScale) -> Text {
  claim decimals.spells(result, level * full_scale.units, 32_768 * 1_000_000_000)
  claim terminates
  claim never panics

  decimals.quotient(level * full_scale.units, divisor)
}

// The full scale is the current of a level of 32768. Printing it as that gives it the same form as
// every other current, where a Decimal's own text would have nine places.
pub fn full_scale_text(full_scale: FullScale) -> Text { text(32_768, full_scale) }
