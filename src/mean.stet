// Finds a phase's mean current over a window, and prints it without rounding.
import ./amps { FullScale }
import ./capture { max_samples }
import ./decimals
import ./window { Window }

// A count is at most 2^18, so multiplying by this cancels all of its twos and fives. A mean's
// decimal ends just if the rest of the count cancels too.
const enough_tens = 1_000_000_000_000_000_000

// The mean of `count` samples that add up to `total`.
pub data Mean { total: Int, count: Size }
  where 1 <= count <= max_samples and -32_768 * count <= total <= 32_767 * count

pub fn of_phase_in_window(samples: [i16], shown: Window) -> Mean {
  require shown.last < samples.size
  claim result.total == samples[shown.first..shown.last + 1].sum()
  claim result.count == shown.last - shown.first + 1

  // It's never below the window's lowest sample, or above its highest.
  claim shown.part_of(samples).min() is some(lowest) and lowest * result.count <= result.total
  claim shown.part_of(samples).max() is some(highest) and result.total <= highest * result.count

  Mean { total: shown.part_of(samples).sum(), count: shown.size() }
}

// Returns the mean in amps, as a decimal with all of its digits. If those would never end, it's the
// sum of the currents over their number, as in "12.5 / 3".
pub fn Mean.amps_text(self, full_scale: FullScale) -> Text {
  spec sum = @total * full_scale.units
  spec per_amp = 32_768 * 1_000_000_000
  claim if sum * pow10(18) % @count == 0 {
    decimals.spells(result, sum, per_amp * @count)
  } else {
    spells_over(result, sum, per_amp, @count)
  }

  claim terminates
  claim never panics

  dividend = i128(@total) * full_scale.units
  if dividend % @count * enough_tens % @count == 0 {
    decimals.quotient(dividend, amps.divisor * @count)
  } else {
    "{decimals.quotient(dividend, amps.divisor)} / {@count}"
  }
}

// Whether a text is exactly dividend ÷ divisor, then " / ", and then the count.
spec fn spells_over(printed: [u8], dividend: Int, divisor: Int, count: Int) -> Bool {
  ending = " / " + decimal(count)
  cut = printed.size - ending.size
  cut >= 0 and printed[cut..] == ending and decimals.spells(printed[..cut], dividend, divisor)
}
