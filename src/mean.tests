import ./examples { by_multiplying }

fn text_of(samples: [i16], full_scale: FullScale) -> Text {
  of_phase_in_window(samples, Window { first: 0, last: samples.size - 1 }).amps_text(full_scale)
}

expect of_phase_in_window([99, 1, -7, 3, 99], Window { first: 1, last: 3 })
  == Mean { total: -3, count: 3 }

expect of_phase_in_window([99, 1, -7, 3, 99], Window { first: 2, last: 2 })
  == Mean { total: -7, count: 1 }

test "a mean is a decimal if its digits end" {
  expect text_of([8192, -8192], 50) == "0"
  expect text_of([-1, 0, 1], 50) == "0"
  expect text_of([-1, 0], 1) == "-0.0000152587890625"

  // The count's 3 is canceled by the total, and then by the full scale.
  expect text_of([8192, 0, 16_384], 50) == "12.5"
  expect text_of([8192, 0, 0], 30) == "2.5"
}

test "a mean whose digits never end is an exact fraction" {
  expect text_of([0, 8192, 0], 50) == "12.5 / 3"
  expect text_of([0, -8192, 0, 0, 0, 0], 50) == "-12.5 / 6"
  expect text_of([-1, 0, 0], 0.000000001) == "-0.000000000000030517578125 / 3"
}

test "the longest means keep all of their digits" {
  expect Mean { total: -1, count: 262_144 }.amps_text(0.000000001)
    == "-0.000000000000000000116415321826934814453125"
  expect Mean { total: 1, count: 78_125 }.amps_text(0.000000001) == "0.000000000000000000390625"
  expect Mean { total: 1 - 32_768 * 262_144, count: 262_144 }.amps_text(100_000)
    == "-99999.9999883584678173065185546875"
  expect Mean { total: 32_768 - 32_768 * 262_143, count: 262_143 }.amps_text(100_000)
    == "-26214200000 / 262143"
}

type Count = Size where 1 <= it <= max_samples

test "the mean of equal samples is their own current" (
  sample: i16,
  count: Count,
  full_scale: FullScale,
) {
  expect Mean { total: Int(sample) * count, count }.amps_text(full_scale)
    == by_multiplying(sample, full_scale)
}
