import ./examples { by_multiplying }

expect text(0, 50) == "0"
expect text(16_384, 50) == "25"
expect text(-8_192, 50) == "-12.5"
expect text(1, 1) == "0.000030517578125"
expect text(-1, 1) == "-0.000030517578125"
expect text(32_767, 100_000) == "99996.9482421875"
expect text(1, 0.000000001) == "0.000000000000030517578125"
expect text(32_767, 99_999.999999999) == "99996.948242186500030517578125"

test "the ends of the range print as exactly the full scale" (full_scale: FullScale) {
  plain = full_scale.text().without_trailing_zeros()
  expect text(-32_768, full_scale) == "-{plain}"
  expect text(32_768, full_scale) == plain and full_scale_text(full_scale) == plain
}

test "any value matches a plain version" (level: Level, full_scale: FullScale) {
  expect text(level, full_scale) == by_multiplying(level, full_scale)
}

test "every sample matches a plain version" {
  full_scale: FullScale = each(0.000000001, 47.142857143, 100_000)
  for level in -32_768..=32_768 {
    expect text(level, full_scale) == by_multiplying(level, full_scale)
  }
}
