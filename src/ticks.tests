test between {
  -187_500, -62_500  => [-180_000, -160_000, -140_000, -120_000, -100_000, -80_000]
  -250_000, 312_500  => [-200_000, -100_000, 0, 100_000, 200_000, 300_000]
  -125_000, -125_000 => [-125_000]
  0, 9               => [0, 1, 2, 3, 4, 5, 6, 7, 8, 9]
  0, 10              => [0, 2, 4, 6, 8, 10]
  1, 21              => [2, 4, 6, 8, 10, 12, 14, 16, 18, 20]
  0, 20              => [0, 5, 10, 15, 20]
}

// The longest capture has samples a second apart.
expect between(-1_000_000_000, 262_142_000_000_000)
  == List.filled_by(6, at => at * 50_000_000_000_000)

test "the ticks are those that trying every time would find" (first: i32, span: u16) {
  times = List.filled_by(Int(span) + 1, at => first + at)
  for step in [1, 2, 5, 10, 20, 50, 100, 200, 500, 1_000, 2_000, 5_000, 10_000] {
    multiples = times.filter(time => time % step == 0)
    if multiples.size <= 10 {
      expect between(first, Int(first) + span) == multiples
      return
    }
  }

  expect false
}
