import ./examples { capture_of }
import ./scenes { between }

expect outline([5, 5, 5, 5], 1000) == [0, 1, 2, 3]
expect outline([1, 2, 9, 3, -9, 2, 1], 1) == [0, 2, 4, 6]

type Columns = Int where 1 <= it <= 4

test "an outline goes from end to end in order, and keeps the extremes" (
  samples: List<i16>,
  columns: Columns,
) {
  if samples.is_empty() { return }
  positions = outline(samples, columns)
  drawn = positions.map(at => samples[at])
  expect positions.is_sorted() and positions.size <= 4 * columns
  expect positions.first() == 0 and positions.last() == samples.size - 1
  expect drawn.min() == samples.min() and drawn.max() == samples.max()
}

test "a spike of one sample is drawn, however long the capture" {
  var samples = List.filled(capture.max_samples, i16(0))
  at = each(1, 100_003, capture.max_samples - 2)
  samples[at] = each(-1, 1)
  expect outline(samples, plot_width).has(at)
}

test "a thinned sketch has a spike that isn't the peak, at its place" {
  var samples = List.filled(20_001, i16(0))
  samples[5_000] = 200
  samples[15_020] = -100
  points = between(draw(capture_of([samples]), [0]).text(), `points="`, `"`).words().list()
  expect points.size <= 4 * plot_width
  expect points.filter(point => not point.ends_with(",116.0")) == ["256.0,26.0", "757.0,161.0"]
}

test "positive is up, the trigger is inside the plot, and the peak is marked" {
  svg = draw(capture_of([[0, 8_192, -16_384]]), [0]).into_text()
  expect svg.contains(`points="6.0,116.0 506.0,71.0 1006.0,206.0"`)
  expect svg.contains(`x1="506.0" x2="506.0"`) and svg.contains(`cx="1006.0" cy="206.0"`)
  for label in [">25 A<", ">-25 A<", ">-0.0625 ms<", ">0.0625 ms<"] { expect svg.contains(label) }
}

test "a capture of zeros is a flat line" {
  expect draw(capture_of([[0, 0, 0]]), [0]).text().contains("6.0,116.0 506.0,116.0 1006.0,116.0")
}
