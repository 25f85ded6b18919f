import ./capture { Nanoseconds }
import ./examples { capture_of }
import ./reading { all_between, between }

fn draw_whole(samples: List<i16>) -> Text {
  unwound = capture_of([samples])
  draw(unwound, window.whole(unwound), [0]).into_text()
}

expect outline([5, 5, 5, 5], 1000) == [0, 1, 2, 3]
expect outline([1, 2, 9, 3, -9, 2, 1], 1) == [0, 2, 4, 6]

type Columns = Int where 1 <= it <= 4

test "an outline goes from end to end in order, and keeps the extremes" (
  samples: List<i16>,
  columns: Columns,
) {
  if samples.is_empty() { return }
  positions = outline(samples, columns)
  drawn = positions.map(at => samples[at])
  expect positions.is_sorted() and positions.size <= 4 * columns
  expect positions.first() == 0 and positions.last() == samples.size - 1
  expect drawn.min() == samples.min() and drawn.max() == samples.max()
}

test "a spike of one sample is drawn, however long the capture" {
  var samples = List.filled(capture.max_samples, i16(0))
  at = each(1, 100_003, capture.max_samples - 2)
  samples[at] = each(-1, 1)
  expect outline(samples, plot_width).has(at)
}

test "a thinned sketch has a spike that isn't the peak, at its place" {
  var samples = List.filled(20_001, i16(0))
  samples[5_000] = 200
  samples[15_020] = -100
  points = between(draw_whole(samples), `points="`, `"`).words().list()
  expect points.size <= 4 * plot_width
  expect points.filter(point => not point.ends_with(",116.0")) == ["256.0,26.0", "757.0,161.0"]
}

test "positive is up, the trigger is inside the plot, and the peak is marked" {
  svg = draw_whole([0, 8_192, -16_384])
  expect svg.contains(`points="6.0,116.0 506.0,71.0 1006.0,206.0"`)
  expect svg.contains(`x1="506.0" x2="506.0"`) and svg.contains(`cx="1006.0" cy="206.0"`)
  for label in [">25 A<", ">-25 A<", ">-0.0625 ms<", ">0.0625 ms<"] { expect svg.contains(label) }
}

test "a capture of zeros is a flat line" {
  expect draw_whole([0, 0, 0]).contains("6.0,116.0 506.0,116.0 1006.0,116.0")
}

test "a window's axes span its own samples and peak, and leave out a trigger that's outside" {
  unwound = capture_of([[-32_768, 0, 4_096, -2_048, 0, 32_767], [0, 0, 0, 0, 8_192, 0]])
  svg = draw(unwound, Window { first: 2, last: 4 }, [0]).into_text()
  expect svg.contains(`points="6.0,71.0 506.0,138.5 1006.0,116.0"`)
  expect svg.contains(`cx="6.0" cy="71.0"`) and not svg.contains("dasharray")
  for label in [">12.5 A<", ">-12.5 A<", ">0.0625 ms<", ">0.1875 ms<"] {
    expect svg.contains(label)
  }
}

test "a lone sample is a dot in the middle" {
  svg = draw(capture_of([[9, -5, 9]]), Window { first: 1, last: 1 }, [0]).into_text()
  expect svg.contains(`cx="506.0" cy="206.0"`) and svg.contains(`x1="506.0" x2="506.0"`)
}

test "a window of 1,000 samples is drawn in full, however long the capture" {
  unwound = capture_of([List.filled_by(20_000, at => i16(at))])
  svg = draw(unwound, Window { first: 7_001, last: 8_000 }, [0]).into_text()
  expect between(svg, `points="`, `"`).words().count() == 1_000
}

// Each character is taken to be 0.65 of the font's size wide, which is more than DejaVu's digits.
fn check_labels_fit(first: Int, last: Int) {
  view_box = between(draw_whole([0, 0, 0]), `viewBox="`, `"`).words().filter_map(n => n.to_float())
  var taken = view_box[0]
  for label in all_between(time_axis(first, last).text(), "<text ", "</text>") {
    x = between(label, `x="`, `"`).to_float() else panic("it's a number")
    half_width = F64(between(label, ">", "<").size) * 0.65 * 13.0 / 2.0
    expect x - half_width > taken
    taken = x + half_width
  }

  expect taken < view_box[0] + view_box[2]
}

// How many samples from the trigger one can be.
type Distance = Int where -262_142 <= it <= 262_142

test "no tick's label overlaps another or is clipped" (
  start: Distance,
  width: u8,
  period_ns: Nanoseconds,
) {
  check_labels_fit(start * period_ns, min(start + width, 262_142) * period_ns)
}

test "the longest labels fit, which are those of a few samples far before the trigger" {
  for power in 0..=9 {
    for percent in [100, 99, 54, 21] {
      period_ns = (10.pow(power) * percent).ceil_div(100)
      for width in 0..12 {
        check_labels_fit(-262_142 * period_ns, (width - 262_142) * period_ns)
      }
    }
  }
}
