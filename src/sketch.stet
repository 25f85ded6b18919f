// Draws a capture's phases as SVG.
import markup
import ./amps
import ./capture { Capture, max_phases }
import ./peak
import ./ticks
import ./window { Window }

// The plot's size and position, in the SVG's units.
const plot_width = 1000
const plot_height = 180
const plot_left = 6
const plot_top = 26

// The time axis is below the label of the lowest current.
const time_axis_y = plot_top + plot_height + 26

// Room on each side for half of a tick's label. Where there are several ticks, a label has at most
// 10 characters, and they're over 90 units apart.
const margin = 44

// These stay distinct for people who are color-blind.
const colors: [Str; max_phases] = ["#0072b2", "#d55e00", "#009e73", "#cc79a7", "#e69f00", "#444444"]

// Draws the phases with these indexes. All sketches of a window have the same axes, which reach
// from its first sample to its last, and to plus and minus its peak.
pub fn draw(unwound: Capture, shown: Window, phase_indexes: [Int]) -> Html {
  require shown.last < unwound.length

  // A window of zeros still needs an axis.
  reach: amps.Level = max(peak.of_capture_in_window(unwound, shown).magnitude, 1)
  axes = Axes { shown, reach }
  traces = phase_indexes.map(at => trace_of(unwound.phases[at].samples, axes, colors[at]))
  names = phase_indexes.map(at => unwound.phases[at].name).join(", ")
  (from, to) = shown.times_text(unwound)
  (right, bottom) = (plot_left + plot_width, plot_top + plot_height)
  """
    <svg viewBox="{-margin} 0 {right + plot_left + 2 * margin} {time_axis_y + 46}" role="img" font-size="13" fill="#566372">
    <title>Current in {names}</title>
    <rect x="{plot_left}" y="{plot_top}" width="{plot_width}" height="{plot_height}" fill="#f4f6f9"/>
    <line x1="{plot_left}" x2="{right}" y1="{axes.y(0)}" y2="{axes.y(0)}" stroke="#c3cbd5"/>
    {traces}
    {trigger_line(axes, unwound.pre_trigger)}
    <text x="{plot_left}" y="{plot_top - 8}">{amps.text(reach, unwound.full_scale)} A</text>
    <text x="{plot_left}" y="{bottom + 18}">{amps.text(-reach, unwound.full_scale)} A</text>
    <text x="{plot_left}" y="{time_axis_y + 40}">{from} ms</text>
    <text x="{right}" y="{time_axis_y + 40}" text-anchor="end">{to} ms</text>
    {time_axis(unwound.offset(shown.first).units, unwound.offset(shown.last).units)}
    </svg>
    """
}

// A square of the color that the phase with this index is drawn in.
pub fn swatch(phase_index: Int) -> Html {
  "<svg width='12' height='12'><rect width='12' height='12' fill='{colors[phase_index]}'/></svg>"
}

data Axes { shown: Window, reach: Int }

// Every caller of these two has to prove that its point is inside the plot.
fn Axes.x(self, position: Int) -> Text {
  proved require @shown.first <= position <= @shown.last

  x_between(@shown.first, @shown.last, position)
}

fn Axes.y(self, sample: Int) -> Text {
  proved require -@reach <= sample <= @reach and @reach > 0

  (F64(plot_top) + F64((@reach - sample) * plot_height) / F64(2 * @reach)).to_fixed(1)
}

// Where a value falls on an axis that runs across the plot. A lone value goes in the middle.
fn x_between(first: Int, last: Int, value: Int) -> Text {
  proved require first <= value <= last

  if first == last { return F64(plot_left + plot_width / 2).to_fixed(1) }
  (F64(plot_left) + F64((value - first) * plot_width) / F64(last - first)).to_fixed(1)
}

// The times are in nanoseconds.
fn time_axis(first: Int, last: Int) -> Html {
  proved require first <= last

  marks = ticks.between(first, last).map(time => tick(x_between(first, last, time), time))
  """
    <g class="ticks" text-anchor="middle">
    <line x1="{plot_left}" x2="{plot_left + plot_width}" y1="{time_axis_y}" y2="{time_axis_y}" stroke="#566372"/>
    {marks}</g>
    """
}

fn tick(x: Str, time: Int) -> Html {
  """
    <line x1="{x}" x2="{x}" y1="{time_axis_y}" y2="{time_axis_y + 5}" stroke="#566372"/>
    <text x="{x}" y="{time_axis_y + 20}">{capture.time_text(time)}</text>
    """
}

fn trigger_line(axes: Axes, trigger: Int) -> Html {
  if not axes.shown.has(trigger) { return "" }
  x = axes.x(trigger)
  """
    <line x1="{x}" x2="{x}" y1="{plot_top}" y2="{plot_top + plot_height}" stroke="#1c2530" stroke-dasharray="5 4"/>
    """
}

fn trace_of(samples: [i16], axes: Axes, color: Str) -> Html {
  proved require axes.shown.last < samples.size and axes.reach > 0
  proved require every at in axes.shown.first..=axes.shown.last {
    -axes.reach <= samples[at] <= axes.reach
  }

  part = axes.shown.part_of(samples)
  points = outline(part, plot_width)
    .map(at => "{axes.x(axes.shown.first + at)},{axes.y(part[at])}")
    .join(" ")
  peak_at = peak.of_phase_in_window(samples, axes.shown).position
  """
    <polyline points="{points}" fill="none" stroke="{color}" stroke-width="1.2" stroke-linejoin="round"/>
    <circle cx="{axes.x(peak_at)}" cy="{axes.y(samples[peak_at])}" r="4" fill="{color}"/>
    """
}

// Returns the positions to draw, in order. Taking every nth sample would hide the spike that caused
// the trip, so this keeps the first, lowest, highest and last sample in each column of the plot.
fn outline(samples: [i16], columns: Int) -> List<Int> {
  require not samples.is_empty(), columns >= 1
  claim every at in result { 0 <= at < samples.size }
  claim result.is_sorted()
  claim result.has(0) and result.has(samples.size - 1)

  // Nothing is thinned unless there are more samples than columns.
  claim if samples.size <= columns {
    every at in 0..samples.size { result.has(at) }
  }

  // No spike is hidden.
  claim every at in 0..samples.size {
    is_enclosed(samples, at, result, samples.size.ceil_div(columns))
  }

  per_column = samples.size.ceil_div(columns)
  var positions = List<Int>()
  for start in 0..samples.size by per_column {
    invariant every at in positions { 0 <= at < min(start, samples.size) }
    invariant positions.is_sorted()
    invariant every at in 0..min(start, samples.size) {
      is_enclosed(samples, at, positions, per_column)
    }

    column = samples[start..].first_items(per_column)
    lowest = column.find_min_by(sample => sample) else panic("a column has a sample")
    highest = column.find_max_by(sample => sample) else panic("a column has a sample")
    for at in [0, min(lowest, highest), max(lowest, highest), column.size - 1] {
      positions.push(start + at)
    }
  }

  positions.dedup()
  positions
}

// Whether a sample that's as high as this one is drawn less than `width` from it, and one as low.
spec fn is_enclosed(samples: [i16], at: Int, drawn: [Int], width: Int) -> Bool {
  0 <= at < samples.size
    and (any near in drawn {
      is_near(samples, near, at, width) and samples[near] >= samples[at]
    })
    and (any near in drawn {
      is_near(samples, near, at, width) and samples[near] <= samples[at]
    })
}

spec fn is_near(samples: [i16], near: Int, at: Int, width: Int) -> Bool {
  0 <= near < samples.size and at - width < near < at + width
}
