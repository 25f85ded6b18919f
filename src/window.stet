// The run of a capture's samples that a page or a download shows.
import ./capture { Capture, Milliseconds }
import ./peak

// The positions are the whole capture's, and both are included.
pub data Window { first: Size, last: Size } where first <= last < capture.max_samples

pub fn whole(unwound: Capture) -> Window { Window { first: 0, last: unwound.length - 1 } }

pub fn Window.is_whole(self, unwound: Capture) -> Bool { self == whole(unwound) }

pub fn Window.has(self, position: Int) -> Bool { @first <= position <= @last }

pub fn Window.size(self) -> Size { @last - @first + 1 }

// The window's part of a phase's samples.
pub fn Window.part_of(self, samples: [i16]) -> [i16] {
  require @last < samples.size

  samples[@first..@last + 1]
}

// The times of the window's first and last samples, in exact milliseconds.
pub fn Window.times_text(self, unwound: Capture) -> (Text, Text) {
  require @last < unwound.length

  (unwound.offset_text(@first), unwound.offset_text(@last))
}

// A time from the trigger that a window may start or end at. Every sample's time is one.
pub type Time = Milliseconds where -1_000_000_000 <= it <= 1_000_000_000

// Returns none if no sample is between the times. A missing time is that end of the capture.
pub fn between(unwound: Capture, from: Time?, to: Time?) -> Window? {
  claim if result is some(found) { found.last < unwound.length }
  claim every position in 0..unwound.length {
    is_between(unwound, position, from, to)
      == (result is some(found) and found.first <= position <= found.last)
  }

  var first = 0, last = unwound.length - 1
  if from is some(time) {
    first = max(first, unwound.pre_trigger + time.units.ceil_div(unwound.sample_period_ns))
  }

  if to is some(time) {
    last = min(last, unwound.pre_trigger + time.units.floor_div(unwound.sample_period_ns))
  }

  if first > last { return none }
  Window { first, last }
}

spec fn is_between(unwound: Capture, position: Int, from: Time?, to: Time?) -> Bool {
  nanoseconds = (position - unwound.pre_trigger) * unwound.sample_period_ns
  (if from is some(time) { time.units <= nanoseconds })
    and (if to is some(time) { nanoseconds <= time.units })
}

// A link names a window by the times of its first and last samples.
pub proof fn its_own_times_give_it_back(unwound: Capture, shown: Window) {
  require shown.last < unwound.length
  claim between(unwound, unwound.offset(shown.first), unwound.offset(shown.last)) == shown
}

pub table Move   | label: Str {
  zoom_in        | "Zoom in"
  zoom_out       | "Zoom out"
  earlier        | "Earlier"
  later          | "Later"
  around_trigger | "Around the trigger"
  around_peak    | "Around the peak"
  whole_capture  | "Whole capture"
}

pub fn Window.after(self, move: Move, unwound: Capture) -> Window {
  require @last < unwound.length
  spec n = @last - @first + 1
  spec middle = @first + n / 2
  claim match move {
    :zoom_in => is_centered(result, unwound.length, middle, (n + 1) / 2)
    :zoom_out => is_centered(result, unwound.length, middle, 2 * n)
    :earlier => is_centered(result, unwound.length, middle - (n + 1) / 2, n)
    :later => is_centered(result, unwound.length, middle + (n + 1) / 2, n)
    :around_trigger => is_centered(result, unwound.length, unwound.pre_trigger, 200)
    :around_peak => is_centered(result, unwound.length, peak.of_capture(unwound).position, 200)
    :whole_capture => result.first == 0 and result.last == unwound.length - 1
  }

  // Zooming in shows nothing new, zooming out loses nothing, and stepping along skips no sample.
  claim if move is :zoom_in { @first <= result.first and result.last <= @last }
  claim if move is :zoom_out { result.first <= @first and @last <= result.last }
  claim if move is :earlier | :later { result.first <= @last + 1 and @first <= result.last + 1 }

  half = @size().ceil_div(2)
  match move {
    :zoom_in => centered(unwound, @middle(), half)
    :zoom_out => centered(unwound, @middle(), 2 * @size())
    :earlier => fitted(unwound, @first - half, @size())
    :later => fitted(unwound, @first + half, @size())
    :around_trigger => around(unwound, unwound.pre_trigger)
    :around_peak => around(unwound, peak.of_capture(unwound).position)
    :whole_capture => whole(unwound)
  }
}

fn Window.middle(self) -> Size { @first + @size() / 2 }

// Returns this window if it has the position, and otherwise the samples around that.
pub fn Window.showing(self, unwound: Capture, position: Size) -> Window {
  require @last < unwound.length, position < unwound.length
  claim result.first <= position <= result.last < unwound.length
  claim if @first <= position <= @last {
    result == self
  } else {
    is_centered(result, unwound.length, position, 200)
  }

  if @has(position) { self } else { around(unwound, position) }
}

pub fn around(unwound: Capture, position: Size) -> Window {
  claim is_centered(result, unwound.length, position, 200)

  centered(unwound, position, 200)
}

fn centered(unwound: Capture, middle: Size, size: Size) -> Window {
  fitted(unwound, middle - size / 2, size)
}

// Slides a window that overhangs the capture back in, and shrinks it only if the capture is
// shorter.
fn fitted(unwound: Capture, first: Int, size: Size) -> Window {
  require size > 0

  kept = min(size, unwound.length)
  start = first.clamp(0, unwound.length - kept)
  Window { first: start, last: start + kept - 1 }
}

// Whether a window has as many of `size` samples as a capture of this length allows, and its middle
// is as near to `middle` as the capture's ends allow.
spec fn is_centered(shown: Window, length: Int, middle: Int, size: Int) -> Bool {
  count = shown.last - shown.first + 1
  shown.last < length
    and count == min(size, length)
    and (shown.first + count / 2 <= middle or shown.first == 0)
    and (shown.first + count / 2 >= middle or shown.last == length - 1)
}
