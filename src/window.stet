// The run of a capture's samples that a page or a download shows.
import ./capture { Capture, Milliseconds }

// The positions are the whole capture's, and both are included.
pub data Window { first: Size, last: Size } where first <= last < capture.max_samples

pub fn whole(unwound: Capture) -> Window { Window { first: 0, last: unwound.length - 1 } }

pub fn Window.is_whole(self, unwound: Capture) -> Bool { self == whole(unwound) }

pub fn Window.has(self, position: Int) -> Bool { @first <= position <= @last }

pub fn Window.size(self) -> Size { @last - @first + 1 }

// The window's part of a phase's samples.
pub fn Window.part_of(self, samples: [i16]) -> [i16] {
  require @last < samples.size

  samples[@first..@last + 1]
}

// A time from the trigger that a window may start or end at. Every sample's time is one.
pub type Time = Milliseconds where -1_000_000_000 <= it <= 1_000_000_000

// Returns none if no sample is between the times. A missing time is that end of the capture.
pub fn between(unwound: Capture, from: Time?, to: Time?) -> Window? {
  claim if result is some(found) { found.last < unwound.length }
  claim every position in 0..unwound.length {
    is_between(unwound, position, from, to)
      == (result is some(found) and found.first <= position <= found.last)
  }

  var first = 0, last = unwound.length - 1
  if from is some(time) {
    first = max(first, unwound.pre_trigger + time.units.ceil_div(unwound.sample_period_ns))
  }

  if to is some(time) {
    last = min(last, unwound.pre_trigger + time.units.floor_div(unwound.sample_period_ns))
  }

  if first > last { return none }
  Window { first, last }
}

spec fn is_between(unwound: Capture, position: Int, from: Time?, to: Time?) -> Bool {
  nanoseconds = (position - unwound.pre_trigger) * unwound.sample_period_ns
  (if from is some(time) { time.units <= nanoseconds })
    and (if to is some(time) { nanoseconds <= time.units })
}
