// How an address names a window.
import error
import server/http
import ./capture { Capture, Milliseconds }
import ./explanation
import ./window { Time, Window }

pub data WindowQuery {
  // As Decimals, these would refuse 0.1000000, which is no finer than 0.1.
  from_ms: Text?,
  to_ms: Text?,
  // The list of trips can't give times, since it would have to read each capture from the disk.
  around: Landmark? = none,
}

pub type Landmark = | trigger

pub WindowQuery is http.Query

// Fails with 400 if a time is bad, or the window has no sample.
pub fn WindowQuery.window_of(self, unwound: Capture) -> Window {
  (from, to) = (read_time("from_ms", @from_ms), read_time("to_ms", @to_ms))
  if @around is some(:trigger) and from is none and to is none {
    return window.around(unwound, unwound.pre_trigger)
  }

  window.between(unwound, from, to) else fail empty_window(unwound)
}

fn empty_window(unwound: Capture) -> error.Error {
  (first, last) = window.whole(unwound).times_text(unwound)
  explanation.attach(
    error.bad_request("the window has no sample", code: "empty_window"),
    "That window has no sample. The capture runs from {first} ms to {last} ms.",
  )
}

fn read_time(name: Literal, given: Text?) -> Time? {
  if Milliseconds.read(try given) is some(number) and Time.of(number) is some(time) { return time }
  fail error.bad_request(
    "{name} has to be a number from -1000000000 to 1000000000, and no finer than a nanosecond."
  )
}

// The query string that names this window, with its question mark. The whole capture needs none.
pub fn text(unwound: Capture, shown: Window) -> Text {
  if shown.is_whole(unwound) { return "" }
  (from, to) = shown.times_text(unwound)
  "?from_ms={from}&to_ms={to}"
}
