// A plain model of what a trip's pages and downloads have to show. It starts from the signal in
// time order, and calls none of the server's own functions. page_checks.tests compares the server
// with it.
import decimal
import json
import ./amps { FullScale }
import ./capture { Nanoseconds }
import ./examples { by_multiplying, from_to }

// What a drive measured. `signals` has each phase's samples, oldest first.
pub data Recording {
  signals: List<List<i16>>,
  pre_trigger: Int,
  write_index: Int,
  full_scale: FullScale,
  period_ns: Nanoseconds,
  // The window that a reader asks for.
  from_ns: Int? = none,
  to_ns: Int? = none,
}

// These aren't in alphabetical order, so a page that sorted them would be noticed.
pub const phase_names: [Str; 6] = ["W", "U", "V", "N", "dc", "1"]

pub const tripped_at = "2026-11-05T06:07:08.009Z"

pub fn Recording.length(self) -> Int { @signals[0].size }

pub fn Recording.file(self) -> Text {
  phases = List.filled_by(@signals.size, phase => {
    var buffer = List.filled(@length(), i16(0))
    for at, sample in @signals[phase] { buffer[(@write_index + at) % @length()] = sample }
    "\{\"name\":\"{phase_names[phase]}\",\"samples\":{json.encode(buffer)}}"
  })

  trigger_index = (@write_index + @pre_trigger) % @length()
  "\{\"tripped_at\":\"{tripped_at}\",\"sample_period_ns\":{@period_ns},"
    + "\"full_scale_amps\":{@full_scale.text()},\"write_index\":{@write_index},"
    + "\"trigger_index\":{trigger_index},\"phases\":[{phases.join(",")}]}"
}

pub fn Recording.amps(self, level: Int) -> Text { by_multiplying(level, @full_scale) }

pub fn Recording.ns(self, at: Int) -> Int { (at - @pre_trigger) * @period_ns }

pub fn in_ms(ns: Int) -> Text { decimal.text(ns, 6).without_trailing_zeros() }

pub fn Recording.ms(self, at: Int) -> Text { in_ms(@ns(at)) }

pub fn Recording.every_position(self) -> List<Int> { from_to(0, @length() - 1) }

// The positions whose times are in the window.
pub fn Recording.shown(self) -> List<Int> {
  @every_position().filter(at => (@from_ns else @ns(at)) <= @ns(at) <= (@to_ns else @ns(at)))
}

pub fn Recording.is_partial(self) -> Bool { @shown().size < @length() }

pub fn Recording.query(self) -> Text {
  if @from_ns is none and @to_ns is none { return "" }
  "?from_ms={@from_ns.map(ns => in_ms(ns)) else ""}&to_ms={@to_ns.map(ns => in_ms(ns)) else ""}"
}

// The query string of a link to these positions.
pub fn Recording.query_for(self, among: [Int]) -> Text {
  if among.size == @length() { return "" }
  "?from_ms={@ms(among[0])}&to_ms={@ms(among[among.size - 1])}"
}

// `count` positions from `first`, which slide into the capture a step at a time.
pub fn Recording.slid_in(self, first: Int, count: Int) -> List<Int> {
  if count >= @length() { return @every_position() }
  var start = first
  while start < 0 { start += 1 }
  while start + count > @length() { start -= 1 }
  from_to(start, start + count - 1)
}

pub fn Recording.centered(self, middle: Int, count: Int) -> List<Int> {
  @slid_in(middle - count / 2, count)
}

// The largest absolute sample among these positions, and the first of them that reaches it.
pub fn peak_of(signals: [List<i16>], among: [Int]) -> (Int, Int) {
  largest = among.map(at => {
    signals.map(signal => Int(signal[at]).abs()).max() else panic("there's a phase")
  })

  size = largest.max() else panic("there's a sample")
  (size, among[largest.find(size) else panic("it's one of them")])
}

// `page` is the address of the page that the link is on, without its query.
pub fn Recording.row_link(self, page: Str, at: Int) -> Text {
  trip = page.trim_suffix("/compare")
  if @shown().has(at) and page == trip { return "#at-{at}" }
  opened = if @shown().has(at) { @shown() } else { @centered(at, 200) }
  "{trip}{@query_for(opened)}#at-{at}".replace("&", "&amp;")
}

pub fn Recording.peak_link(self, page: Str, signals: [List<i16>], among: [Int]) -> Text {
  (size, at) = peak_of(signals, among)
  "<a href='{@row_link(page, at)}'>{@amps(size)} A at {@ms(at)} ms</a>"
}

// The terms that a page of a partial window starts with, and what it says for each.
pub fn Recording.window_facts(self, page: Str) -> List<Text> {
  (first, last) = (@shown()[0], @shown()[@shown().size - 1])
  [
    "Window: Positions {first} to {last}, from {@ms(first)} ms to {@ms(last)} ms",
    "Peak current: {@peak_link(page, @signals, @every_position())}",
    "Peak in this window: {@peak_link(page, @signals, @shown())}",
  ]
}

pub fn Recording.rows(self) -> List<Text> {
  @shown().map(at => {
    cells = @signals.map(signal => "{signal[at]},{@amps(signal[at])}")
    "{at},{@ms(at)},{cells.join(",")}"
  })
}

// The plot is 1000 by 180, at (6, 26). It spans the window, and plus and minus its peak.
pub fn x_of(value: Int, from: Int, to: Int) -> Text {
  if from == to {
    "506.0"
  } else {
    (6.0 + F64(1000 * (value - from)) / F64(to - from)).to_fixed(1)
  }
}

pub fn y_of(sample: Int, reach: Int) -> Text {
  (26.0 + F64(90 * (reach - sample)) / F64(reach)).to_fixed(1)
}

// The times of the ticks from one time to another, in nanoseconds.
pub fn ticks_of(from: Int, to: Int) -> List<Int> {
  var power = 1
  loop {
    for step in [power, 2 * power, 5 * power] {
      nearby = List.filled_by(13, n => (from / step - 1 + n) * step)
      inside = nearby.filter(time => from <= time <= to)
      if inside.size <= 10 { return inside }
    }

    power *= 10
  }
}

// Divides the sum of the window's currents as on paper, with far more places than could be needed.
pub fn Recording.mean(self, signal: [i16]) -> Text {
  (sum, count) = (@amps(@shown().sum(at => signal[at])), @shown().size)
  var written = "", carry = 0
  for c in "{sum}{if sum.has('.') { "" } else { "." }}{"0".repeat(60)}".bytes {
    if c.to_digit(10) is some(digit) {
      written.add_int((carry * 10 + digit) / count)
      carry = (carry * 10 + digit) % count
    } else {
      written.push(c)
    }
  }

  if carry != 0 { return "{sum} / {count}" }
  (whole, places) = written.trim_prefix("-").cut('.')
  sign = if sum.starts_with("-") { "-" } else { "" }
  "{sign}{whole.to_int() else panic("it's digits")}.{places else ""}".without_trailing_zeros()
}
