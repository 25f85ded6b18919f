// Uploads captures to the real server, and compares every page and download with a plain model. The
// model starts from the signal in time order, and calls none of the server's own functions.
import decimal
import json
import server/scenarios { TestClient }
import ./amps { FullScale }
import ./capture { Nanoseconds }
import ./examples { by_multiplying, from_to }
import ./reading { all_between, between, link_to, table_rows }
import ./scenes { with_server }
import ./users { add_drive, log_in, stored_trips, upload }

with scenarios

// What a drive measured. `signals` has each phase's samples, oldest first.
data Recording {
  signals: List<List<i16>>,
  pre_trigger: Int,
  write_index: Int,
  full_scale: FullScale,
  period_ns: Nanoseconds,
  // The window that a reader asks for.
  from_ns: Int? = none,
  to_ns: Int? = none,
}

// These aren't in alphabetical order, so a page that sorted them would be noticed.
const names: [Str; 6] = ["W", "U", "V", "N", "dc", "1"]

const tripped_at = "2026-11-05T06:07:08.009Z"

fn Recording.length(self) -> Int { @signals[0].size }

fn Recording.file(self) -> Text {
  phases = List.filled_by(@signals.size, phase => {
    var buffer = List.filled(@length(), i16(0))
    for at, sample in @signals[phase] { buffer[(@write_index + at) % @length()] = sample }
    "\{\"name\":\"{names[phase]}\",\"samples\":{json.encode(buffer)}}"
  })

  trigger_index = (@write_index + @pre_trigger) % @length()
  "\{\"tripped_at\":\"{tripped_at}\",\"sample_period_ns\":{@period_ns},"
    + "\"full_scale_amps\":{@full_scale.text()},\"write_index\":{@write_index},"
    + "\"trigger_index\":{trigger_index},\"phases\":[{phases.join(",")}]}"
}

fn Recording.amps(self, level: Int) -> Text { by_multiplying(level, @full_scale) }

fn Recording.ns(self, at: Int) -> Int { (at - @pre_trigger) * @period_ns }

fn in_ms(ns: Int) -> Text { decimal.text(ns, 6).without_trailing_zeros() }

fn Recording.ms(self, at: Int) -> Text { in_ms(@ns(at)) }

fn Recording.every_position(self) -> List<Int> { from_to(0, @length() - 1) }

// The positions whose times are in the window.
fn Recording.shown(self) -> List<Int> {
  @every_position().filter(at => (@from_ns else @ns(at)) <= @ns(at) <= (@to_ns else @ns(at)))
}

fn Recording.is_partial(self) -> Bool { @shown().size < @length() }

fn Recording.query(self) -> Text {
  if @from_ns is none and @to_ns is none { return "" }
  "?from_ms={@from_ns.map(ns => in_ms(ns)) else ""}&to_ms={@to_ns.map(ns => in_ms(ns)) else ""}"
}

// The query string of a link to these positions.
fn Recording.query_for(self, among: [Int]) -> Text {
  if among.size == @length() { return "" }
  "?from_ms={@ms(among[0])}&to_ms={@ms(among[among.size - 1])}"
}

// `count` positions from `first`, which slide into the capture a step at a time.
fn Recording.slid_in(self, first: Int, count: Int) -> List<Int> {
  if count >= @length() { return @every_position() }
  var start = first
  while start < 0 { start += 1 }
  while start + count > @length() { start -= 1 }
  from_to(start, start + count - 1)
}

fn Recording.centered(self, middle: Int, count: Int) -> List<Int> {
  @slid_in(middle - count / 2, count)
}

// The largest absolute sample among these positions, and the first of them that reaches it.
fn peak_of(signals: [List<i16>], among: [Int]) -> (Int, Int) {
  largest = among.map(at => {
    signals.map(signal => Int(signal[at]).abs()).max() else panic("there's a phase")
  })

  size = largest.max() else panic("there's a sample")
  (size, among[largest.find(size) else panic("it's one of them")])
}

// `page` is the address of the page that the link is on, without its query.
fn Recording.row_link(self, page: Str, at: Int) -> Text {
  trip = page.trim_suffix("/compare")
  if @shown().has(at) and page == trip { return "#at-{at}" }
  opened = if @shown().has(at) { @shown() } else { @centered(at, 200) }
  "{trip}{@query_for(opened)}#at-{at}".replace("&", "&amp;")
}

fn Recording.peak_link(self, page: Str, signals: [List<i16>], among: [Int]) -> Text {
  (size, at) = peak_of(signals, among)
  "<a href='{@row_link(page, at)}'>{@amps(size)} A at {@ms(at)} ms</a>"
}

// The terms that a page of a partial window starts with, and what it says for each.
fn Recording.window_facts(self, page: Str) -> List<Text> {
  (first, last) = (@shown()[0], @shown()[@shown().size - 1])
  [
    "Window: Positions {first} to {last}, from {@ms(first)} ms to {@ms(last)} ms",
    "Peak current: {@peak_link(page, @signals, @every_position())}",
    "Peak in this window: {@peak_link(page, @signals, @shown())}",
  ]
}

fn facts(body: Str) -> List<Text> {
  all_between(body, "<dt>", "</dd>").map(fact => fact.replace("</dt><dd>", ": "))
}

fn Recording.rows(self) -> List<Text> {
  @shown().map(at => {
    cells = @signals.map(signal => "{signal[at]},{@amps(signal[at])}")
    "{at},{@ms(at)},{cells.join(",")}"
  })
}

// The plot is 1000 by 180, at (6, 26). It spans the window, and plus and minus its peak.
fn x_of(value: Int, from: Int, to: Int) -> Text {
  if from == to {
    "506.0"
  } else {
    (6.0 + F64(1000 * (value - from)) / F64(to - from)).to_fixed(1)
  }
}

fn y_of(sample: Int, reach: Int) -> Text {
  (26.0 + F64(90 * (reach - sample)) / F64(reach)).to_fixed(1)
}

// The times of the ticks from one time to another, in nanoseconds.
fn ticks_of(from: Int, to: Int) -> List<Int> {
  var power = 1
  loop {
    for step in [power, 2 * power, 5 * power] {
      nearby = List.filled_by(13, n => (from / step - 1 + n) * step)
      inside = nearby.filter(time => from <= time <= to)
      if inside.size <= 10 { return inside }
    }

    power *= 10
  }
}

fn Recording.check_sketch(self, svg: Str, phases: [Int]) {
  shown = @shown()
  (first, last, reach) = (shown[0], shown[shown.size - 1], max(peak_of(@signals, shown).0, 1))
  expect between(svg, "<title>", "<") == "Current in {phases.map(at => names[at]).join(", ")}"
  expect all_between(svg, `points="`, `"`) == phases.map(phase => {
    shown.map(at => "{x_of(at, first, last)},{y_of(@signals[phase][at], reach)}").join(" ")
  })

  expect all_between(svg, "<circle ", " r=") == phases.map(phase => {
    at = peak_of([@signals[phase]], shown).1
    "cx=\"{x_of(at, first, last)}\" cy=\"{y_of(@signals[phase][at], reach)}\""
  })

  (from, to) = (@ns(first), @ns(last))
  times = ticks_of(from, to)
  tick_xs = times.map(time => x_of(time, from, to))
  var lines: List<Text> = [`x1="6" x2="1006" y1="116.0" y2="116.0"`]
  if shown.has(@pre_trigger) {
    x = x_of(@pre_trigger, first, last)
    lines.push("x1=\"{x}\" x2=\"{x}\" y1=\"26\" y2=\"206\"")
  }

  lines.push(`x1="6" x2="1006" y1="232" y2="232"`)
  for x in tick_xs { lines.push("x1=\"{x}\" x2=\"{x}\" y1=\"232\" y2=\"237\"") }
  expect all_between(svg, "<line ", " stroke") == lines
  expect all_between(between(svg, "<g ", "</g>"), `<text x="`, `"`) == tick_xs

  labels = all_between(svg, "<text ", "</text>").map(label => between(label, ">", "<"))
  expect labels[..4]
    == ["{@amps(reach)} A", "{@amps(-reach)} A", "{in_ms(from)} ms", "{in_ms(to)} ms"]
  expect labels[4..] == times.map(time => in_ms(time))
}

fn Recording.check_moves(self, page: Str, body: Str) {
  shown = @shown()
  (n, half_up) = (shown.size, (shown.size + 1) / 2)
  moves: List<(Text, List<Int>)> = [
    ("Zoom in", @centered(shown[n / 2], half_up)),
    ("Zoom out", @centered(shown[n / 2], 2 * n)),
    ("Earlier", @slid_in(shown[0] - half_up, n)),
    ("Later", @slid_in(shown[0] + half_up, n)),
    ("Around the trigger", @centered(@pre_trigger, 200)),
    ("Around the peak", @centered(peak_of(@signals, @every_position()).1, 200)),
    ("Whole capture", @every_position()),
  ]

  for (label, promised) in moves {
    expected: Text? = if promised == shown { none } else { "{page}{@query_for(promised)}" }
    expect link_to(body, label) == expected
  }
}

fn Recording.check_trip_page(self, page: Str, body: Str) {
  expect between(body, "<h1>", "</h1>") == "Trip of pump at {tripped_at}"
  var expected = @window_facts(page)
  if not @is_partial() { expected.retain(fact => fact.starts_with("Peak current")) }
  expected.append([
    "Full scale: {@amps(32_768)} A",
    "Samples: {@length()} per phase, {@period_ns} ns apart",
    "Trigger: <a href=\"{@row_link(page, @pre_trigger)}\">Position {@pre_trigger}</a>",
  ])
  expect facts(body).filter(fact => not fact.starts_with("Received")) == expected

  sections = all_between(body, "<h2>Phase ", "<h2>")
  expect sections.size == @signals.size
  var headings: List<Text> = ["Position", "From trigger (ms)"]
  for phase, section in sections {
    expect section.starts_with("{names[phase]}</h2>")
    var peaks: List<Text> = [@peak_link(page, [@signals[phase]], @every_position())]
    if @is_partial() {
      peaks.push("in this window {@peak_link(page, [@signals[phase]], @shown())}")
    }

    expect all_between(section, "<p>Peak ", "</p>") == peaks
    @check_sketch(section, [phase])
    headings.append(["{names[phase]} (Q15)", "{names[phase]} (A)"])
  }

  expect all_between(body, "<th>", "</th>") == headings
  expect table_rows(body) == @rows()
  expect all_between(body, "<tr id='at-", ">") == @shown().map(at => {
    if at == @pre_trigger { "{at}' class='trigger'" } else { "{at}'" }
  })

  expect link_to(body, "Compare the phases") == "{page}/compare{@query_for(@shown())}"
  expect link_to(body, "Download the samples (CSV)") == "{page}/samples.csv{@query_for(@shown())}"
  @check_moves(page, body)
}

// Divides the sum of the window's currents as on paper, with far more places than could be needed.
fn Recording.mean(self, signal: [i16]) -> Text {
  (sum, count) = (@amps(@shown().sum(at => signal[at])), @shown().size)
  var written = "", carry = 0
  for c in "{sum}{if sum.has('.') { "" } else { "." }}{"0".repeat(60)}".bytes {
    if c.to_digit(10) is some(digit) {
      written.add_int((carry * 10 + digit) / count)
      carry = (carry * 10 + digit) % count
    } else {
      written.push(c)
    }
  }

  if carry != 0 { return "{sum} / {count}" }
  (whole, places) = written.trim_prefix("-").cut('.')
  sign = if sum.starts_with("-") { "-" } else { "" }
  "{sign}{whole.to_int() else panic("it's digits")}.{places else ""}".without_trailing_zeros()
}

fn Recording.check_comparison(self, page: Str, body: Str) {
  @check_sketch(between(body, "<svg", "</svg>"), List.filled_by(@signals.size, at => Int(at)))
  expect facts(body) == if @is_partial() { @window_facts(page) } else { [] }
  expect all_between(body, "<th>", "</th>").count(heading => heading.contains("in this window"))
    == if @is_partial() { 5 } else { 0 }

  // Each row begins with the color of its phase's line, and no two have the same.
  colors = all_between(body, "<polyline ", "/>").map(line => between(line, `stroke="`, `"`))
  expect Set.of(colors).size == @signals.size
  rows = table_rows(body)
  expect rows.map(row => between(row, "fill='", "'")) == colors

  expect rows.map(row => between(row, "</svg> ", "\n")) == List.filled_by(@signals.size, phase => {
    signal = @signals[phase]
    (size, at) = peak_of([signal], @shown())
    in_order = @shown().map(position => signal[position]).sorted()
    levels = [in_order[0], in_order[in_order.size - 1], signal[@pre_trigger]]
    figures = levels.map(level => @amps(level)).join(",")
    "{names[phase]},{@amps(size)},{@ms(at)},{figures},{@mean(signal)}"
  })

  trip = page.trim_suffix("/compare")
  expect link_to(body, "Back to the trip") == "{trip}{@query_for(@shown())}"
  @check_moves(page, body)
}

fn Recording.check_csv(self, body: Str) {
  headings = names[..@signals.size].map(name => "{name}_q15,{name}_amps").join(",")
  expect body.lines().join("\n") == "position,offset_ms,{headings}\n{@rows().join("\n")}"
}

fn Recording.check_views(self, reader: TestClient, id: Str) {
  pages = ["", "/compare", "/samples.csv"].map(view => "/trips/{id}{view}")
  replies = pages.map(page => reader.get("{page}{@query()}"))
  if @shown().is_empty() {
    times = "from {@ms(0)} ms to {@ms(@length() - 1)} ms"
    for reply in replies { expect reply.status() == 400 and reply.contains(times) }
    return
  }

  @check_trip_page(pages[0], replies[0].body)
  @check_comparison(pages[1], replies[1].body)
  @check_csv(replies[2].body)
}

fn Recording.check_trip(self, reader: TestClient, id: Str) {
  @check_views(reader, id)
  expect reader.get("/trips/{id}/capture.json").body == @file()
}

fn Recording.check(self) {
  with_server(() => {
    admin = log_in("admin")
    id = upload(add_drive(admin, "pump", @pre_trigger), @file())

    link = "<a href=\"/trips/{id}\">{tripped_at}</a>"
    zoom = "<a href=\"/trips/{id}?around=trigger\">Around the trigger</a>"
    peak = @amps(peak_of(@signals, @every_position()).0)
    received = between(admin.get("/trips/{id}").body, "<dt>Received</dt><dd>", "<")
    expect table_rows(admin.get("/trips").body)
      == ["{link},pump,{@length()},{peak},{received},{zoom}"]
    @check_trip(admin, id)
  })
}

test "the pages agree with the model, wherever the peak is" {
  signals: List<List<i16>> = each(
    // It's in the last phase, and short of the full scale.
    [[1, -2, 3, 0, 2], [-40, 50, 10, 20, 30], [600, 100, -200, -700, 300]],
    // A later phase reaches it first, with the other sign.
    [[0, 5, 0, 9, 9], [1, -9, 2, 3, -9]],
    // -32768 beats 32767.
    [[32_767, 0, 0, 0, 0], [0, 0, 0, 0, -32_768]],
    [[0, 0, 0, 0, 0]],
  )

  Recording { signals, pre_trigger: 3, write_index: 4, full_scale: 47.3, period_ns: 125 }.check()
}

test "each trip shows its own samples, though another has the same drive and time" {
  signals: List<List<i16>> = [[1, 2, 3, 4], [-50, 60, 70, 80, 90], [700, -800, 0, 0]]
  recordings = signals.map(signal => {
    Recording { signals: [signal], pre_trigger: 2, write_index: 1, full_scale: 50, period_ns: 125 }
  })

  with_server(() => {
    admin = log_in("admin")
    pump = add_drive(admin, "pump")
    ids = recordings.map(recording => upload(pump, recording.file()))
    for at, recording in recordings { recording.check_trip(admin, ids[at]) }
  })
}

type PhaseCount = Int where 1 <= it <= 6

// One sample of each phase, for each moment.
type Moments = List<[i16; 6]> where 3 <= it.size <= 12

test "the pages agree with the model, for any short capture" (
  moments: Moments,
  phase_count: PhaseCount,
  trigger: u8,
  start: u8,
  full_scale: FullScale,
  period_ns: Nanoseconds,
) {
  recording = Recording {
    signals: List.filled_by(phase_count, phase => moments.map(samples => samples[phase])),
    pre_trigger: 1 + trigger % (moments.size - 2),
    write_index: start % moments.size,
    full_scale,
    period_ns,
  }

  recording.check()
}

// A window's end is at the time of a position, which may be outside, or a nanosecond to either
// side.
data End { position: u16, nudge: Nudge }
type Nudge = Int where -1 <= it <= 1

fn Recording.ns_of(self, end: End) -> Int { @ns(end.position % (@length() + 4) - 2) + end.nudge }

// The moments repeat, so that peaks tie. Some of these captures have over 200 samples.
test "the pages agree with the model, for any window" (
  moments: Moments,
  is_long: Bool,
  phase_count: PhaseCount,
  trigger: u16,
  spike: u16,
  period_ns: Nanoseconds,
  ends: (End?, End?),
) {
  set_time_limit(2m)
  length = if is_long { 195 + moments.size * 9 } else { moments.size }
  var signals = List.filled_by(phase_count, phase => {
    List.filled_by(length, at => moments[at % moments.size][phase] / 2)
  })

  signals[0][spike % length] = 16_384

  pre_trigger = 1 + trigger % (length - 2)
  whole = Recording { signals, pre_trigger, write_index: 1, full_scale: 47.3, period_ns }
  Recording {
    ..whole,
    from_ns: ends.0.map(end => whole.ns_of(end)),
    to_ns: ends.1.map(end => whole.ns_of(end)),
  }.check()
}

test "the pages agree with the model, for every window of a short capture" {
  signals: List<List<i16>> = [[0, 5, 0, 9, 9, -3, 0], [1, -9, 2, 3, -9, 3, 0]]
  whole = Recording { signals, pre_trigger: 2, write_index: 4, full_scale: 50, period_ns: 125 }
  with_server(() => {
    admin = log_in("admin")
    id = upload(add_drive(admin, "pump"), whole.file())
    for first in -1..=7 {
      for last in -1..=7 {
        Recording { ..whole, from_ns: whole.ns(first), to_ns: whole.ns(last) }.check_views(
          admin, id,
        )
      }
    }
  })
}

// The fields that a phase may give for itself. A value is a whole number of the field's last
// decimal place, and is drawn from `least` to `most`.
table OwnField     | code: Str            | places: Int | least: Int | most: Int {
  full_scale_amps  | "uneven_full_scales" | 9           | 1          | 100_000_000_000_000
  write_index      | "uneven_timing"      | 0           | -1_000     | 1_000
  trigger_index    | "uneven_timing"      | 0           | -1_000     | 1_000
  sample_period_ns | "uneven_timing"      | 0           | 1          | 1_000_000_000
}

// What a phase says of one of them. `nearly` is as close to the capture's value as another can be.
type Said = absent | null | same | nearly | off_by(i8) | own(Units)
type Units = Int where 1 <= it <= 100_000_000_000_000
type SaidByPhases = List<[Said; 4]> where 1 <= it.size <= 6

fn Recording.value_of(self, field: OwnField) -> Int {
  match field {
    :full_scale_amps => @full_scale.units
    :write_index => @write_index
    :trigger_index => (@write_index + @pre_trigger) % @length()
    :sample_period_ns => @period_ns
  }
}

// The value that's true of the phase, which is always a valid one.
fn Said.value(self, field: OwnField, recording: Recording) -> Int {
  of_capture = recording.value_of(field)
  distance: Int = match self {
    :absent | :null | :same => 0
    :nearly => 1
    :off_by(steps) => steps
    :own(units) => return (units - 1) % field.most + 1
  }

  if field.least <= of_capture + distance <= field.most {
    of_capture + distance
  } else {
    of_capture - distance
  }
}

// How the phase's file says that, with a comma before it.
fn Said.json(self, field: OwnField, recording: Recording) -> Text {
  if self is :absent { return "" }
  number = decimal.text(@value(field, recording), field.places)
  written: Text = if self is :null {
    "null"
  } else if field.places == 0 {
    number
  } else {
    number.without_trailing_zeros()
  }

  ",\"{field.name}\":{written}"
}

fn file_saying(recording: Recording, phases: [[Said; 4]]) -> Text {
  var file = recording.file()
  for at, said in phases {
    name = "\"name\":\"{names[at]}\""
    fields = OwnField.all.map(field => said[Int(field)].json(field, recording))
    file = file.replace(name, name + fields.join(""))
  }

  file
}

// The file is sent again as each difference is mended, in the order that they have to be reported.
test "the first phase that differs is named, until each has the capture's full scale and timing" (
  full_scale: FullScale,
  drawn: SaidByPhases,
) {
  signals: List<List<i16>> = drawn.map(_ => [8192, -32_768, 1, 32_767])
  recording = Recording { signals, pre_trigger: 2, write_index: 1, full_scale, period_ns: 200 }
  with_server(() => {
    admin = log_in("admin")
    pump = add_drive(admin, "pump")
    var phases: List<[Said; 4]> = copy drawn
    for code in ["uneven_full_scales", "uneven_timing"] {
      for at, said in drawn {
        for field in OwnField.all.filter(field => field.code == code) {
          if said[Int(field)].value(field, recording) == recording.value_of(field) { continue }
          reply = pump.post("/api/trips", file_saying(recording, phases))
          expect reply.status() == 400 and reply.text_at("error") == code
          expect reply.text_at("message").starts_with("phase {names[at]}:")
          expect stored_trips(admin).is_empty()
          phases[at][Int(field)] = :same
        }
      }
    }

    recording.check_views(admin, upload(pump, file_saying(recording, phases)))
  })
}
