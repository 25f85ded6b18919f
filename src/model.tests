// Uploads captures to the real server, and compares every page and download with a plain model. The
// model starts from the signal in time order, and calls none of the server's own functions.
import decimal
import json
import server/scenarios { TestClient }
import ./amps { FullScale }
import ./capture { Nanoseconds }
import ./examples { by_multiplying }
import ./scenes {
  add_drive, all_between, between, issue_key, listed, log_in, table_rows, upload, with_server,
}

with scenarios

// What a drive measured. `signals` has each phase's samples, oldest first.
data Recording {
  signals: List<List<i16>>,
  pre_trigger: Int,
  write_index: Int,
  full_scale: FullScale,
  period_ns: Nanoseconds,
}

// These aren't in alphabetical order, so a page that sorted them would be noticed.
const names: [Str; 6] = ["W", "U", "V", "N", "dc", "1"]

const tripped_at = "2026-11-05T06:07:08.009Z"

fn Recording.length(self) -> Int { @signals[0].size }

fn Recording.file(self) -> Text {
  phases = List.filled_by(@signals.size, phase => {
    var buffer = List.filled(@length(), i16(0))
    for at, sample in @signals[phase] { buffer[(@write_index + at) % @length()] = sample }
    "\{\"name\":\"{names[phase]}\",\"samples\":{json.encode(buffer)}}"
  })

  trigger_index = (@write_index + @pre_trigger) % @length()
  "\{\"tripped_at\":\"{tripped_at}\",\"sample_period_ns\":{@period_ns},"
    + "\"full_scale_amps\":{@full_scale.text()},\"write_index\":{@write_index},"
    + "\"trigger_index\":{trigger_index},\"phases\":[{phases.join(",")}]}"
}

fn Recording.amps(self, level: Int) -> Text { by_multiplying(level, @full_scale) }

fn Recording.ns(self, at: Int) -> Int { (at - @pre_trigger) * @period_ns }

fn in_ms(ns: Int) -> Text { decimal.text(ns, 6).without_trailing_zeros() }

fn Recording.ms(self, at: Int) -> Text { in_ms(@ns(at)) }

// The largest absolute sample, and the first position where a signal reaches it.
fn peak_of(signals: [List<i16>]) -> (Int, Int) {
  largest = List.filled_by(signals[0].size, at => {
    signals.map(signal => Int(signal[at]).abs()).max() else panic("there's a phase")
  })

  size = largest.max() else panic("there's a sample")
  (size, largest.find(size) else panic("it's one of them"))
}

fn Recording.peak_link(self, signals: [List<i16>]) -> Text {
  (size, at) = peak_of(signals)
  "<a href='#at-{at}'>{@amps(size)} A at {@ms(at)} ms</a>"
}

fn Recording.rows(self) -> List<Text> {
  List.filled_by(@length(), at => {
    cells = @signals.map(signal => "{signal[at]},{@amps(signal[at])}")
    "{at},{@ms(at)},{cells.join(",")}"
  })
}

// The plot is 1000 by 180, at (6, 26), and reaches to plus and minus the whole capture's peak.
fn Recording.reach(self) -> Int { max(peak_of(@signals).0, 1) }

fn Recording.x(self, at: Int) -> Text { (6.0 + F64(1000 * at) / F64(@length() - 1)).to_fixed(1) }

fn Recording.y(self, sample: Int) -> Text {
  (26.0 + F64(90 * (@reach() - sample)) / F64(@reach())).to_fixed(1)
}

// The times of the ticks from one time to another, in nanoseconds.
fn ticks_of(from: Int, to: Int) -> List<Int> {
  var power = 1
  loop {
    for step in [power, 2 * power, 5 * power] {
      nearby = List.filled_by(13, n => (from / step - 1 + n) * step)
      inside = nearby.filter(time => from <= time <= to)
      if inside.size <= 10 { return inside }
    }

    power *= 10
  }
}

fn Recording.check_sketch(self, svg: Str, phases: [Int]) {
  expect between(svg, "<title>", "<") == "Current in {phases.map(at => names[at]).join(", ")}"
  expect all_between(svg, `points="`, `"`) == phases.map(phase => {
    List.filled_by(@length(), at => "{@x(at)},{@y(@signals[phase][at])}").join(" ")
  })

  expect all_between(svg, "<circle ", " r=") == phases.map(phase => {
    at = peak_of([@signals[phase]]).1
    "cx=\"{@x(at)}\" cy=\"{@y(@signals[phase][at])}\""
  })

  (from, to) = (@ns(0), @ns(@length() - 1))
  times = ticks_of(from, to)
  tick_xs = times.map(time => (6.0 + F64(1000 * (time - from)) / F64(to - from)).to_fixed(1))
  var lines: List<Text> = [`x1="6" x2="1006" y1="116.0" y2="116.0"`]
  lines.push("x1=\"{@x(@pre_trigger)}\" x2=\"{@x(@pre_trigger)}\" y1=\"26\" y2=\"206\"")
  lines.push(`x1="6" x2="1006" y1="232" y2="232"`)
  for x in tick_xs { lines.push("x1=\"{x}\" x2=\"{x}\" y1=\"232\" y2=\"237\"") }
  expect all_between(svg, "<line ", " stroke") == lines
  expect all_between(between(svg, "<g ", "</g>"), `<text x="`, `"`) == tick_xs

  labels = all_between(svg, "<text ", "</text>").map(label => between(label, ">", "<"))
  (top, bottom) = (@amps(@reach()), @amps(-@reach()))
  expect labels[..4] == ["{top} A", "{bottom} A", "{in_ms(from)} ms", "{in_ms(to)} ms"]
  expect labels[4..] == times.map(time => in_ms(time))
}

fn Recording.check_trip_page(self, body: Str) {
  expect between(body, "<h1>", "</h1>") == "Trip of pump at {tripped_at}"
  expect all_between(body, "<dd>", "</dd>")[..4] == [
    @peak_link(@signals),
    "{@amps(32_768)} A",
    "{@length()} per phase, {@period_ns} ns apart",
    "<a href=\"#at-{@pre_trigger}\">Position {@pre_trigger}</a>",
  ]

  sections = all_between(body, "<h2>Phase ", "<h2>")
  expect sections.size == @signals.size
  var headings: List<Text> = ["Position", "From trigger (ms)"]
  for phase, section in sections {
    expect section.starts_with("{names[phase]}</h2>")
    expect between(section, "<p>Peak ", "</p>") == @peak_link([@signals[phase]])
    @check_sketch(section, [phase])
    headings.append(["{names[phase]} (Q15)", "{names[phase]} (A)"])
  }

  expect all_between(body, "<th>", "</th>") == headings
  expect table_rows(body) == @rows()
  expect all_between(body, "<tr id='at-", ">") == List.filled_by(@length(), at => {
    if at == @pre_trigger { "{at}' class='trigger'" } else { "{at}'" }
  })
}

fn Recording.check_comparison(self, body: Str) {
  @check_sketch(between(body, "<svg", "</svg>"), List.filled_by(@signals.size, at => Int(at)))

  // Each row begins with the color of its phase's line, and no two have the same.
  colors = all_between(body, "<polyline ", "/>").map(line => between(line, `stroke="`, `"`))
  expect Set.of(colors).size == @signals.size
  rows = table_rows(body)
  expect rows.map(row => between(row, "fill='", "'")) == colors

  expect rows.map(row => between(row, "</svg> ", "\n")) == List.filled_by(@signals.size, phase => {
    signal = @signals[phase]
    (size, at) = peak_of([signal])
    in_order = signal.sorted()
    levels = [in_order[0], in_order[signal.size - 1], signal[@pre_trigger]]
    "{names[phase]},{@amps(size)},{@ms(at)},{levels.map(level => @amps(level)).join(",")}"
  })
}

fn Recording.check_csv(self, body: Str) {
  headings = names[..@signals.size].map(name => "{name}_q15,{name}_amps").join(",")
  expect body.lines().join("\n") == "position,offset_ms,{headings}\n{@rows().join("\n")}"
}

fn Recording.check_views(self, reader: TestClient, id: Str) {
  @check_trip_page(reader.get("/trips/{id}").body)
  @check_comparison(reader.get("/trips/{id}/compare").body)
  @check_csv(reader.get("/trips/{id}/samples.csv").body)
}

fn Recording.check_trip(self, reader: TestClient, id: Str) {
  @check_views(reader, id)
  expect reader.get("/trips/{id}/capture.json").body == @file()
}

fn Recording.check(self) {
  with_server(() => {
    admin = log_in("admin")
    expect admin.post("/drives", "name=pump&pre_trigger={@pre_trigger}", :form).status() == 303
    id = upload(issue_key(admin, "pump"), @file())

    link = "<a href=\"/trips/{id}\">{tripped_at}</a>"
    zoom = "<a href=\"/trips/{id}?around=trigger\">Around the trigger</a>"
    expect table_rows(admin.get("/trips").body)
      == ["{link},pump,{@length()},{@amps(peak_of(@signals).0)},{zoom}"]
    @check_trip(admin, id)
  })
}

test "the pages agree with the model, wherever the peak is" {
  signals: List<List<i16>> = each(
    // It's in the last phase, and short of the full scale.
    [[1, -2, 3, 0, 2], [-40, 50, 10, 20, 30], [600, 100, -200, -700, 300]],
    // A later phase reaches it first, with the other sign.
    [[0, 5, 0, 9, 9], [1, -9, 2, 3, -9]],
    // -32768 beats 32767.
    [[32_767, 0, 0, 0, 0], [0, 0, 0, 0, -32_768]],
    [[0, 0, 0, 0, 0]],
  )

  Recording { signals, pre_trigger: 3, write_index: 4, full_scale: 47.3, period_ns: 125 }.check()
}

test "each trip shows its own samples, though another has the same drive and time" {
  signals: List<List<i16>> = [[1, 2, 3, 4], [-50, 60, 70, 80, 90], [700, -800, 0, 0]]
  recordings = signals.map(signal => {
    Recording { signals: [signal], pre_trigger: 2, write_index: 1, full_scale: 50, period_ns: 125 }
  })

  with_server(() => {
    admin = log_in("admin")
    pump = add_drive(admin, "pump")
    ids = recordings.map(recording => upload(pump, recording.file()))
    for at, recording in recordings { recording.check_trip(admin, ids[at]) }
  })
}

type PhaseCount = Int where 1 <= it <= 6

// One sample of each phase, for each moment.
type Moments = List<[i16; 6]> where 3 <= it.size <= 12

test "the pages agree with the model, for any short capture" (
  moments: Moments,
  phase_count: PhaseCount,
  trigger: u8,
  start: u8,
  full_scale: FullScale,
  period_ns: Nanoseconds,
) {
  recording = Recording {
    signals: List.filled_by(phase_count, phase => moments.map(samples => samples[phase])),
    pre_trigger: 1 + trigger % (moments.size - 2),
    write_index: start % moments.size,
    full_scale,
    period_ns,
  }

  recording.check()
}

// What a phase says of its full scale. `nearly` is as close to the capture's as another can be.
type PhaseScale = absent | null | same | nearly | own(FullScale)
type PhaseScales = List<PhaseScale> where 1 <= it.size <= 6

// The full scale that the phase's sensor has, and the field that says so in its file.
fn PhaseScale.given(self, of_capture: FullScale) -> (FullScale, Text) {
  scale: FullScale = match self {
    :absent => return (of_capture, "")
    :null => return (of_capture, `,"full_scale_amps":null`)
    :same => of_capture
    :nearly => if of_capture < 1 { of_capture + 0.000000001 } else { of_capture - 0.000000001 }
    :own(other) => other
  }

  (scale, ",\"full_scale_amps\":{scale.text().without_trailing_zeros()}")
}

test "a file is shown at each phase's full scale, or the first phase that differs is named" (
  full_scale: FullScale,
  phase_scales: PhaseScales,
) {
  signals: List<List<i16>> = phase_scales.map(_ => [8192, -32_768, 1, 32_767])
  recording = Recording { signals, pre_trigger: 2, write_index: 1, full_scale, period_ns: 125 }
  given = phase_scales.map(scale => scale.given(full_scale))
  var file = recording.file()
  for at, (_, field) in given {
    name = "\"name\":\"{names[at]}\""
    file = file.replace(name, name + field)
  }

  with_server(() => {
    admin = log_in("admin")
    reply = add_drive(admin, "pump").post("/api/trips", file)
    if given.find_where(((scale, _)) => scale != full_scale) is some(at) {
      expect reply.status() == 400 and reply.text_at("error") == "uneven_full_scales"
      expect reply.text_at("message").starts_with("phase {names[at]}:")
      expect listed(admin, "").is_empty()
    } else {
      expect reply.status() == 201
      recording.check_views(admin, reply.text_at("id"))
    }
  })
}
