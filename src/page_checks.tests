// Helpers that compare the real server's replies with the model in model.tests.
import server/scenarios { TestClient }
import ./model { Recording, in_ms, phase_names, peak_of, ticks_of, tripped_at, x_of, y_of }
import ./reading { all_between, between, link_to, table_rows }
import ./scenes { with_server }
import ./users { add_drive, log_in, upload }

// Uploads the recording to a server of its own, and checks its row in the list and all of its
// views.
pub fn check_on_new_server(recording: Recording) {
  with_server(() => {
    admin = log_in("admin")
    id = upload(add_drive(admin, "pump", recording.pre_trigger), recording.file())
    recording.check_list(admin, id)
    check_pages_and_csv(recording, admin, id)
    check_raw_file(recording, admin, id)
  })
}

// Checks the trip's page, its comparison and its CSV, each for the recording's window.
pub fn check_pages_and_csv(recording: Recording, reader: TestClient, id: Str) {
  pages = ["", "/compare", "/samples.csv"].map(view => "/trips/{id}{view}")
  replies = pages.map(page => reader.get("{page}{recording.query()}"))
  if recording.shown().is_empty() {
    times = "from {recording.ms(0)} ms to {recording.ms(recording.length() - 1)} ms"
    for reply in replies { expect reply.status() == 400 and reply.contains(times) }
    return
  }

  recording.check_trip_page(pages[0], replies[0].body)
  recording.check_comparison(pages[1], replies[1].body)
  recording.check_csv(replies[2].body)
}

pub fn check_raw_file(recording: Recording, reader: TestClient, id: Str) {
  expect reader.get("/trips/{id}/capture.json").body == recording.file()
}

// The list has to have this trip and no other.
fn Recording.check_list(self, reader: TestClient, id: Str) {
  link = "<a href=\"/trips/{id}\">{tripped_at}</a>"
  zoom = "<a href=\"/trips/{id}?around=trigger\">Around the trigger</a>"
  peak = @amps(peak_of(@signals, @every_position()).0)
  received = between(reader.get("/trips/{id}").body, "<dt>Received</dt><dd>", "<")
  expect table_rows(reader.get("/trips").body)
    == ["{link},pump,{@length()},{peak},{received},{zoom}"]
}

fn Recording.check_trip_page(self, page: Str, body: Str) {
  expect between(body, "<h1>", "</h1>") == "Trip of pump at {tripped_at}"
  var expected = @window_facts(page)
  if not @is_partial() { expected.retain(fact => fact.starts_with("Peak current")) }
  expected.append([
    "Full scale: {@amps(32_768)} A",
    "Samples: {@length()} per phase, {@period_ns} ns apart",
    "Trigger: <a href=\"{@row_link(page, @pre_trigger)}\">Position {@pre_trigger}</a>",
  ])
  expect facts(body).filter(fact => not fact.starts_with("Received")) == expected

  sections = all_between(body, "<h2>Phase ", "<h2>")
  expect sections.size == @signals.size
  var headings: List<Text> = ["Position", "From trigger (ms)"]
  for phase, section in sections {
    expect section.starts_with("{phase_names[phase]}</h2>")
    var peaks: List<Text> = [@peak_link(page, [@signals[phase]], @every_position())]
    if @is_partial() {
      peaks.push("in this window {@peak_link(page, [@signals[phase]], @shown())}")
    }

    expect all_between(section, "<p>Peak ", "</p>") == peaks
    @check_sketch(section, [phase])
    headings.append(["{phase_names[phase]} (Q15)", "{phase_names[phase]} (A)"])
  }

  expect all_between(body, "<th>", "</th>") == headings
  expect table_rows(body) == @rows()
  expect all_between(body, "<tr id='at-", ">") == @shown().map(at => {
    if at == @pre_trigger { "{at}' class='trigger'" } else { "{at}'" }
  })

  expect link_to(body, "Compare the phases") == "{page}/compare{@query_for(@shown())}"
  expect link_to(body, "Download the samples (CSV)") == "{page}/samples.csv{@query_for(@shown())}"
  @check_moves(page, body)
}

fn Recording.check_comparison(self, page: Str, body: Str) {
  @check_sketch(between(body, "<svg", "</svg>"), List.filled_by(@signals.size, at => Int(at)))
  expect facts(body) == if @is_partial() { @window_facts(page) } else { [] }
  expect all_between(body, "<th>", "</th>").count(heading => heading.contains("in this window"))
    == if @is_partial() { 5 } else { 0 }

  // Each row begins with the color of its phase's line, and no two have the same.
  colors = all_between(body, "<polyline ", "/>").map(line => between(line, `stroke="`, `"`))
  expect Set.of(colors).size == @signals.size
  rows = table_rows(body)
  expect rows.map(row => between(row, "fill='", "'")) == colors

  expect rows.map(row => between(row, "</svg> ", "\n")) == List.filled_by(@signals.size, phase => {
    signal = @signals[phase]
    (size, at) = peak_of([signal], @shown())
    in_order = @shown().map(position => signal[position]).sorted()
    levels = [in_order[0], in_order[in_order.size - 1], signal[@pre_trigger]]
    figures = levels.map(level => @amps(level)).join(",")
    "{phase_names[phase]},{@amps(size)},{@ms(at)},{figures},{@mean(signal)}"
  })

  trip = page.trim_suffix("/compare")
  expect link_to(body, "Back to the trip") == "{trip}{@query_for(@shown())}"
  @check_moves(page, body)
}

fn Recording.check_csv(self, body: Str) {
  headings = phase_names[..@signals.size].map(name => "{name}_q15,{name}_amps").join(",")
  expect body.lines().join("\n") == "position,offset_ms,{headings}\n{@rows().join("\n")}"
}

fn Recording.check_sketch(self, svg: Str, phases: [Int]) {
  shown = @shown()
  (first, last, reach) = (shown[0], shown[shown.size - 1], max(peak_of(@signals, shown).0, 1))
  expect between(svg, "<title>", "<") == "Current in {phases.map(at => phase_names[at]).join(", ")}"
  expect all_between(svg, `points="`, `"`) == phases.map(phase => {
    shown.map(at => "{x_of(at, first, last)},{y_of(@signals[phase][at], reach)}").join(" ")
  })

  expect all_between(svg, "<circle ", " r=") == phases.map(phase => {
    at = peak_of([@signals[phase]], shown).1
    "cx=\"{x_of(at, first, last)}\" cy=\"{y_of(@signals[phase][at], reach)}\""
  })

  (from, to) = (@ns(first), @ns(last))
  times = ticks_of(from, to)
  tick_xs = times.map(time => x_of(time, from, to))
  var lines: List<Text> = [`x1="6" x2="1006" y1="116.0" y2="116.0"`]
  if shown.has(@pre_trigger) {
    x = x_of(@pre_trigger, first, last)
    lines.push("x1=\"{x}\" x2=\"{x}\" y1=\"26\" y2=\"206\"")
  }

  lines.push(`x1="6" x2="1006" y1="232" y2="232"`)
  for x in tick_xs { lines.push("x1=\"{x}\" x2=\"{x}\" y1=\"232\" y2=\"237\"") }
  expect all_between(svg, "<line ", " stroke") == lines
  expect all_between(between(svg, "<g ", "</g>"), `<text x="`, `"`) == tick_xs

  labels = all_between(svg, "<text ", "</text>").map(label => between(label, ">", "<"))
  expect labels[..4]
    == ["{@amps(reach)} A", "{@amps(-reach)} A", "{in_ms(from)} ms", "{in_ms(to)} ms"]
  expect labels[4..] == times.map(time => in_ms(time))
}

fn Recording.check_moves(self, page: Str, body: Str) {
  shown = @shown()
  (n, half_up) = (shown.size, (shown.size + 1) / 2)
  moves: List<(Text, List<Int>)> = [
    ("Zoom in", @centered(shown[n / 2], half_up)),
    ("Zoom out", @centered(shown[n / 2], 2 * n)),
    ("Earlier", @slid_in(shown[0] - half_up, n)),
    ("Later", @slid_in(shown[0] + half_up, n)),
    ("Around the trigger", @centered(@pre_trigger, 200)),
    ("Around the peak", @centered(peak_of(@signals, @every_position()).1, 200)),
    ("Whole capture", @every_position()),
  ]

  for (label, promised) in moves {
    expected: Text? = if promised == shown { none } else { "{page}{@query_for(promised)}" }
    expect link_to(body, label) == expected
  }
}

fn facts(body: Str) -> List<Text> {
  all_between(body, "<dt>", "</dd>").map(fact => fact.replace("</dt><dd>", ": "))
}
