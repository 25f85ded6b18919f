// The page that shows one trip's capture.
import markup
import server/http { Request, SignedIn }
import server/page
import server/verbs { Verbs }
import ./amps
import ./capture { Capture }
import ./layout
import ./peak { Peak }
import ./sketch
import ./state { database, Trip }
import ./window

pub fn add_routes(edit router: http.Router<Text>) { router.stream("GET /trips/:id", send_trip) }

// The table can run to tens of megabytes, so it's sent a row at a time.
fn send_trip(_: SignedIn<Text>, edit out: http.Stream, request: Request, id: Str) {
  (trip, unwound) = database.read(request, state => state.trip_with_capture(id))
  page.send_with(edit out, 200, [], fill: to => {
    to.add(layout.opening("Trip of {trip.drive} at {trip.tripped_at}"))
    to.add(links(id))
    to.add(summary(trip, unwound))
    for at in 0..unwound.phases.size { to.add(phase_section(unwound, at)) }
    to.add(table_opening(unwound))
    for position in 0..unwound.length { to.add(row(unwound, position)) }
    to.add("</tbody></table>{layout.closing}")
  })
}

fn links(id: Str) -> Html {
  """
    <p><a href="/trips/{id}/compare">Compare the phases</a> ·
    <a href="/trips/{id}/samples.csv">Download the samples (CSV)</a> ·
    <a href="/trips/{id}/capture.json">Download the raw file</a></p>
    """
}

fn summary(trip: Trip, unwound: Capture) -> Html {
  """
    <dl>
    <dt>Peak current</dt><dd>{peak_link(unwound, peak.of_capture(unwound))}</dd>
    <dt>Full scale</dt><dd>{amps.text(32_768, unwound.full_scale)} A</dd>
    <dt>Samples</dt><dd>{unwound.length} per phase, {unwound.sample_period_ns} ns apart</dd>
    <dt>Trigger</dt><dd><a href="#at-{unwound.pre_trigger}">Position {unwound.pre_trigger}</a></dd>
    <dt>Received</dt><dd>{trip.received_at}</dd>
    </dl>
    <p>{sketch.legend}</p>
    """
}

fn phase_section(unwound: Capture, at: Int) -> Html {
  phase = unwound.phases[at]
  """
    <h2>Phase {phase.name}</h2>
    <p>Peak {peak_link(unwound, peak.of_samples(phase.samples))}</p>
    {sketch.draw(unwound, window.whole(unwound), [at])}
    """
}

// A peak's current and time, as a link to its row of the table.
fn peak_link(unwound: Capture, found: Peak) -> Html {
  current = amps.text(found.magnitude, unwound.full_scale)
  "<a href='#at-{found.position}'>{current} A at {unwound.offset_text(found.position)} ms</a>"
}

fn table_opening(unwound: Capture) -> Html {
  var headings: Html = ""
  for phase in unwound.phases {
    headings.add("<th>{phase.name} (Q15)</th><th>{phase.name} (A)</th>")
  }

  """
    <h2>Samples</h2>
    <table>
    <thead><tr><th>Position</th><th>From trigger (ms)</th>{headings}</tr></thead>
    <tbody>
    """
}

fn row(unwound: Capture, position: Size) -> Html {
  var cells: Html = "<td>{position}</td><td>{unwound.offset_text(position)}</td>"
  for phase in unwound.phases {
    sample = phase.samples[position]
    cells.add("<td>{sample}</td><td>{amps.text(sample, unwound.full_scale)}</td>")
  }

  if position == unwound.pre_trigger {
    return "<tr id='at-{position}' class='trigger'>{cells}</tr>\n"
  }

  "<tr id='at-{position}'>{cells}</tr>\n"
}
