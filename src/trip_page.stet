// The page that shows one trip's capture.
import markup
import server/http { Request, SignedIn }
import server/page
import server/verbs { Verbs }
import ./amps
import ./capture { Capture }
import ./layout
import ./peak
import ./sketch
import ./view { View }
import ./window_query { WindowQuery }

pub fn add_routes(edit router: http.Router<Text>) { router.stream("GET /trips/:id", send_trip) }

// The table can run to tens of megabytes, so it's sent a row at a time.
fn send_trip(
  _: SignedIn<Text>,
  edit out: http.Stream,
  request: Request,
  id: Str,
  query: WindowQuery,
) {
  view = View.open(:trip_page, request, id, query)
  page.send_with(edit out, 200, [], fill: to => {
    to.add(layout.opening("Trip of {view.trip.drive} at {view.trip.tripped_at}"))
    to.add(links(view))
    to.add(summary(view))
    for at in 0..view.unwound.phases.size { to.add(phase_section(view, at)) }
    to.add(table_opening(view.unwound))
    for position in view.shown.first..=view.shown.last { to.add(row(view.unwound, position)) }
    to.add("</tbody></table>{layout.closing}")
  })
}

fn links(view: View) -> Html {
  """
    <p><a href="{view.address_of(:comparison)}">Compare the phases</a> ·
    <a href="{view.address_of(:csv)}">Download the samples (CSV)</a> ·
    <a href="/trips/{view.id}/capture.json">Download the raw file</a></p>
    """
}

fn summary(view: View) -> Html {
  unwound = view.unwound
  """
    <dl>
    {view.peak_entries()}
    <dt>Full scale</dt><dd>{amps.full_scale_text(unwound.full_scale)} A</dd>
    <dt>Samples</dt><dd>{unwound.length} per phase, {unwound.sample_period_ns} ns apart</dd>
    <dt>Trigger</dt><dd><a href="{view.row_address(unwound.pre_trigger)}">Position {unwound.pre_trigger}</a></dd>
    <dt>Received</dt><dd>{view.trip.received_at}</dd>
    </dl>
    {view.controls()}
    {view.legend()}
    """
}

fn phase_section(view: View, at: Int) -> Html {
  phase = view.unwound.phases[at]
  var peaks: Html = "<p>Peak {view.peak_link(peak.of_phase(phase.samples))}</p>"
  if not view.is_whole() {
    peaks.add(
      "<p>Peak in this window {view.peak_link(peak.of_phase_in_window(phase.samples, view.shown))}</p>"
    )
  }

  """
    <h2>Phase {phase.name}</h2>
    {peaks}
    {sketch.draw(view.unwound, view.shown, [at])}
    """
}

fn table_opening(unwound: Capture) -> Html {
  var headings: Html = ""
  for phase in unwound.phases {
    headings.add("<th>{phase.name} (Q15)</th><th>{phase.name} (A)</th>")
  }

  """
    <h2>Samples</h2>
    <table>
    <thead><tr><th>Position</th><th>From trigger (ms)</th>{headings}</tr></thead>
    <tbody>
    """
}

fn row(unwound: Capture, position: Size) -> Html {
  var cells: Html = "<td>{position}</td><td>{unwound.offset_text(position)}</td>"
  for phase in unwound.phases {
    sample = phase.samples[position]
    cells.add("<td>{sample}</td><td>{amps.text(sample, unwound.full_scale)}</td>")
  }

  if position == unwound.pre_trigger {
    return "<tr id='at-{position}' class='trigger'>{cells}</tr>\n"
  }

  "<tr id='at-{position}'>{cells}</tr>\n"
}
