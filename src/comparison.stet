// The page that compares a trip's phases, on one sketch and in one table.
import markup
import server/http { Request, Response, SignedIn }
import server/verbs { Verbs }
import ./amps
import ./capture { Capture }
import ./layout
import ./mean
import ./peak
import ./sketch
import ./view { View }
import ./window { Window }
import ./window_query { WindowQuery }

pub fn add_routes(edit router: http.Router<Text>) { router.read("GET /trips/:id/compare", compare) }

fn compare(_: SignedIn<Text>, request: Request, id: Str, query: WindowQuery) -> Response {
  view = View.open(:comparison, request, id, query)
  peaks: Html = if view.is_whole() { "" } else { "<dl>{view.peak_entries()}</dl>" }
  within = view.qualifier()
  every_phase = List.filled_by(view.unwound.phases.size, at => Int(at))
  layout.respond(
    "Phases of {view.trip.drive} at {view.trip.tripped_at}",
    """
      <p><a href="{view.address_of(:trip_page)}">Back to the trip</a></p>
      {peaks}
      {view.controls()}
      {view.legend()}
      {sketch.draw(view.unwound, view.shown, every_phase)}
      <table>
      <thead><tr><th>Phase</th><th>Peak{within} (A)</th><th>Time of peak{within} (ms)</th>
      <th>Lowest{within} (A)</th><th>Highest{within} (A)</th><th>At the trigger (A)</th>
      <th>Mean{within} (A)</th></tr></thead>
      <tbody>{every_phase.map(at => row(view.unwound, view.shown, at))}</tbody>
      </table>
      """,
  )
}

fn row(unwound: Capture, shown: Window, at: Int) -> Html {
  phase = unwound.phases[at]
  found = peak.of_phase_in_window(phase.samples, shown)
  lowest = shown.part_of(phase.samples).min() else panic("a window has samples")
  highest = shown.part_of(phase.samples).max() else panic("a window has samples")
  """
    <tr><td>{sketch.swatch(at)} {phase.name}</td>
    <td>{amps.text(found.magnitude, unwound.full_scale)}</td>
    <td>{unwound.offset_text(found.position)}</td>
    <td>{amps.text(lowest, unwound.full_scale)}</td>
    <td>{amps.text(highest, unwound.full_scale)}</td>
    <td>{amps.text(phase.samples[unwound.pre_trigger], unwound.full_scale)}</td>
    <td>{mean.of_phase_in_window(phase.samples, shown).amps_text(unwound.full_scale)}</td></tr>
    """
}
