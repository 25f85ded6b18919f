// The page that compares a trip's phases, on one sketch and in one table.
import markup
import server/http { Request, Response, SignedIn }
import server/verbs { Verbs }
import ./amps
import ./capture { Capture }
import ./layout
import ./peak
import ./sketch
import ./state { database }
import ./window

pub fn add_routes(edit router: http.Router<Text>) { router.read("GET /trips/:id/compare", compare) }

fn compare(_: SignedIn<Text>, request: Request, id: Str) -> Response {
  (trip, unwound) = database.read(request, state => state.trip_with_capture(id))
  every_phase = List.filled_by(unwound.phases.size, at => Int(at))
  layout.respond(
    "Phases of {trip.drive} at {trip.tripped_at}",
    """
      <p><a href="/trips/{id}">Back to the trip</a></p>
      <p>{sketch.legend}</p>
      {sketch.draw(unwound, window.whole(unwound), every_phase)}
      <table>
      <thead><tr><th>Phase</th><th>Peak (A)</th><th>Time of peak (ms)</th>
      <th>Lowest (A)</th><th>Highest (A)</th><th>At the trigger (A)</th></tr></thead>
      <tbody>{every_phase.map(at => row(unwound, at))}</tbody>
      </table>
      """,
  )
}

fn row(unwound: Capture, at: Int) -> Html {
  phase = unwound.phases[at]
  found = peak.of_samples(phase.samples)
  lowest = phase.samples.min() else panic("a phase has samples")
  highest = phase.samples.max() else panic("a phase has samples")
  """
    <tr><td>{sketch.swatch(at)} {phase.name}</td>
    <td>{amps.text(found.magnitude, unwound.full_scale)}</td>
    <td>{unwound.offset_text(found.position)}</td>
    <td>{amps.text(lowest, unwound.full_scale)}</td>
    <td>{amps.text(highest, unwound.full_scale)}</td>
    <td>{amps.text(phase.samples[unwound.pre_trigger], unwound.full_scale)}</td></tr>
    """
}
