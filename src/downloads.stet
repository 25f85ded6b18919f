// A trip's samples for offline analysis: unwound as CSV, or as the drive sent them.
import csv
import error
import server/attachments
import server/http { Request, Response, SignedIn }
import server/sheets
import server/verbs { Verbs }
import ./amps
import ./capture { Capture }
import ./state { database }

pub fn add_routes(edit router: http.Router<Text>) {
  router.with(http.Options { cpu: 5s }, group => group.read("GET /trips/:id/samples.csv", samples))
  router.stream("GET /trips/:id/capture.json", send_raw_file)
}

fn samples(_: SignedIn<Text>, request: Request, id: Str) -> Response {
  database.read(request, state => {
    (trip, unwound) = state.trip_with_capture(id)
    sheets.download("{trip.drive}-{id}.csv", sheet_of(unwound))
  })
}

// Each cell is a number, or a heading that starts with a letter or a digit, so none can run as a
// formula in a spreadsheet.
fn sheet_of(unwound: Capture) -> csv.Writer {
  var sheet = csv.Writer.for_programs(',')
  sheet.write_cell("position")
  sheet.write_cell("offset_ms")
  for phase in unwound.phases {
    sheet.write_cell("{phase.name}_q15")
    sheet.write_cell("{phase.name}_amps")
  }

  sheet.end_row()
  for position in 0..unwound.length {
    sheet.write_cell("{position}")
    sheet.write_cell(unwound.offset_text(position))
    for phase in unwound.phases {
      sample = phase.samples[position]
      sheet.write_cell("{sample}")
      sheet.write_cell(amps.text(sample, unwound.full_scale))
    }

    sheet.end_row()
  }

  sheet
}

fn send_raw_file(_: SignedIn<Text>, edit out: http.Stream, request: Request, id: Str) {
  trip = error.found(database.state().trips.get(id))
  name = "{trip.drive}-{id}.json"
  attachments.send(request, database.upload_folder(), trip.file, "application/json", name, edit out)
}
