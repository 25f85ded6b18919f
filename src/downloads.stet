// A trip's samples for offline analysis: unwound as CSV, or as the drive sent them.
import csv
import error
import server/attachments
import server/http { Request, SignedIn }
import server/sheets
import server/verbs { Verbs }
import ./amps
import ./capture { Capture }
import ./state { database }
import ./view { View }
import ./window_query { WindowQuery }

pub fn add_routes(edit router: http.Router<Text>) {
  router.stream("GET /trips/:id/samples.csv", send_samples)
  router.stream("GET /trips/:id/capture.json", send_raw_file)
}

// The file can run to tens of megabytes, so it's sent a row at a time. Each cell is a number, or a
// heading that starts with a letter or a digit, so none can run as a formula in a spreadsheet.
fn send_samples(
  _: SignedIn<Text>,
  edit out: http.Stream,
  request: Request,
  id: Str,
  query: WindowQuery,
) {
  view = View.open(:csv, request, id, query)
  download = http.bytes(200, sheets.content_type, []).as_attachment(csv_name(view))
  out.send_with(download, to => {
    var sheet = csv.Writer.for_programs(',')
    write_headings(edit sheet, view.unwound)
    for position in view.shown.first..=view.shown.last {
      write_row(edit sheet, view.unwound, position)
      to.add(sheet.take_text())
    }
  })
}

fn csv_name(view: View) -> Text {
  part: Text = if view.is_whole() { "" } else { "-{view.shown.first}-{view.shown.last}" }
  "{view.trip.drive}-{view.id}{part}.csv"
}

fn write_headings(edit sheet: csv.Writer, unwound: Capture) {
  sheet.write_cell("position")
  sheet.write_cell("offset_ms")
  for phase in unwound.phases {
    sheet.write_cell("{phase.name}_q15")
    sheet.write_cell("{phase.name}_amps")
  }

  sheet.end_row()
}

fn write_row(edit sheet: csv.Writer, unwound: Capture, position: Size) {
  sheet.write_cell("{position}")
  sheet.write_cell(unwound.offset_text(position))
  for phase in unwound.phases {
    sample = phase.samples[position]
    sheet.write_cell("{sample}")
    sheet.write_cell(amps.text(sample, unwound.full_scale))
  }

  sheet.end_row()
}

fn send_raw_file(_: SignedIn<Text>, edit out: http.Stream, request: Request, id: Str) {
  trip = error.found(database.state().trips.get(id))
  name = "{trip.drive}-{id}.json"
  attachments.send(request, database.upload_folder(), trip.file, "application/json", name, edit out)
}
