// The page where engineers browse trips by drive and date.
import error
import markup
import time
import server/http { Request, SignedIn }
import server/page
import server/store
import server/verbs { Verbs }
import ./amps
import ./layout
import ./state { database, DriveName, every_drive, State, Trip }

const rows_per_read = 500

pub fn add_routes(edit router: http.Router<Text>) { router.stream("GET /trips", send_list) }

// Which of a trip's times the list's order and dates go by: the drive's, or the server's.
table TimeKind | label: Str {
  tripped      | "Time of trip"
  received     | "Time received"
}

// The dates are in UTC, and both are included.
data Filter is http.Query { drive: DriveName?, from: time.Date?, to: time.Date?, by: TimeKind? }

fn Filter.time_kind(self) -> TimeKind { @by else :tripped }

// Each batch is a new read, so a slow browser doesn't hold on to an old version of the store.
fn send_list(caller: SignedIn<Text>, edit out: http.Stream, request: Request, filter: Filter) {
  drives = database.read(request, state => state.drives.all().keys())
  if filter.drive is some(name) and not drives.has(name) {
    fail error.not_found("There's no drive with that name.")
  }

  page.send_with(edit out, 200, [], fill: to => {
    to.add(layout.opening("Trips"))
    to.add(filter_form(filter, drives))
    to.add(table_opening)
    var cursor = "", count = 0
    loop {
      batch = database.read(request, state => matching(state, filter, cursor))

      // The library would take up to 30 s to notice, and this batch may have newer trips.
      if database.members().get(caller.id) is none { fail error.new(401) }
      for (id, trip) in batch.items { to.add(row(id, trip)) }
      count += batch.items.size
      cursor = batch.next else break
    }

    to.add("</tbody></table><p>{count.with_noun("trip", "trips")}</p>{layout.closing}")
  })
}

// Returns the next batch of trips and their ids, newest first.
fn matching(state: State, filter: Filter, cursor: Str) -> store.Page<(Text, Trip)> {
  drive: Text = filter.drive else every_drive
  var trips = match filter.time_kind() {
    :tripped => state.trips.all_by(it => it.drive_and_time).under(drive)
    :received => state.trips.all_by(it => it.drive_and_receipt).under(drive)
  }

  if filter.from is some(first) { trips = trips.from((drive, first)) }
  if filter.to is some(last) { trips = trips.through((drive, last)) }
  trips.reversed().page(cursor, rows_per_read, (id, trip) => (id, trip))
}

fn filter_form(filter: Filter, drives: [DriveName]) -> Html {
  options = drives.map(name => drive_option(name, filter.drive == name))
  kinds = TimeKind.all.map(kind => time_option(kind, filter.time_kind() == kind))
  """
    <form action="/trips">
      <label>Drive <select name="drive"><option value="">All drives</option>{options}</select></label>
      <label>From <input name="from" type="date" value="{date_value(filter.from)}"></label>
      <label>To <input name="to" type="date" value="{date_value(filter.to)}"></label>
      <label>Dates and order by <select name="by">{kinds}</select></label>
      <button>Show</button>
    </form>
    """
}

fn drive_option(name: Str, is_chosen: Bool) -> Html {
  "<option selected={is_chosen}>{name}</option>"
}

fn time_option(kind: TimeKind, is_chosen: Bool) -> Html {
  "<option selected={is_chosen} value=\"{kind.name}\">{kind.label}</option>"
}

fn date_value(chosen: time.Date?) -> Text { chosen.map(date => "{date}") else "" }

const table_opening: Html = """
  <table>
  <thead><tr><th>Tripped at (UTC)</th><th>Drive</th><th>Samples per phase</th><th>Peak (A)</th><th>Received (UTC)</th><th>Zoom</th></tr></thead>
  <tbody>
  """

fn row(id: Str, trip: Trip) -> Html {
  """
    <tr><td><a href="/trips/{id}">{trip.tripped_at}</a></td><td>{trip.drive}</td>
    <td>{trip.length}</td><td>{amps.text(trip.peak, trip.full_scale)}</td><td>{trip.received_at}</td>
    <td><a href="/trips/{id}?around=trigger">Around the trigger</a></td></tr>
    """
}
