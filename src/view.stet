// A trip's two pages and its CSV: how each is opened, what the pages say about their window, and
// their links.
import markup
import server/http { Request }
import ./amps
import ./capture { Capture }
import ./peak { Peak }
import ./state { database, Trip }
import ./window { Move, Window }
import ./window_query { WindowQuery }

pub type Target = trip_page | comparison | csv

// A page or the CSV of the trip with this id, which shows this window of its capture.
pub data View { target: Target, id: Text, trip: Trip, unwound: Capture, shown: Window }
  where shown.last < unwound.length

// Fails with 404 if there's no such trip, and otherwise with 400 if the window is bad or empty.
pub fn View.open(target: Target, request: Request, id: Str, query: WindowQuery) -> View {
  (trip, unwound) = database.read(request, state => state.trip_with_capture(id))
  shown = query.window_of(unwound)
  View { target, id, trip, unwound, shown }
}

pub fn View.is_whole(self) -> Bool { @shown.is_whole(@unwound) }

// The address of the same window on another page, or in the CSV.
pub fn View.address_of(self, target: Target) -> Text { @address(target, @shown) }

fn View.address(self, target: Target, chosen: Window) -> Text {
  "{@path(target)}{window_query.text(@unwound, chosen)}"
}

fn View.path(self, target: Target) -> Href {
  match target {
    :trip_page => "/trips/{@id}"
    :comparison => "/trips/{@id}/compare"
    :csv => "/trips/{@id}/samples.csv"
  }
}

// The form that chooses a window, and the links that move it.
pub fn View.controls(self) -> Html {
  var links = List<Html>()
  for move in Move.all {
    moved = @shown.after(move, @unwound)
    if moved != @shown {
      links.push("<a href=\"{@address(@target, moved)}\">{move.label}</a>\n")
    }
  }

  (from, to) = @shown.times_text(@unwound)
  """
    <form action="{@path(@target)}">
      <label>From (ms) <input name="from_ms" type="number" step="any" value="{from}"></label>
      <label>To (ms) <input name="to_ms" type="number" step="any" value="{to}"></label>
      <button>Show</button>
    </form>
    <p class="moves">{links}</p>
    """
}

// The address of a row of the table, in this window if it has that row.
pub fn View.row_address(self, position: Size) -> Text {
  if @target is :trip_page and @shown.has(position) { return "#at-{position}" }
  "{@address(:trip_page, @shown.showing(@unwound, position))}#at-{position}"
}

// A peak's current and time, as a link to its row.
pub fn View.peak_link(self, found: Peak) -> Html {
  current = amps.text(found.magnitude, @unwound.full_scale)
  time = @unwound.offset_text(found.position)
  "<a href='{@row_address(found.position)}'>{current} A at {time} ms</a>"
}

// The entries of a <dl> for the trip's own peak and, if the window is partial, for that too.
pub fn View.peak_entries(self) -> Html {
  of_trip: Html = "<dt>Peak current</dt><dd>{@peak_link(peak.of_capture(@unwound))}</dd>"
  if @is_whole() { return of_trip }
  (from, to) = @shown.times_text(@unwound)
  """
    <dt>Window</dt><dd>Positions {@shown.first} to {@shown.last}, from {from} ms to {to} ms</dd>
    {of_trip}
    <dt>Peak in this window</dt><dd>{@peak_link(peak.of_capture_in_window(@unwound, @shown))}</dd>
    """
}

// What has to follow the name of any figure that's only the window's.
pub fn View.qualifier(self) -> Str {
  if @is_whole() { "" } else { " in this window" }
}

pub fn View.legend(self) -> Html {
  line: Str = if @shown.has(@unwound.pre_trigger) {
    "the dashed line is the trigger, and "
  } else {
    ""
  }

  "<p>In a sketch, {line}a dot marks a phase's peak{@qualifier()}.</p>"
}
