// What both of a trip's pages say about their window, and their links.
import markup
import ./amps
import ./capture { Capture }
import ./peak { Peak }
import ./window { Move, Window }
import ./window_query

pub type Target = trip_page | comparison | csv

// One page of the trip with this id, which shows this window of its capture.
pub data View { page: Target, id: Str, unwound: read Capture, shown: Window }
  where shown.last < unwound.length

pub fn View.is_whole(self) -> Bool { @shown.is_whole(@unwound) }

// The address of the same window on another page, or in the CSV.
pub fn View.address_of(self, target: Target) -> Text { @address(target, @shown) }

fn View.address(self, target: Target, chosen: Window) -> Text {
  "{@path(target)}{window_query.text(@unwound, chosen)}"
}

fn View.path(self, target: Target) -> Href {
  match target {
    :trip_page => "/trips/{@id}"
    :comparison => "/trips/{@id}/compare"
    :csv => "/trips/{@id}/samples.csv"
  }
}

// The form that chooses a window, and the links that move it.
pub fn View.controls(self) -> Html {
  var links = List<Html>()
  for move in Move.all {
    moved = @shown.after(move, @unwound)
    if moved != @shown {
      links.push("<a href=\"{@address(@page, moved)}\">{move.label}</a>\n")
    }
  }

  (from, to) = (@unwound.offset_text(@shown.first), @unwound.offset_text(@shown.last))
  """
    <form action="{@path(@page)}">
      <label>From (ms) <input name="from_ms" type="number" step="any" value="{from}"></label>
      <label>To (ms) <input name="to_ms" type="number" step="any" value="{to}"></label>
      <button>Show</button>
    </form>
    <p class="moves">{links}</p>
    """
}

// The address of a row of the table, in this window if it has that row.
pub fn View.row_address(self, position: Size) -> Text {
  if @page is :trip_page and @shown.has(position) { return "#at-{position}" }
  "{@address(:trip_page, @shown.showing(@unwound, position))}#at-{position}"
}

// A peak's current and time, as a link to its row.
pub fn View.peak_link(self, found: Peak) -> Html {
  current = amps.text(found.magnitude, @unwound.full_scale)
  time = @unwound.offset_text(found.position)
  "<a href='{@row_address(found.position)}'>{current} A at {time} ms</a>"
}

// The entries of a <dl> for the trip's own peak and, if the window is partial, for that too.
pub fn View.summary(self) -> Html {
  of_trip: Html = "<dt>Peak current</dt><dd>{@peak_link(peak.of_capture(@unwound))}</dd>"
  if @is_whole() { return of_trip }
  (from, to) = (@unwound.offset_text(@shown.first), @unwound.offset_text(@shown.last))
  """
    <dt>Window</dt><dd>Positions {@shown.first} to {@shown.last}, from {from} ms to {to} ms</dd>
    {of_trip}
    <dt>Peak in this window</dt><dd>{@peak_link(peak.of_window(@unwound, @shown))}</dd>
    """
}

// What has to follow the name of any figure that's only the window's.
pub fn View.qualifier(self) -> Str {
  if @is_whole() { "" } else { " in this window" }
}

pub fn View.legend(self) -> Html {
  line: Str = if @shown.has(@unwound.pre_trigger) {
    "the dashed line is the trigger, and "
  } else {
    ""
  }

  "<p>In a sketch, {line}a dot marks a phase's peak{@qualifier()}.</p>"
}
