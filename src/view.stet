// What both of a trip's pages say about their window, and their links.
import markup
import ./amps
import ./capture { Capture }
import ./peak { Peak }
import ./window { Window }
import ./window_query

pub table Target | suffix: Str {
  trip_page      | ""
  comparison     | "/compare"
  csv            | "/samples.csv"
}

// One page of the trip with this id, which shows this window of its capture.
pub data View { page: Target, id: Str, unwound: read Capture, shown: Window }
  where shown.last < unwound.length

pub fn View.is_whole(self) -> Bool { @shown.is_whole(@unwound) }

// The address of the same window on another page, or in the CSV.
pub fn View.address_of(self, target: Target) -> Text { @address(target, @shown) }

fn View.address(self, target: Target, chosen: Window) -> Text {
  "/trips/{@id}{target.suffix}{window_query.text(@unwound, chosen)}"
}

// The address of a row of the table, in this window if it has that row.
pub fn View.row_address(self, position: Size) -> Text {
  if @page is :trip_page and @shown.has(position) { return "#at-{position}" }
  "{@address(:trip_page, @shown.showing(@unwound, position))}#at-{position}"
}

// A peak's current and time, as a link to its row.
pub fn View.peak_link(self, found: Peak) -> Html {
  current = amps.text(found.magnitude, @unwound.full_scale)
  time = @unwound.offset_text(found.position)
  "<a href='{@row_address(found.position)}'>{current} A at {time} ms</a>"
}

// The entries of a <dl> for the trip's own peak and, if the window is partial, for that too.
pub fn View.summary(self) -> Html {
  of_trip: Html = "<dt>Peak current</dt><dd>{@peak_link(peak.of_capture(@unwound))}</dd>"
  if @is_whole() { return of_trip }
  (from, to) = (@unwound.offset_text(@shown.first), @unwound.offset_text(@shown.last))
  """
    <dt>Window</dt><dd>Positions {@shown.first} to {@shown.last}, from {from} ms to {to} ms</dd>
    {of_trip}
    <dt>Peak in this window</dt><dd>{@peak_link(peak.of_window(@unwound, @shown))}</dd>
    """
}

// What has to follow the name of any figure that's only the window's.
pub fn View.qualifier(self) -> Str {
  if @is_whole() { "" } else { " in this window" }
}

pub fn View.legend(self) -> Html {
  line: Str = if @shown.has(@unwound.pre_trigger) {
    "the dashed line is the trigger, and "
  } else {
    ""
  }

  "<p>In a sketch, {line}a dot marks a phase's peak{@qualifier()}.</p>"
}
