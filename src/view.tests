import server/scenarios { TestClient }
import ./examples { from_to }
import ./reading { between, link_to, positions, tick_labels }
import ./scenes { with_zoom_example }
import ./users { follow }

with scenarios

// The positions that a link leads to. It has to stay on the same kind of page.
fn destination(reader: TestClient, body: Str, label: Str) -> List<Int>? {
  _ = try link_to(body, label)
  reached = follow(reader, body, label)
  expect between(reached, "<h1>", "</h1>") == between(body, "<h1>", "</h1>")
  is_comparison = reached.contains("<h1>Phases of")
  positions(if is_comparison { follow(reader, reached, "Back to the trip") } else { reached })
}

const to_whole_capture: [Str; 3] = ["Around the trigger", "Around the peak", "Whole capture"]

test "each link moves the window as it says, on either page" {
  page = each("", "/compare")
  with_zoom_example((reader, trip) => {
    body = reader.get("{trip}{page}?from_ms=-0.2&to_ms=-0.0625").body
    expect destination(reader, body, "Zoom in") == from_to(1, 2)
    expect destination(reader, body, "Zoom out") == from_to(0, 5)
    expect destination(reader, body, "Earlier") == from_to(0, 2)
    expect destination(reader, body, "Later") == from_to(3, 5)
    for label in to_whole_capture { expect destination(reader, body, label) == from_to(0, 9) }
  })
}

test "a link that would change nothing is left out" {
  page = each("", "/compare")
  with_zoom_example((reader, trip) => {
    whole = reader.get("{trip}{page}").body
    expect destination(reader, whole, "Zoom in") == from_to(3, 7)
    expect between(whole, `class="moves"`, "</p>").count("<a ") == 1

    lone = reader.get("{trip}{page}?from_ms=-0.187499&to_ms=-0.062501").body
    expect link_to(lone, "Zoom in") is none and destination(reader, lone, "Later") == from_to(3, 3)
    expect link_to(reader.get("{trip}{page}?from_ms=0.125&to_ms=").body, "Later") is none
    expect link_to(reader.get("{trip}{page}?to_ms=0").body, "Earlier") is none
  })
}

test "the form is for the same page, and starts with the times that are shown" {
  page = each("", "/compare")
  with_zoom_example((reader, trip) => {
    body = reader.get("{trip}{page}?from_ms=-0.2&to_ms=-0.0625").body
    form = between(body, "<form action=\"{trip}{page}\">", "</form>")
    expect between(form, `name="from_ms"`, ">").ends_with(`value="-0.1875"`)
    expect between(form, `name="to_ms"`, ">").ends_with(`value="-0.0625"`)
  })
}

test "a sketch has ticks, whether it's whole or not" {
  page = each("", "/compare")
  with_zoom_example((reader, trip) => {
    for (query, labels) in [
      ("", "-0.2 -0.1 0 0.1 0.2 0.3"),
      ("from_ms=-0.2&to_ms=-0.0625", "-0.18 -0.16 -0.14 -0.12 -0.1 -0.08"),
      ("from_ms=-0.187499&to_ms=-0.062501", "-0.125"),
    ] {
      expect tick_labels(reader.get("{trip}{page}?{query}").body) == labels
    }
  })
}
