import server/scenarios
import ./examples { example_file }
import ./scenes {
  add_drive, between, follow, link_after, log_in, positions, table_rows, upload, with_server,
  with_zoom_example,
}

test "the phases are drawn together, and their figures are side by side" with scenarios {
  with_server(() => {
    admin = log_in("admin")
    id = upload(add_drive(admin, "pump"), example_file)
    expect admin.get("/trips/{id}").body.contains("/trips/{id}/compare")

    body = admin.get("/trips/{id}/compare").body
    expect body.count("<polyline") == 2
    expect table_rows(body) == [
      "{sketch.swatch(0).text()} U,50,0.0625,-50,49.99847412109375,25",
      "{sketch.swatch(1).text()} V,12.5,-0.125,-12.5,12.5,12.5",
    ]
    expect admin.get("/trips/unknown/compare").status() == 404
  })
}

test "a window's figures are its own and are headed so, apart from the trigger's" with scenarios {
  with_zoom_example((reader, trip) => {
    of_trip = reader.get("{trip}?from_ms=-0.2&to_ms=-0.0625").body
    body = follow(reader, of_trip, "Compare the phases")
    expect table_rows(body) == [
      "{sketch.swatch(0).text()} U,12.5,-0.1875,-12.5,12.5,25",
      "{sketch.swatch(1).text()} V,12.5,-0.125,-6.25,12.5,-25",
    ]
    for figure in ["Peak", "Lowest", "Highest"] {
      expect body.contains("<th>{figure} in this window (A)</th>")
    }

    expect body.contains("Positions 1 to 3, from -0.1875 ms to -0.0625 ms")
    expect between(body, "Peak current", "</a>").ends_with(">50 A at 0.125 ms")
    expect between(body, "Peak in this window", "</a>").ends_with(">12.5 A at -0.1875 ms")
    expect link_after(body, "Peak current") == "{trip}#at-6"
    expect link_after(body, "Peak in this window") == "{trip}?from_ms=-0.1875&to_ms=-0.0625#at-1"
    expect positions(follow(reader, body, "Back to the trip")) == [1, 2, 3]
  })
}
