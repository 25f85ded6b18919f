import json
import server/scenarios
import ./examples { example_file }
import ./reading { all_between, between, link_after, positions, table_rows }
import ./scenes { with_server, with_zoom_example }
import ./users { add_drive, follow, log_in, upload }

test "the phases are drawn together, and their figures are side by side" with scenarios {
  with_server(() => {
    admin = log_in("admin")
    id = upload(add_drive(admin, "pump"), example_file)
    expect admin.get("/trips/{id}").body.contains("/trips/{id}/compare")

    body = admin.get("/trips/{id}/compare").body
    expect body.count("<polyline") == 2
    expect table_rows(body) == [
      "{sketch.swatch(0).text()} U,50,0.0625,-50,49.99847412109375,25,5",
      "{sketch.swatch(1).text()} V,12.5,-0.125,-12.5,12.5,12.5,0.00030517578125",
    ]
    expect admin.get("/trips/unknown/compare").status() == 404
  })
}

test "a window's figures are its own and are headed so, apart from the trigger's" with scenarios {
  with_zoom_example((reader, trip) => {
    of_trip = reader.get("{trip}?from_ms=-0.2&to_ms=-0.0625").body
    body = follow(reader, of_trip, "Compare the phases")
    expect table_rows(body) == [
      "{sketch.swatch(0).text()} U,12.5,-0.1875,-12.5,12.5,25,0.00152587890625 / 3",
      "{sketch.swatch(1).text()} V,12.5,-0.125,-6.25,12.5,-25,6.25 / 3",
    ]
    for figure in ["Peak", "Lowest", "Highest", "Mean"] {
      expect body.contains("<th>{figure} in this window (A)</th>")
    }

    expect body.contains("Positions 1 to 3, from -0.1875 ms to -0.0625 ms")
    expect between(body, "Peak current", "</a>").ends_with(">50 A at 0.125 ms")
    expect between(body, "Peak in this window", "</a>").ends_with(">12.5 A at -0.1875 ms")
    expect link_after(body, "Peak current") == "{trip}#at-6"
    expect link_after(body, "Peak in this window") == "{trip}?from_ms=-0.1875&to_ms=-0.0625#at-1"
    expect positions(follow(reader, body, "Back to the trip")) == [1, 2, 3]
  })
}

// The table's last column, from its heading down.
fn last_column(body: Str) -> List<Text> {
  headings = all_between(body, "<th>", "</th>")
  cells = table_rows(body).map(row => copy (row.cut_last(',').1 else panic("a row has cells")))
  headings.last_items(1) + cells
}

test "the last column is the whole capture's mean, however that's asked for" with scenarios {
  query = each("", "?from_ms=-999&to_ms=999")
  with_zoom_example((reader, trip) => {
    body = reader.get("{trip}/compare{query}").body
    expect all_between(body, "<th>", "</th>") == [
      "Phase", "Peak (A)", "Time of peak (ms)", "Lowest (A)", "Highest (A)", "At the trigger (A)",
      "Mean (A)",
    ]
    expect table_rows(body) == [
      "{sketch.swatch(0).text()} U,50,0.125,-50,49.99847412109375,25,3.124847412109375",
      "{sketch.swatch(1).text()} V,25,0,-25,25,-25,-1.09344482421875",
    ]
  })
}

test "a window's mean counts just its own samples" with scenarios {
  (query, of_u, of_v) = each(
    ("from_ms=-0.2&to_ms=-0.125", "0", "3.125"),
    ("to_ms=0", "5.00030517578125", "-3.7493896484375"),
    ("from_ms=0.125&to_ms=0.125", "-50", "25"),
    // U's samples add up to a multiple of 3, but V's decimal would never end.
    ("from_ms=-0.125&to_ms=0", "4.16717529296875", "-12.5 / 3"),
  )

  with_zoom_example((reader, trip) => {
    expect last_column(reader.get("{trip}/compare?{query}").body)
      == ["Mean in this window (A)", of_u, of_v]
  })
}

// Ten cycles, each of 160 samples of 8192 and then 160 of `low`.
fn square_wave(name: Str, low: Int) -> Text {
  samples = List.filled_by(3200, at => if at % 320 < 160 { 8192 } else { low })
  json.object().put("name", name).put("samples", samples).finish()
}

test "every sample counts, even where the sketch is thinned" with scenarios {
  file = `{"tripped_at":"2027-01-07T08:00:00Z","sample_period_ns":62500,"full_scale_amps":50,`
    + `"write_index":0,"trigger_index":1600,"phases":`
    + "[{square_wave("U", -8192)},{square_wave("V", 0)}]}"
  with_server(() => {
    admin = log_in("admin")
    fan = add_drive(admin, "fan", pre_trigger: 1600)
    page = "/trips/{upload(fan, file)}/compare"
    expect last_column(admin.get(page).body) == ["Mean (A)", "0", "6.25"]
    expect last_column(admin.get("{page}?from_ms=-20&to_ms=-0.0625").body)
      == ["Mean in this window (A)", "0", "6.25"]
  })
}
