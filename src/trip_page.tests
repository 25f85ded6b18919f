import time
import server/scenarios { wait }
import ./examples { example_file, example_rows, from_to }
import ./reading { between, link_after, positions, table_rows }
import ./scenes { with_server, with_zoom_example }
import ./users { add_drive, follow, log_in, upload }

with scenarios

test "a trip's page has its samples in time order, its trigger and its peaks" {
  with_server(() => {
    admin = log_in("admin")
    id = upload(add_drive(admin, "pump"), example_file)

    // A later setting is only for later uploads.
    _ = admin.post("/drives/pump/pre-trigger", "pre_trigger=1", :form)
    body = admin.get("/trips/{id}").body
    expect table_rows(body) == example_rows
    expect body.contains("class='trigger'><td>2</td>") and body.count("class='trigger'") == 1
    expect between(body, "Peak current", "</a>").ends_with("#at-3'>50 A at 0.0625 ms")
    expect between(body, "Phase U", "</a>").ends_with("#at-3'>50 A at 0.0625 ms")
    expect between(body, "Phase V", "</a>").ends_with("#at-0'>12.5 A at -0.125 ms")
    expect body.count("<svg") == 2
    expect admin.get("/trips/unknown").status() == 404
  })
}

test "a window's page has its own rows and peaks, beside the trip's peaks" {
  with_zoom_example((reader, trip) => {
    body = reader.get("{trip}?from_ms=-0.2&to_ms=-0.0625").body
    rows: List<Text> = [
      "1,-0.1875,8192,12.5,-4096,-6.25",
      "2,-0.125,-8192,-12.5,8192,12.5",
      "3,-0.0625,1,0.00152587890625,0,0",
    ]
    expect table_rows(body) == rows and not body.contains("class='trigger'")
    expect body.contains("Positions 1 to 3, from -0.1875 ms to -0.0625 ms")
    expect between(body, "Peak current", "</a>").ends_with(">50 A at 0.125 ms")
    expect between(body, "Peak in this window", "</a>").ends_with("'#at-1'>12.5 A at -0.1875 ms")

    of_v = between(body, "Phase V", "<svg")
    expect between(of_v, "Peak ", "</a>").ends_with(">25 A at 0 ms")
    expect between(of_v, "Peak in this window", "</a>").ends_with("'#at-2'>12.5 A at -0.125 ms")
    expect body.count(">12.5 A<") == 2 and body.count(">-12.5 A<") == 2
    expect not body.contains("dash")

    expect link_after(body, "Peak current") == "{trip}#at-6"
    expect link_after(body, "<dt>Trigger") == "{trip}#at-4"
    expect follow(reader, body, "Download the samples (CSV)").lines()[1..].join(" ")
      == rows.join(" ")
    expect follow(reader, body, "Download the raw file") == examples.zoom_file
  })
}

test "a window may have one sample, or be open at either end" {
  with_zoom_example((reader, trip) => {
    lone = reader.get("{trip}?from_ms=-0.187499&to_ms=-0.062501").body
    expect positions(lone) == [2] and lone.count("<circle") == 2
    expect positions(reader.get("{trip}?from_ms=0.125&to_ms=").body) == from_to(6, 9)

    up_to_trigger = reader.get("{trip}?to_ms=0").body
    expect positions(up_to_trigger) == from_to(0, 4) and up_to_trigger.count("dasharray") == 2
    expect reader.get("{trip}?from_ms=-999&to_ms=999").body == reader.get(trip).body
  })
}

test "a trip was received when it first arrived, by the server's clock" {
  with_server(() => {
    admin = log_in("admin")
    pump = add_drive(admin, "pump")
    wait(10m)
    sent = Clock.now()
    id = upload(pump, example_file)
    answered = Clock.now()

    wait(10m)
    expect pump.post("/api/trips", example_file).status() == 200
    shown = between(admin.get("/trips/{id}").body, "Received</dt><dd>", "<")
    expect time.parse(shown) is some(received) and sent - 1ms < received <= answered
  })
}
