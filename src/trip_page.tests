import tasks
import time
import server/scenarios { power_loss, start, wait }
import ./examples { example_at, example_file, from_to }
import ./reading { between, link_after, positions, table_rows }
import ./scenes { with_server, with_zoom_example }
import ./users { add_drive, follow, listed, log_in, upload }

with scenarios

const example_rows: List<Text> = [
  "0,-0.125,0,0,-8192,-12.5",
  "1,-0.0625,1,0.00152587890625,0,0",
  "2,0,16384,25,8192,12.5",
  "3,0.0625,-32768,-50,2,0.0030517578125",
  "4,0.125,32767,49.99847412109375,-1,-0.00152587890625",
]

test "a trip's page has its samples in time order, its trigger and its peaks" {
  with_server(() => {
    admin = log_in("admin")
    id = upload(add_drive(admin, "pump"), example_file)

    // A later setting is only for later uploads.
    _ = admin.post("/drives/pump/pre-trigger", "pre_trigger=1", :form)
    body = admin.get("/trips/{id}").body
    expect table_rows(body) == example_rows
    expect body.contains("class='trigger'><td>2</td>") and body.count("class='trigger'") == 1
    expect between(body, "Peak current", "</a>").ends_with("#at-3'>50 A at 0.0625 ms")
    expect between(body, "Phase U", "</a>").ends_with("#at-3'>50 A at 0.0625 ms")
    expect between(body, "Phase V", "</a>").ends_with("#at-0'>12.5 A at -0.125 ms")
    expect body.count("<svg") == 2
    expect admin.get("/trips/unknown").status() == 404
  })
}

test "a window's page has its own rows and peaks, beside the trip's peaks" {
  with_zoom_example((reader, trip) => {
    body = reader.get("{trip}?from_ms=-0.2&to_ms=-0.0625").body
    rows: List<Text> = [
      "1,-0.1875,8192,12.5,-4096,-6.25",
      "2,-0.125,-8192,-12.5,8192,12.5",
      "3,-0.0625,1,0.00152587890625,0,0",
    ]
    expect table_rows(body) == rows and not body.contains("class='trigger'")
    expect body.contains("Positions 1 to 3, from -0.1875 ms to -0.0625 ms")
    expect between(body, "Peak current", "</a>").ends_with(">50 A at 0.125 ms")
    expect between(body, "Peak in this window", "</a>").ends_with("'#at-1'>12.5 A at -0.1875 ms")

    of_v = between(body, "Phase V", "<svg")
    expect between(of_v, "Peak ", "</a>").ends_with(">25 A at 0 ms")
    expect between(of_v, "Peak in this window", "</a>").ends_with("'#at-2'>12.5 A at -0.125 ms")
    expect body.count(">12.5 A<") == 2 and body.count(">-12.5 A<") == 2
    expect not body.contains("dash")

    expect link_after(body, "Peak current") == "{trip}#at-6"
    expect link_after(body, "<dt>Trigger") == "{trip}#at-4"
    expect follow(reader, body, "Download the samples (CSV)").lines()[1..].join(" ")
      == rows.join(" ")
    expect follow(reader, body, "Download the raw file") == examples.zoom_file
  })
}

test "a window may have one sample, or be open at either end" {
  with_zoom_example((reader, trip) => {
    lone = reader.get("{trip}?from_ms=-0.187499&to_ms=-0.062501").body
    expect positions(lone) == [2] and lone.count("<circle") == 2
    expect positions(reader.get("{trip}?from_ms=0.125&to_ms=").body) == from_to(6, 9)

    up_to_trigger = reader.get("{trip}?to_ms=0").body
    expect positions(up_to_trigger) == from_to(0, 4) and up_to_trigger.count("dasharray") == 2
    expect reader.get("{trip}?from_ms=-999&to_ms=999").body == reader.get(trip).body
  })
}

test "a trip was received when it first arrived, by the server's clock" {
  with_server(() => {
    admin = log_in("admin")
    pump = add_drive(admin, "pump")
    wait(10m)
    sent = Clock.now()
    id = upload(pump, example_file)
    answered = Clock.now()

    wait(10m)
    expect pump.post("/api/trips", example_file).status() == 200
    shown = between(admin.get("/trips/{id}").body, "Received</dt><dd>", "<")
    expect time.parse(shown) is some(received) and sent - 1ms < received <= answered
  })
}

// This runs many times, with a crash, a power loss, a full disk or a failed sync at each write.
test "whatever fails, an accepted trip is kept whole, and a retry doesn't store it twice" {
  set_time_limit(5m)
  with_server(() => {
    admin = log_in("admin")
    pump = add_drive(admin, "pump")
    files = [example_at("2027-02-04T00:00:00Z"), example_at("2027-02-03T00:00:00Z")]
    replies = simulate(() => tasks.map_index(2, at => pump.post("/api/trips", files[at])))

    saved = listed(admin, "")
    for reply in replies {
      if reply.end is :status(201) { expect saved.has(reply.text_at("id")) }
    }

    // Only an upload whose outcome the drive wasn't told may or may not have been stored.
    rejected = replies.count(reply => reply.end is :status(400..=499 | 507))
    expect saved.size <= 2 - rejected

    ids = files.map(file => pump.post("/api/trips", file).text_at("id"))
    power_loss()
    start([])
    expect listed(admin, "") == ids
    for at, id in ids {
      expect table_rows(admin.get("/trips/{id}").body) == example_rows
      expect admin.get("/trips/{id}/capture.json").body == files[at]
    }
  })
}
