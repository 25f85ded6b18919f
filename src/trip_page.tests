import tasks
import time
import server/scenarios { power_loss, start, wait }
import ./examples { example_at, example_file }
import ./scenes { add_drive, between, listed, log_in, table_rows, upload, with_server }

with scenarios

const example_rows: List<Text> = [
  "0,-0.125,0,0,-8192,-12.5",
  "1,-0.0625,1,0.00152587890625,0,0",
  "2,0,16384,25,8192,12.5",
  "3,0.0625,-32768,-50,2,0.0030517578125",
  "4,0.125,32767,49.99847412109375,-1,-0.00152587890625",
]

test "a trip's page has its samples in time order, its trigger and its peaks" {
  with_server(() => {
    admin = log_in("admin")
    id = upload(add_drive(admin, "pump"), example_file)

    // A later setting is only for later uploads.
    _ = admin.post("/drives/pump/pre-trigger", "pre_trigger=1", :form)
    body = admin.get("/trips/{id}").body
    expect table_rows(body) == example_rows
    expect body.contains("class='trigger'><td>2</td>") and body.count("class='trigger'") == 1
    expect between(body, "Peak current", "</a>").ends_with("#at-3'>50 A at 0.0625 ms")
    expect between(body, "Phase U", "</a>").ends_with("#at-3'>50 A at 0.0625 ms")
    expect between(body, "Phase V", "</a>").ends_with("#at-0'>12.5 A at -0.125 ms")
    expect body.count("<svg") == 2
    expect admin.get("/trips/unknown").status() == 404
  })
}

test "a trip was received when it first arrived, by the server's clock" {
  with_server(() => {
    admin = log_in("admin")
    pump = add_drive(admin, "pump")
    wait(10m)
    sent = Clock.now()
    id = upload(pump, example_file)
    answered = Clock.now()

    wait(10m)
    expect pump.post("/api/trips", example_file).status() == 200
    shown = between(admin.get("/trips/{id}").body, "Received</dt><dd>", "<")
    expect time.parse(shown) is some(received) and sent - 1ms < received <= answered
  })
}

// This runs many times, with a crash, a power loss, a full disk or a failed sync at each write.
test "whatever fails, an accepted trip is kept whole, and a retry doesn't store it twice" {
  set_time_limit(5m)
  with_server(() => {
    admin = log_in("admin")
    pump = add_drive(admin, "pump")
    files = [example_at("2027-02-04T00:00:00Z"), example_at("2027-02-03T00:00:00Z")]
    replies = simulate(() => tasks.map_index(2, at => pump.post("/api/trips", files[at])))

    saved = listed(admin, "")
    for reply in replies {
      if reply.end is :status(201) { expect saved.has(reply.text_at("id")) }
    }

    // Only an upload whose outcome the drive wasn't told may or may not have been stored.
    rejected = replies.count(reply => reply.end is :status(400..=499 | 507))
    expect saved.size <= 2 - rejected

    ids = files.map(file => pump.post("/api/trips", file).text_at("id"))
    power_loss()
    start([])
    expect listed(admin, "") == ids
    for at, id in ids {
      expect table_rows(admin.get("/trips/{id}").body) == example_rows
      expect admin.get("/trips/{id}/capture.json").body == files[at]
    }
  })
}
