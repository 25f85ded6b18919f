// Tests that go across every route.
import server/access_test { Customer }
import server/request_search
import server/scenarios { anonymous }
import server/two_worlds
import ./examples { example_at, example_file }
import ./reading { between }
import ./scenes { with_server }
import ./users { add_drive, add_engineer, log_in, upload }

with scenarios

test "each page is only for those who may see it" {
  with_server(() => {
    admin = log_in("admin")
    (ann, pump) = (add_engineer(admin, "ann"), add_drive(admin, "pump"))
    trip = "/trips/{upload(pump, example_file)}"
    for_engineers: List<Text> = ["/trips", "/drives", "/people", trip]
    for path in for_engineers + ["{trip}/compare", "{trip}/samples.csv", "{trip}/capture.json"] {
      expect ann.get(path).status() == 200
      expect pump.get(path).status() == 401 and anonymous().get(path).status() == 401
    }

    expect ann.get("/drives/pump/key").status() == 403
    expect ann.post("/api/trips", example_file).status() == 401
  })
}

test "a stranger may check the server's health, and is sent from / to the list" {
  with_server(() => {
    expect anonymous().get("/healthz").status() == 200
    home = anonymous().get("/")
    expect home.status() == 303 and home.header("location") == "/trips"
  })
}

// Everyone shares the drives and trips, so a "customer" here is just an engineer and a drive.
fn set_up(name: Str) -> Customer {
  admin = log_in("admin")
  (engineer, drive) = (add_engineer(admin, name), add_drive(admin, "{name}-pump"))
  trip = "/trips/{upload(drive, example_file)}"
  for view in ["", "/compare", "/samples.csv"] {
    _ = engineer.get("{trip}{view}?from_ms=0&to_ms=1&around=trigger")
  }

  _ = add_engineer(admin, "{name}-leaver")
  leaver = between(admin.get("/people").body, "{name}-leaver</td>", "/remove").cut_last('/').1
  _ = admin.post("/people/{leaver else panic("the page has their id")}/remove", "", :form)
  _ = admin.post("/drives/{name}-pump/pre-trigger", "pre_trigger=2", :form)
  _ = engineer.post("/password", "password={name}+password&new_password={name}+password", :form)
  Customer {
    people: [log_in(name), drive],
    staff: [admin],
    staff_only: ["POST /drives/*", "GET /drives/:name/key", "POST /people/*"],
    refused: [(drive, "/* except /api/trips /login /healthz /")],
  }
}

// This finds each route by itself, including any that's added later.
test "no route lets in a stranger, or lets an engineer or a drive do an admin's job" {
  set_time_limit(5m)
  access_test.run(with_server, set_up, [:shared("/*")])
}

// The other drive sends the same file, so it would learn of a repeat that wasn't its own.
test "neither a stranger nor another drive can tell that a drive has tripped" {
  set_time_limit(5m)
  two_worlds.run(with_server, worlds => {
    admin = log_in("admin")
    (pump, fan) = (add_drive(admin, "pump"), add_drive(admin, "fan"))

    // A server's first upload takes a few ms longer, and a trip's id has the time in it. This test
    // isn't about timing, so both worlds get that upload over with.
    _ = upload(fan, example_at("2027-02-04T00:00:00Z"))
    _ = worlds.secretly(
      owner: admin,
      outsiders: [fan, anonymous()],
      () => pump.post("/api/trips", example_file),
    )

    expect fan.post("/api/trips", example_file.replace(`"V"`, `"U"`)).status() == 400
    _ = upload(fan, example_file)
    worlds.also_get(["/trips?drive=pump"])
  })
}

// This sends thousands of generated requests.
test "no sequence of requests breaks a rule, panics or gets a 500" (seed: request_search.Seed) {
  request_search.run(with_server, seed, set_up)
}
