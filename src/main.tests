// Tests that go across every route.
import server/access_test { Customer }
import server/request_search
import server/scenarios { anonymous }
import ./examples { example_file }
import ./scenes { add_drive, add_engineer, between, log_in, upload, with_server }

with scenarios

test "each page is only for those who may see it" {
  with_server(() => {
    admin = log_in("admin")
    (ann, pump) = (add_engineer(admin, "ann"), add_drive(admin, "pump"))
    trip = "/trips/{upload(pump, example_file)}"
    for_engineers: List<Text> = ["/trips", "/drives", "/people", trip]
    for path in for_engineers + ["{trip}/compare", "{trip}/samples.csv", "{trip}/capture.json"] {
      expect ann.get(path).status() == 200
      expect pump.get(path).status() == 401 and anonymous().get(path).status() == 401
    }

    expect ann.get("/drives/pump/key").status() == 403
    expect ann.post("/api/trips", example_file).status() == 401
  })
}

// Everyone shares the drives and trips, so a "customer" here is just an engineer and a drive.
fn set_up(name: Str) -> Customer {
  admin = log_in("admin")
  (engineer, drive) = (add_engineer(admin, name), add_drive(admin, "{name}-pump"))
  _ = upload(drive, example_file)
  _ = add_engineer(admin, "{name}-leaver")
  leaver = between(admin.get("/people").body, "{name}-leaver</td>", "/remove").cut_last('/').1
  _ = admin.post("/people/{leaver else panic("the page has their id")}/remove", "", :form)
  _ = admin.post("/drives/{name}-pump/pre-trigger", "pre_trigger=2", :form)
  _ = engineer.post("/password", "password={name}+password&new_password={name}+password", :form)
  Customer {
    people: [log_in(name), drive],
    staff: [admin],
    staff_only: ["POST /drives/*", "GET /drives/:name/key", "POST /people/*"],
    refused: [(drive, "/* except /api/trips /login /healthz /")],
  }
}

// This finds each route by itself, including any that's added later.
test "no route lets in a stranger, or lets an engineer or a drive do an admin's job" {
  set_time_limit(5m)
  access_test.run(with_server, set_up, [:shared("/*")])
}

// This sends thousands of generated requests.
test "no sequence of requests breaks a rule, panics or gets a 500" (seed: request_search.Seed) {
  request_search.run(with_server, seed, set_up)
}
