// Tests that go across every route, and tests of the quotas.
import tasks
import server/access_test { Customer }
import server/request_search
import server/scenarios { anonymous, count_files_containing, kill, start }
import server/two_worlds
import ./examples { example_at, example_file, made_distinct }
import ./reading { between }
import ./scenes { with_server, with_server_of }
import ./users { add_drive, add_engineer, issue_key, listed, log_in, stored_trips, upload }

with scenarios

test "each page is only for those who may see it" {
  with_server(() => {
    admin = log_in("admin")
    (ann, pump) = (add_engineer(admin, "ann"), add_drive(admin, "pump"))
    trip = "/trips/{upload(pump, example_file)}"
    for_engineers: List<Text> = ["/trips", "/drives", "/people", trip]
    for path in for_engineers + ["{trip}/compare", "{trip}/samples.csv", "{trip}/capture.json"] {
      expect ann.get(path).status() == 200
      expect pump.get(path).status() == 401 and anonymous().get(path).status() == 401
    }

    expect ann.get("/drives/pump/key").status() == 403
    expect ann.post("/api/trips", example_file).status() == 401
  })
}

test "a stranger may check the server's health, and is sent from / to the list" {
  with_server(() => {
    expect anonymous().get("/healthz").status() == 200
    home = anonymous().get("/")
    expect home.status() == 303 and home.header("location") == "/trips"
  })
}

// Everyone shares the drives and trips, so a "customer" here is just an engineer and a drive.
fn set_up(name: Str) -> Customer {
  admin = log_in("admin")
  (engineer, drive) = (add_engineer(admin, name), add_drive(admin, "{name}-pump"))
  trip = "/trips/{upload(drive, example_file)}"
  for view in ["", "/compare", "/samples.csv"] {
    _ = engineer.get("{trip}{view}?from_ms=0&to_ms=1&around=trigger")
  }

  _ = add_engineer(admin, "{name}-leaver")
  leaver = between(admin.get("/people").body, "{name}-leaver</td>", "/remove").cut_last('/').1
  _ = admin.post("/people/{leaver else panic("the page has their id")}/remove", "", :form)
  _ = admin.post("/drives/{name}-pump/pre-trigger", "pre_trigger=2", :form)
  _ = engineer.post("/password", "password={name}+password&new_password={name}+password", :form)
  Customer {
    people: [log_in(name), drive],
    staff: [admin],
    staff_only: ["POST /drives/*", "GET /drives/:name/key", "POST /people/*"],
    refused: [(drive, "/* except /api/trips /login /healthz /")],
  }
}

// This finds each route by itself, including any that's added later.
test "no route lets in a stranger, or lets an engineer or a drive do an admin's job" {
  set_time_limit(5m)
  access_test.run(with_server, set_up, [:shared("/*")])
}

// The other drive sends the same file, so it would learn of a repeat that wasn't its own.
test "neither a stranger nor another drive can tell that a drive has tripped" {
  set_time_limit(5m)
  two_worlds.run(with_server, worlds => {
    admin = log_in("admin")
    (pump, fan) = (add_drive(admin, "pump"), add_drive(admin, "fan"))

    // A server's first upload takes a few ms longer, and a trip's id has the time in it. This test
    // isn't about timing, so both worlds get that upload over with.
    _ = upload(fan, example_at("2027-02-04T00:00:00Z"))
    _ = worlds.secretly(
      owner: admin,
      outsiders: [fan, anonymous()],
      () => pump.post("/api/trips", example_file),
    )

    expect fan.post("/api/trips", example_file.replace(`"V"`, `"U"`)).status() == 400
    _ = upload(fan, example_file)
    worlds.also_get(["/trips?drive=pump"])
  })
}

// This sends thousands of generated requests.
test "no sequence of requests breaks a rule, panics or gets a 500" (seed: request_search.Seed) {
  request_search.run(with_server, seed, set_up)
}

expect store_options.files.max_bytes_per_owner == 16 * 1024 * 1024 * 1024
expect store_options.files.max_files_per_owner == 100_000

// Each has quotas that leave room for two of the example files, and the status of a third.
const small_quotas: List<(attachments.Options, Int)> = [
  (attachments.Options { max_bytes_per_owner: 2 * example_file.size }, 403),
  (attachments.Options { max_files_per_owner: 2 }, 507),
]

fn with_quotas(files: attachments.Options, scene: fn()) {
  with_server_of(() => serve(saved_state.Options { ..store_options, files }), scene)
}

test "an upload past its drive's quota stores nothing" {
  (quotas, refusal) = each(small_quotas)
  with_quotas(quotas, () => {
    admin = log_in("admin")
    (pump, fan) = (add_drive(admin, "pump"), add_drive(admin, "fan"))

    // Neither a bad file nor a repeat uses up any of the quota.
    expect pump.post("/api/trips", example_file.replace(`"V"`, `"U"`)).status() == 400
    first = upload(pump, example_file)
    expect pump.post("/api/trips", example_file).status() == 200
    second = upload(pump, example_at("2027-02-04T04:05:06Z"))

    // A phase's name is in both the raw file and the stored capture. The shorter sample makes up
    // for the longer name.
    third = made_distinct(example_file, 1).replace(`"V"`, `"Third"`)
    expect third.size == example_file.size
    expect pump.post("/api/trips", third).status() == refusal
    expect listed(admin, "") == [second, first] and count_files_containing("Third") == 0

    // A drive that missed its reply can still learn that its trip was stored.
    again = pump.post("/api/trips", example_file)
    expect again.status() == 200 and again.text_at("id") == first

    // The quota is the drive's own, so it outlasts a restart and a new key.
    kill()
    start([])
    expect issue_key(admin, "pump").post("/api/trips", third).status() == refusal
    expect listed(admin, "") == [second, first] and count_files_containing("Third") == 0
    _ = upload(fan, third)
    expect count_files_containing("Third") >= 2
  })
}

test "two uploads at once can't both take the last of a quota" {
  (quotas, refusal) = each(small_quotas)
  with_quotas(quotas, () => {
    admin = log_in("admin")
    pump = add_drive(admin, "pump")
    _ = upload(pump, example_file)
    files = [example_at("2027-02-04T04:05:06Z"), example_at("2027-02-05T04:05:06Z")]
    replies = simulate(only: [], () => tasks.map_index(2, at => pump.post("/api/trips", files[at])))
    expect replies.map(reply => reply.status()).sorted() == [201, refusal]
    expect stored_trips(admin).size == 2
  })
}
