// These tests break each rule in `State.rules` on purpose. The routes never do, so nothing else
// would notice if a rule were weakened or removed.
import server/http { SignedIn }
import server/members
import server/saved_state_disk
import server/scenarios
import server/verbs { Verbs }
import ./examples { capture_of, file_of }
import ./scenes { serve_stand_in, with_server_of }
import ./users { add_drive, log_in, register_drive }

// Returns the name of the rule that someone with this role would break by making the edit.
fn broken_rule(role: Int, make_edit: fn(edit State)) -> Text? {
  broken_in(saved_state.fake_tx("someone", Moment.epoch(), role: role), make_edit)
}

fn broken_in(take tx: Tx, make_edit: fn(edit State)) -> Text? {
  var before = State {}
  drive_names: List<DriveName> = ["pump", "pump2", "PUMP", "keyless", "fan"]
  for name in drive_names { before.drives.insert(name, Drive { pre_trigger: 1 }) }
  before.trips.insert("first", trip("first file"))
  before.captures.insert("first", capture_of([[1, 2, 3]]))
  var after = copy before
  make_edit(edit after)
  saved_state.run_rules(before, after, edit tx)
  (tx.broken_rule?.text()).map(line => copy Str(line))
}

// A trip whose capture is [[1, 2, 3]].
fn trip(contents: Str) -> Trip {
  Trip {
    drive: "pump",
    tripped_at: Moment.epoch(),
    received_at: Moment.epoch(),
    length: 3,
    full_scale: 50,
    peak: 3,
    file: attachments.fake_file(contents),
  }
}

test "only an admin changes a drive" {
  name: DriveName = each("pump", "new")
  expect broken_rule(admin_role, state => state.drives.put(name, Drive { pre_trigger: 3 })) is none
  expect broken_rule(0, state => state.drives.put(name, Drive { pre_trigger: 3 }))
    == "only an admin changes a drive"
}

test "not even an admin can add a trip without the drive's key" {
  broken = broken_rule(admin_role, state => {
    state.trips.insert("second", trip("second file"))
    state.captures.insert("second", capture_of([[1, 2, 3]]))
  })

  expect broken == "a trip is added with its own drive's key"
}

test "a stored trip never changes" {
  rule = "a stored trip never changes"
  expect broken_rule(admin_role, state => state.trips.put("first", trip("other file"))) == rule
  expect broken_rule(admin_role, state => state.trips.remove("first")) == rule
  expect broken_rule(admin_role, state => state.captures.put("first", capture_of([[4, 5, 6]])))
    == rule
}

test "a capture isn't stored without its trip" {
  expect broken_rule(admin_role, state => state.captures.insert("second", capture_of([[1, 2, 3]])))
    == "a trip and its capture are stored together"
}

test "a trip isn't stored without its capture" {
  expect broken_rule(admin_role, state => state.trips.insert("second", trip("second file")))
    == "a trip and its capture are stored together"
}

// The key's rule comes last, so a sound trip breaks only that one.
fn broken_by_adding(new: Trip, unwound: Capture) -> Text? {
  broken_rule(admin_role, state => {
    state.trips.insert("second", new)
    state.captures.insert("second", unwound)
  })
}

test "a trip has its capture's length, full scale and peak" {
  rule = "a trip has its capture's length, full scale and peak"
  (sound, unwound) = (trip("second file"), capture_of([[1, 2, 3]]))
  expect broken_by_adding(Trip { ..sound, length: 4 }, unwound) == rule
  expect broken_by_adding(Trip { ..sound, full_scale: 51 }, unwound) == rule
  expect broken_by_adding(Trip { ..sound, peak: each(2, 4) }, unwound) == rule
  expect broken_by_adding(sound, capture_of([[1, 2, 3], [0, -4, 0]])) == rule
}

test "a trip is received at the server's time" {
  late = Trip { ..trip("second file"), received_at: Moment.epoch() + 1s }
  expect broken_by_adding(late, capture_of([[1, 2, 3]]))
    == "a trip is received at the server's time"
}

test "a new trip's trigger is at its drive's pre-trigger count" {
  rule = "a new trip's trigger is at its drive's pre-trigger count"
  longer = Trip { ..trip("second file"), length: 4 }
  expect broken_by_adding(longer, capture.unwind(file_of([[0, 1, 2, 3]], 0, 2), 2)) == rule
  expect broken_by_adding(Trip { ..longer, drive: "unknown" }, capture_of([[0, 1, 2, 3]])) == rule
}

test "not even an admin can remove a drive" {
  expect broken_rule(admin_role, state => state.drives.remove("fan")) == "a drive is never removed"
}

// Only a server can issue keys, so this test needs one. Its route says which rule the caller would
// break by adding a trip to any drive.
fn serve_with_rule_route() {
  options = saved_state.Options { members: members.Options { token_transport: :cookie } }
  with saved_state.Store = saved_state_disk.open(database, options) {
    serve_stand_in(admin_role, router => {
      router.with(http.Options { caller_kinds: ["_", "team_key"] }, group => {
        group.read("GET /broken-rule/:drive", try_adding_trip)
      })
    })
  }
}

fn try_adding_trip(caller: SignedIn<Text>, drive: DriveName) -> http.Response {
  var tx = saved_state.fake_tx(caller.id, Moment.epoch(), role: caller.role)
  tx.members = copy database.members().value
  broken = broken_in(tx, state => {
    state.trips.insert("second", Trip { ..trip("second file"), drive })
    state.captures.insert("second", capture_of([[1, 2, 3]]))
  })

  http.text(200, broken else "none")
}

test "one drive's key can't add a trip to another drive" with scenarios {
  with_server_of(serve_with_rule_route, () => {
    admin = log_in("admin")
    (pump, fan) = (add_drive(admin, "pump"), add_drive(admin, "fan"))
    _ = add_drive(admin, "pump2")
    register_drive(admin, "keyless")

    rule = "a trip is added with its own drive's key"
    expect pump.get("/broken-rule/pump").body == "none"
    expect fan.get("/broken-rule/fan").body == "none"
    for other in ["fan", "pump2", "PUMP", "keyless"] {
      expect pump.get("/broken-rule/{other}").body == rule
    }

    expect admin.get("/broken-rule/pump").body == rule
  })
}
