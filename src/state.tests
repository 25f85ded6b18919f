// These tests break each rule in `State.rules` on purpose. The routes never do, so nothing else
// would notice if a rule were weakened or removed.
import ./examples { capture_of }

// Returns the name of the rule that someone with this role would break by making the edit.
fn broken_rule(role: Int, make_edit: fn(edit State)) -> Text? {
  var before = State {}
  before.drives.insert("pump", Drive { pre_trigger: 2 })
  before.trips.insert("first", trip("first file"))
  before.captures.insert("first", capture_of([[1, 2, 3]]))
  var after = copy before, tx = saved_state.fake_tx("someone", Moment.epoch(), role: role)
  make_edit(edit after)
  saved_state.run_rules(before, after, edit tx)
  (tx.broken_rule?.text()).map(line => copy Str(line))
}

fn trip(contents: Str) -> Trip {
  Trip {
    drive: "pump",
    tripped_at: Moment.epoch(),
    received_at: Moment.epoch(),
    length: 3,
    full_scale: 50,
    peak: 3,
    file: attachments.fake_file(contents),
  }
}

test "only an admin changes a drive" {
  name: DriveName = each("pump", "fan")
  expect broken_rule(admin_role, state => state.drives.put(name, Drive { pre_trigger: 3 })) is none
  expect broken_rule(0, state => state.drives.put(name, Drive { pre_trigger: 3 }))
    == "only an admin changes a drive"
}

test "not even an admin can add a trip without the drive's key" {
  broken = broken_rule(admin_role, state => {
    state.trips.insert("second", trip("second file"))
    state.captures.insert("second", capture_of([[1, 2, 3]]))
  })

  expect broken == "a trip is added with its own drive's key"
}

test "a stored trip never changes" {
  rule = "a stored trip never changes"
  expect broken_rule(admin_role, state => state.trips.put("first", trip("other file"))) == rule
  expect broken_rule(admin_role, state => state.trips.remove("first")) == rule
  expect broken_rule(admin_role, state => state.captures.put("first", capture_of([[4, 5, 6]])))
    == rule
}

test "a capture isn't stored without its trip" {
  expect broken_rule(admin_role, state => state.captures.insert("second", capture_of([[1, 2, 3]])))
    == "a trip and its capture are stored together"
}
