// These tests break each rule in `State.rules` on purpose. The routes never do, so nothing else
// would notice if a rule were weakened or removed.

// Returns whether the rules let someone with this role make the edit.
fn is_allowed(role: Int, make_edit: fn(edit State)) -> Bool {
  var before = State {}
  before.drives.insert("pump", Drive { pre_trigger: 2 })
  var after = copy before, tx = saved_state.fake_tx("someone", Moment.epoch(), role: role)
  make_edit(edit after)
  saved_state.run_rules(before, after, edit tx)
  tx.broken_rule is none
}

test "only an admin changes a drive" {
  name: DriveName = each("pump", "fan")
  expect is_allowed(admin_role, state => state.drives.put(name, Drive { pre_trigger: 3 }))
  expect not is_allowed(0, state => state.drives.put(name, Drive { pre_trigger: 3 }))
}
