// These tests break each rule in `State.rules` on purpose. The mutations never do, so nothing else
// would notice if a rule were weakened or removed.

// Returns whether the rules let `user_id` make this edit, starting from a State that has one
// area.
fn is_allowed(user_id: Str, role: Int = 0, make_edit: fn(edit State)) -> Bool {
  var before = State {}
  before.areas.insert("dogger", Area { name: "Dogger Bank", allowance: 100 })
  var after = copy before, tx = saved_state.fake_tx(user_id, Moment.epoch(), role)
  make_edit(edit after)
  saved_state.run_rules(before, after, edit tx)
  tx.broken_rule is none  // It's an Error, whose text() is the rule's message, or else its name.
}

test "only a coordinator can set someone else's name" {
  expect is_allowed("ann", current => current.names.put("ann", "Ann"))
  expect not is_allowed("bo", current => current.names.put("ann", "Ann"))
  expect is_allowed("bo", Role.coordinator.rank(), current => current.names.put("ann", "Ann"))
}

test "only a coordinator sets the areas and allowances" {
  louder = Area { name: "Dogger Bank", allowance: 500 }
  expect is_allowed("cora", Role.coordinator.rank(), current => current.areas.put("dogger", louder))
  expect not is_allowed("ann", current => current.areas.put(each("dogger", "new"), louder))
  expect not is_allowed("ann", current => current.areas.remove("dogger"))
}
