// These tests break each rule on purpose. The mutations never do, so nothing else would notice if a
// rule were weakened or removed.

// Returns whether the rules let this person make the edit.
fn is_allowed(user_id: Str, role: Role, make_edit: fn(edit State)) -> Bool {
  before = State {}
  var after = copy before, tx = saved_state.fake_tx(user_id, Moment.epoch(), role.rank())
  make_edit(edit after)
  saved_state.run_rules(before, after, edit tx)
  tx.broken_rule is none
}

test "only a manager can set someone else's name" {
  expect is_allowed("hugo", :host, db => db.names.put("hugo", "Hugo"))
  expect not is_allowed("hugo", :host, db => db.names.put("mora", "Mora"))
  expect is_allowed("mora", :manager, db => db.names.put("hugo", "Hugo"))
}

test "only an owner can change the menu" {
  wine = Gesture { name: "Wine", cost: 30 }
  expect is_allowed("olga", :owner, db => db.gestures.put("wine", wine))
  expect not is_allowed("mora", :manager, db => db.gestures.put("wine", wine))
}
