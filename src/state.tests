// These tests break each rule in `State.rules` on purpose. The mutations never do, so nothing else
// would notice if a rule were weakened or removed.

// Returns whether the rules let this user make this edit, starting from a State in which Ann is in
// room 301.
fn is_allowed(user_id: Str, role: Role, make_edit: fn(edit State)) -> Bool {
  var before = State {}
  before.stays.insert("ann", Private("ann", Stay { room: "301" }))
  var after = copy before, tx = saved_state.fake_tx(user_id, Moment.epoch(), role.rank())
  make_edit(edit after)
  saved_state.run_rules(before, after, edit tx)
  tx.broken_rule is none
}

test "only staff can set someone else's name" {
  expect is_allowed("ann", :guest, current => current.names.put("ann", "Ann"))
  expect not is_allowed("bo", :guest, current => current.names.put("ann", "Ann"))
  expect is_allowed("mei", :staff, current => current.names.put("ann", "Ann"))
}

test "a stay belongs to its guest" {
  stay = Stay { room: "302" }
  expect not is_allowed("mei", :staff, current => current.stays.put("bo", Private("ann", stay)))
}

test "only staff can check a guest in or out" {
  bos_stay = Private("bo", Stay { room: "302" })
  expect is_allowed("mei", :staff, current => current.stays.put("bo", bos_stay))
  expect not is_allowed("bo", :guest, current => current.stays.put("bo", bos_stay))
  expect is_allowed("mei", :staff, current => current.stays.remove("ann"))
  expect not is_allowed("ann", :guest, current => current.stays.remove("ann"))
}
