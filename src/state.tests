// These tests break each rule in `State.rules` on purpose. The mutations never do, so nothing else
// would notice if a rule were weakened or removed. The same works for a rule that you add.

// Returns whether the rules let `user_id` make this edit.
fn is_allowed(user_id: Str, role: Int = 0, make_edit: fn(edit State)) -> Bool {
  before = State {}
  var after = copy before, tx = saved_state.fake_tx(user_id, Moment.epoch(), role)
  make_edit(edit after)
  saved_state.run_rules(before, after, edit tx)
  tx.broken_rule is none  // It's an Error, whose text() is the rule's message, or else its name.
}

test "only the desk can change someone else's account" {
  account = Account { name: "Ann", email: none }
  expect is_allowed("ann", db => db.accounts.put("ann", account))
  expect not is_allowed("bo", db => db.accounts.put("ann", account))
  expect is_allowed("bo", Role.staff.rank(), db => db.accounts.put("ann", account))
}

test "only the desk keeps the cubbies and the directory" {
  cubby = Cubby { label: "A1", capacity: 2 }
  expect is_allowed("clerk", Role.staff.rank(), db => db.cubbies.put("a1", cubby))
  expect not is_allowed("ann", db => db.cubbies.put("a1", cubby))

  resident = Resident { given_name: "Di", surname: "Wu", unit: "4D" }
  expect is_allowed("clerk", Role.staff.rank(), db => db.residents.put("di", resident))
  expect not is_allowed("ann", db => db.residents.put("di", resident))
}
