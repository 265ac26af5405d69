// These tests break each rule in `State.rules` on purpose. The mutations never do, so nothing else
// would notice if a rule were weakened or removed.

fn estate_of(executor_id: Str, name: Name = "Edith") -> Private<Estate> {
  Private(executor_id, Estate { family: Family(name) })
}

// Returns whether the rules let `user_id` make this edit, when Ann is the executor of estate 1.
fn is_allowed(user_id: Str, make_edit: fn(edit State)) -> Bool {
  var before = State {}
  before.estates.insert("1", estate_of("ann"))
  var after = copy before, tx = saved_state.fake_tx(user_id, Moment.epoch())
  make_edit(edit after)
  saved_state.run_rules(before, after, edit tx)
  tx.broken_rule is none
}

test "nobody can set someone else's name" {
  expect is_allowed("ann", db => db.names.put("ann", "Ann"))
  expect not is_allowed("bo", db => db.names.put("ann", "Ann"))
}

test "only its executor can change an estate" {
  user_id = each("ann", "bo", "")
  is_executor = user_id == "ann"
  expect is_allowed(user_id, db => db.estates.put("1", estate_of("ann", "Edie"))) == is_executor
  expect is_allowed(user_id, db => db.estates.put("2", estate_of("ann"))) == is_executor
  expect is_allowed(user_id, db => db.estates.remove("1")) == is_executor
  expect not is_allowed(user_id, db => db.estates.put("1", estate_of("bo")))
}
