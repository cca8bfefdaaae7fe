// These tests break each rule in `State.rules` on purpose. The mutations never do, so nothing else
// would notice if a rule were weakened or removed.

fn workshop() -> State {
  var db = State {}
  db.models.insert("w70", Model { name: "W-70" })
  db
}

// Returns the name of the first rule that this edit to the workshop breaks.
fn broken_rule(user_id: Str, role: Role, make_edit: fn(edit State)) -> Text? {
  before = workshop()
  var after = copy before, tx = saved_state.fake_tx(user_id, Moment.epoch(), role.rank())
  make_edit(edit after)
  saved_state.run_rules(before, after, edit tx)
  tx.broken_rule.map(error => "{error.text()}")
}

test "only the chief can set someone else's name" {
  expect broken_rule("ann", :rescuer, db => db.names.put("ann", "Ann")) is none
  expect broken_rule("bo", :chief, db => db.names.put("ann", "Ann")) is none
  expect broken_rule("bo", :mechanic, db => db.names.put("ann", "Ann"))
    == "only the chief can set someone else's name"
}

test "only the chief keeps the list of models" {
  (id, model) = (each("w70", "bg4"), Model { name: "BG4" })
  expect broken_rule("ann", :chief, db => db.models.put(id, model)) is none
  expect broken_rule("ann", :mechanic, db => db.models.put(id, model))
    == "only the chief keeps the list of models"
}
