// These tests break each rule in `State.rules` on purpose. The mutations never do, so nothing else
// would notice if a rule were weakened or removed.

const batch = Batch { code: "B1", variety: "Deli × AVROS", guarantee: 90 }

fn sample_state() -> State {
  var sample = State {}
  sample.batches.insert("b1", batch)
  sample
}

// Returns the rule that stops this user from making an edit, or "" if none does.
fn broken_rule(user_id: Str, make_edit: fn(edit State)) -> Text {
  before = sample_state()
  role = Role.from_name(user_id) else :buyer
  var after = copy before, tx = saved_state.fake_tx(user_id, Moment.epoch(), role.rank())
  make_edit(edit after)
  saved_state.run_rules(before, after, edit tx)
  if tx.broken_rule is some(rule) { "{rule.text()}" } else { "" }
}

test "only staff can set someone else's name" {
  expect broken_rule(each("ann", "clerk"), db => db.names.put("ann", "Ann")) == ""
  expect broken_rule("bo", db => db.names.put("ann", "Ann"))
    == "only staff can set someone else's name"
}

test "only staff keep the garden's records" {
  rule = "only staff keep the garden's records"
  other = Batch { ..batch, code: "B2" }
  expect broken_rule(each("clerk", "manager"), db => db.batches.put("b2", other)) == ""
  expect broken_rule("ann", db => db.batches.put(each("b1", "b2"), other)) == rule

  nursery = Private("east", Nursery { name: "East", region: "" })
  expect broken_rule("clerk", db => db.nurseries.put("east", nursery)) == ""
  expect broken_rule("ann", db => db.nurseries.put("east", nursery)) == rule
  expect broken_rule("ann", db => db.buyers.put("ann", "west")) == rule
}
