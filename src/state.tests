// These tests break each rule on purpose. The mutations never do, so nothing else would notice if a
// rule were weakened or removed.

// There are six red bands.
fn sample_state() -> State {
  var sample = State {}
  sample.stock[:red] = 6
  sample
}

// Returns the name of the first rule that this edit breaks, or "" if it's allowed. The user "lead"
// is a lead, and the others are field workers.
fn broken_rule(user_id: Str, make_edit: fn(edit State)) -> Text {
  before = sample_state()
  role = if user_id == "lead" { Role.lead } else { Role.worker }
  var after = copy before, tx = saved_state.fake_tx(user_id, Moment.epoch(), role.rank())
  make_edit(edit after)
  saved_state.run_rules(before, after, edit tx)
  if tx.broken_rule is some(rule) { "{rule.text()}" } else { "" }
}

test "only a lead can set someone else's name" {
  expect broken_rule(each("ann", "lead"), db => db.names.put("ann", "Ann")) == ""
  expect broken_rule("bo", db => db.names.put("ann", "Ann")).contains("someone else's name")
}

test "only a lead changes the stock" {
  count = each(5, 7)
  expect broken_rule("lead", db => { db.stock[:red] = count }) == ""
  expect broken_rule("ann", db => { db.stock[:red] = count }).contains("changes the stock")
}
