// These tests break each rule on purpose. The mutations never do, so nothing else would notice if a
// rule were weakened or removed.
import ../share/combinations { bands }

// There are six red bands and four blue, and Ann has reserved RR-RB.
fn sample_state() -> State {
  var sample = State {}
  sample.stock[:red] = 6
  sample.stock[:blue] = 4
  force_reserve(edit sample, "anns", "RR-RB", "ann")
  sample
}

// Saves a reservation without any of the mutation's checks.
fn force_reserve(edit db: State, id: Str, code: Str, holder_id: Str) {
  reservation = Reservation { combination: bands(code), holder_id, reserved_at: Moment.epoch() }
  db.reservations.put(id, reservation)
}

// Returns the name of the first rule that this edit breaks, or "" if it's allowed. The user "lead"
// is a lead, and the others are field workers.
fn broken_rule(user_id: Str, make_edit: fn(edit State)) -> Text {
  before = sample_state()
  role = if user_id == "lead" { Role.lead } else { Role.worker }
  var after = copy before, tx = saved_state.fake_tx(user_id, Moment.epoch(), role.rank())
  make_edit(edit after)
  saved_state.run_rules(before, after, edit tx)
  if tx.broken_rule is some(rule) { "{rule.text()}" } else { "" }
}

test "only a lead can set someone else's name" {
  expect broken_rule(each("ann", "lead"), db => db.names.put("ann", "Ann")) == ""
  expect broken_rule("bo", db => db.names.put("ann", "Ann")).contains("someone else's name")
}

test "only a lead changes the stock" {
  count = each(5, 7)
  expect broken_rule("lead", db => { db.stock[:red] = count }) == ""
  expect broken_rule("ann", db => { db.stock[:red] = count }).contains("changes the stock")
}

test "only its holder or a lead ends a reservation" {
  expect broken_rule(each("ann", "lead"), db => db.reservations.remove("anns")) == ""
  expect broken_rule("bo", db => db.reservations.remove("anns")).contains("ends a reservation")
}

test "a reservation is made by its holder, and never altered" {
  rule = "made by its holder"
  expect broken_rule("bo", db => force_reserve(edit db, "new", "BB-RB", "bo")) == ""
  expect broken_rule(each("bo", "lead"), db => force_reserve(edit db, "new", "BB-RB", "ann"))
    .contains(rule)
  expect broken_rule("ann", db => force_reserve(edit db, "anns", "BB-RB", "ann")).contains(rule)
  expect broken_rule("lead", db => force_reserve(edit db, "anns", "RR-RB", "lead")).contains(rule)
}

test "a reservation differs from all others in two positions" {
  code = each("RR-RB", "BR-RB", "RR-BB")
  expect broken_rule("bo", db => force_reserve(edit db, "new", code, "bo"))
    .contains("two positions")
}

test "the reservations never need more bands than remain" {
  expect broken_rule("bo", db => force_reserve(edit db, "new", "BB-BB", "bo"))
    .contains("more bands")
  expect broken_rule("lead", db => { db.stock[:red] = 3 }) == ""
  expect broken_rule("lead", db => { db.stock[:red] = 2 }).contains("more bands")
}
