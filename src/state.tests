// These tests break each rule on purpose. The mutations never do, so nothing else would notice if a
// rule were weakened or removed.
import ../share/combinations { bands }
import ../share/sightings { states }

// There are six red bands and four blue, and Ann has reserved RR-RB. She has also fitted GG-YY,
// and BR-BB, which has died.
fn sample_state() -> State {
  var sample = State {}
  sample.stock[:red] = 6
  sample.stock[:blue] = 4
  force_reserve(edit sample, "anns", "RR-RB", "ann")
  force_add(edit sample, "fitted", bird("GG-YY", "ann"))
  force_add(edit sample, "retired", bird("BR-BB", "ann", :dead))
  sample.held_back.put(("ann", "old"), a_held_back())
  sample.history.put(("anns", "1"), event(:fitted, "ann"))
  sample.history.put(("fitted", "1"), event(:fitted, "ann"))
  sample
}

fn event(happening: Happening, user_id: Str) -> Event {
  Event { happening, user_id, at: Moment.epoch() }
}

fn a_held_back(code: Str = "KK-WW") -> HeldBack {
  HeldBack { combination: bands(code), lead_id: "lead", at: Moment.epoch() }
}

fn bird(code: Str, holder_id: Text?, status: Status = :active) -> Bird {
  profile = Profile { species: :unknown, sex: :unknown, ring: none, banded_on: none }
  Bird { combination: bands(code), holder_id, profile, status }
}

fn force_add(edit db: State, id: Str, added: Bird) {
  db.birds.put(id, added)
  db.field_notes.put(id, Private("team", FieldNotes { place: "", remarks: "" }))
}

// Turns Ann's reservation into this bird, and leaves this many red bands.
fn force_fit(edit db: State, fitted: Bird, red: Size) {
  db.reservations.remove("anns")
  force_add(edit db, "anns", fitted)
  db.stock[:red] = red
  db.stock[:blue] = 3
}

// Saves a reservation without any of the mutation's checks.
fn force_reserve(edit db: State, id: Str, code: Str, holder_id: Str) {
  reservation = Reservation { combination: bands(code), holder_id, reserved_at: Moment.epoch() }
  db.reservations.put(id, reservation)
}

// Ends Ann's reservation, and leaves this person a warning.
fn force_hold_back(edit db: State, warned_id: Str, released: HeldBack) {
  db.reservations.remove("anns")
  db.held_back.put((warned_id, "anns"), released)
}

// Returns the name of the first rule that this edit breaks, or "" if it's allowed. The user "lead"
// is a lead, and the others are field workers. `told` is what they write in the history.
fn broken_rule(user_id: Str, make_edit: fn(edit State), told: (Text, Happening)? = none) -> Text {
  broken_rule_after(sample_state(), user_id, make_edit, told)
}

fn broken_rule_after(
  before: State,
  user_id: Str,
  make_edit: fn(edit State),
  told: (Text, Happening)?,
) -> Text {
  role = if user_id == "lead" { Role.lead } else { Role.worker }
  var after = copy before, tx = saved_state.fake_tx(user_id, Moment.epoch(), role.rank())
  make_edit(edit after)
  if told is some((subject, happening)) {
    after.history.put((subject, "2"), event(happening, user_id))
  }

  saved_state.run_rules(before, after, edit tx)
  if tx.broken_rule is some(rule) { "{rule.text()}" } else { "" }
}

test "only a lead can set someone else's name" {
  expect broken_rule(each("ann", "lead"), db => db.names.put("ann", "Ann")) == ""
  expect broken_rule("bo", db => db.names.put("ann", "Ann")).contains("someone else's name")
}

fn recounts_red(count: Size) -> Text {
  broken_rule(
    "lead",
    db => { db.stock[:red] = count },
    told: (the_stock, :recounted(:red, 6, count)),
  )
}

fn bo_reserves(code: Str) -> Text {
  broken_rule(
    "bo",
    db => force_reserve(edit db, "new", code, "bo"),
    told: ("new", :reserved(bands(code))),
  )
}

fn lead_enters(entered: Bird) -> Text {
  broken_rule("lead", db => force_add(edit db, "new", entered), told: ("new", :entered))
}

test "only a fitting, a replacement or a lead changes the stock" {
  count = each(5, 7)
  expect recounts_red(count) == ""
  expect broken_rule("ann", db => { db.stock[:red] = count }).contains("changes the stock")

  user = each("ann", "lead")
  expect broken_rule(
    user,
    db => force_fit(edit db, bird("RR-RB", "ann"), 3),
    told: ("anns", :fitted),
  ) == ""
  expect broken_rule(user, db => force_fit(edit db, bird("RR-RB", "ann"), count))
    .contains("changes the stock")
}

test "only its holder or a lead ends a reservation" {
  expect broken_rule("ann", db => db.reservations.remove("anns"), told: ("anns", :released)) == ""
  expect broken_rule(
    "lead",
    db => force_hold_back(edit db, "ann", a_held_back(code: "RR-RB")),
    told: ("anns", :released),
  ) == ""
  expect broken_rule("bo", db => db.reservations.remove("anns")).contains("ends a reservation")
}

test "a reservation is made by its holder, and only altered by a call back" {
  rule = "made by its holder"
  expect bo_reserves("BB-RB") == ""
  expect broken_rule(each("bo", "lead"), db => force_reserve(edit db, "new", "BB-RB", "ann"))
    .contains(rule)
  expect broken_rule("ann", db => force_reserve(edit db, "anns", "BB-RB", "ann")).contains(rule)
  expect broken_rule("lead", db => force_reserve(edit db, "anns", "RR-RB", "lead")).contains(rule)

  // It's only an undone fitting if the bird goes.
  expect broken_rule("lead", db => force_reserve(edit db, "retired", "BR-BB", "ann")).contains(rule)
}

fn force_call_back(edit db: State, id: Str, is_called_back: Bool = true) {
  _ = db.reservations.update(id, held => { held.is_called_back = is_called_back })
}

test "only a lead calls a reservation back, and nobody takes that back" {
  rule = "calls a reservation back"
  told: (Text, Happening) = ("anns", :called_back)
  expect broken_rule("lead", db => force_call_back(edit db, "anns"), told: told) == ""
  expect broken_rule("ann", db => force_call_back(edit db, "anns"), told: told).contains(rule)
  expect broken_rule("lead", db => force_call_back(edit db, "anns")).contains("is in the history")
  expect broken_rule("lead", db => {
    force_reserve(edit db, "new", "BB-RB", "lead")
    force_call_back(edit db, "new")
  }).contains(rule)

  var before = sample_state()
  force_call_back(edit before, "anns")
  expect broken_rule_after(before, "lead", _ => {}, told).contains("says what was done")
  expect broken_rule_after(
    before,
    each("ann", "lead"),
    db => force_call_back(edit db, "anns", is_called_back: false),
    none,
  ).contains("only altered by a call back")
}

test "a reservation differs from all others in two positions" {
  expect bo_reserves(each("RR-RB", "BR-RB", "RR-BB")).contains("two positions")
}

test "the reservations never need more bands than remain" {
  expect bo_reserves("BB-BB").contains("more bands")
  expect recounts_red(3) == ""
  expect recounts_red(2).contains("more bands")
}

// Ann has two red spares, and this leaves her with `count`.
fn sets_anns_spares(user_id: Str, count: Size, happening: Happening?) -> Text {
  var before = sample_state()
  before.set_spares("ann", :red, 2)
  told = happening.map(it => (Text(the_stock), it))
  broken_rule_after(before, user_id, db => db.set_spares("ann", :red, count), told)
}

test "spares are their holder's to change, though a lead may return them" {
  rule = "their holder's to change"
  expect sets_anns_spares("ann", 3, :spares_reserved(:red, 1)) == ""
  expect sets_anns_spares(each("ann", "lead"), 0, :spares_returned("ann", :red, 2)) == ""
  expect sets_anns_spares("lead", 3, none).contains(rule)
  expect sets_anns_spares("bo", each(1, 3), none).contains(rule)
}

test "spares are counted with the reservations, and are in the history" {
  expect sets_anns_spares("ann", 4, :spares_reserved(:red, 2)).contains("more bands")
  expect sets_anns_spares("ann", each(1, 3), none).contains("is in the history")
  untrue = each<Happening>(
    :spares_reserved(:red, 1),
    :spares_returned("ann", :red, 2),
    :spares_returned("bo", :red, 1),
  )
  expect sets_anns_spares("ann", 1, untrue).contains("says what was done")
}

test "a bird can't be too much like a reservation, unless it's retired" {
  expect lead_enters(bird("RK-RB", none)).contains("two positions")
  expect lead_enters(bird("RK-RB", none, :dead)) == ""
}

test "a fitted bird differs from all other fitted ones, unless a lead has made it active again" {
  var db = sample_state()
  db.birds.put("entered", bird("GG-YB", none))
  db.birds.put("retired", bird("GG-YR", "bo", :dead))
  expect db.stands_out("fitted")

  db.birds.put("retired", bird("GG-YR", "bo"))
  expect not db.stands_out(each("fitted", "retired"))

  db.history.put(("retired", "1"), event(:status_set(:active), "lead"))
  expect db.stands_out("fitted") and db.stands_out("retired")
}

test "a fitting can't make two look-alikes, even from a reservation that shouldn't be there" {
  var before = sample_state()
  force_add(edit before, "alike", bird("RR-RK", "bo"))
  expect broken_rule_after(
    before,
    "ann",
    db => force_fit(edit db, bird("RR-RB", "ann"), 3),
    ("anns", :fitted),
  ).contains("other fitted ones")
}

fn ringed(code: Str, ring: Ring, status: Status = :active) -> Bird {
  var wearer = bird(code, none, status)
  wearer.profile.ring = ring
  wearer
}

test "the store refuses a second active bird with the same combination or ring" {
  var db = State {}
  db.birds.put("first", ringed("RY-GB", "JH-1"))
  expect db.birds.has_conflict("second", each(ringed("RY-GB", "JH-2"), ringed("KK-WW", "jh 1")))
  expect not db.birds.has_conflict(
    "second",
    each(ringed("RY-GK", "JH-2"), ringed("RY-GB", "JH-1", :dead)),
  )
}

test "only a lead enters, retires or edits another's bird" {
  rule = "only a lead enters"
  expect broken_rule("ann", db => db.birds.put("new", bird("KK-WW", none))).contains(rule)
  expect broken_rule("ann", db => db.birds.put("fitted", bird("GG-YY", "ann", :dead)))
    .contains(rule)

  var female = bird("GG-YY", "ann")
  female.profile.sex = :female
  expect broken_rule(
    each("ann", "lead"),
    db => db.birds.put("fitted", female),
    told: ("fitted", :corrected),
  ) == ""
  expect broken_rule("bo", db => db.birds.put("fitted", female)).contains(rule)
}

// Undoes the fitting of Ann's GG-YY, which has this history.
fn undoes_after(user_id: Str, events: [Event]) -> Text {
  var before = sample_state()
  for order, earlier in events { before.history.put(("fitted", "1{order}"), earlier) }
  broken_rule_after(before, user_id, db => force_undo(edit db), ("fitted", :fitting_undone))
}

fn force_undo(edit db: State) {
  db.birds.remove("fitted")
  db.field_notes.remove("fitted")
  db.put_back_in_stock(bands("GG-YY").colors())
  force_reserve(edit db, "fitted", "GG-YY", "ann")
}

test "a worker only erases a new bird that's all their own work" {
  (fitted, corrected) = (event(:fitted, "ann"), event(:corrected, "ann"))
  allowed = each<List<Event>>(
    [Event { ..fitted, at: fitted.at - 48h }, corrected],
    [fitted, event(:corrected, "lead"), event(:fitting_undone, "lead"), fitted],
  )
  expect undoes_after("ann", allowed) == ""

  refused = each<List<Event>>(
    [Event { ..fitted, at: fitted.at - 48h - 1ms }, corrected],
    [fitted, event(:corrected, "lead"), corrected],
    [fitted, event(:status_set(:dead), "lead"), event(:status_set(:active), "lead")],
    [event(:fitted, "lead")],
  )
  expect undoes_after("ann", refused).contains("own work") and undoes_after("lead", refused) == ""
}

test "a bird wears what was reserved for it, unless that's undone" {
  (user, rule) = (each("ann", "lead"), "wears what was reserved")
  expect broken_rule(user, db => force_fit(edit db, bird("BR-RR", "ann"), 3)).contains(rule)
  expect broken_rule(user, db => db.birds.put("fitted", bird("YY-GG", "ann"))).contains(rule)
  expect broken_rule(user, db => db.birds.remove("fitted")).contains(rule)
}

fn rearranged(reserved: Str, worn: Str) -> Bird {
  Bird { ..bird(worn, "ann"), reserved_as: bands(reserved) }
}

fn in_another_order(reserved: Str, worn: Str) -> Happening {
  :fitted_in_another_order(bands(reserved), bands(worn))
}

// Ann turns her RR-RB into this bird.
fn ann_fits(before: State, fitted: Bird, told: Happening) -> Text {
  broken_rule_after(before, "ann", db => force_fit(edit db, fitted, 3), ("anns", told))
}

test "the history truly says which order was reserved and which was fitted" {
  (rule, swapped) = ("says what was done", rearranged("RR-RB", "RB-RR"))
  expect ann_fits(sample_state(), swapped, in_another_order("RR-RB", "RB-RR")) == ""
  untrue = each<Happening>(
    :fitted,
    in_another_order("RB-RR", "RR-RB"),
    in_another_order("BR-RR", "RB-RR"),
    in_another_order("RR-RB", "BR-RR"),
  )
  expect ann_fits(sample_state(), swapped, untrue).contains(rule)
  expect ann_fits(sample_state(), bird("RR-RB", "ann"), in_another_order("RR-RB", "RR-RB"))
    .contains(rule)
}

test "a bird keeps the order that was really reserved, and an undoing gives that one back" {
  rule = "wears what was reserved"
  expect ann_fits(sample_state(), rearranged("BR-RR", "RB-RR"), :fitted).contains(rule)
  expect broken_rule("lead", db => db.birds.put("fitted", rearranged("YY-GG", "GG-YY")))
    .contains(rule)

  var before = sample_state()
  told: (Text, Happening) = ("fitted", :fitting_undone)
  before.birds.put("fitted", rearranged("GG-YY", "YY-GG"))
  expect broken_rule_after(before, "ann", db => force_undo(edit db), told) == ""
  before.birds.put("fitted", rearranged("YY-GG", "GG-YY"))
  expect broken_rule_after(before, "ann", db => force_undo(edit db), told).contains(rule)
}

test "another order is unlike every bird and reservation, and all that's held back" {
  (swapped, told) = (rearranged("RR-RB", "RB-RR"), in_another_order("RR-RB", "RB-RR"))
  var with_bird = sample_state(), with_held_back = sample_state(), with_reservation = sample_state()
  force_add(edit with_bird, "alike", bird("RB-RK", none))
  with_held_back.held_back.put(("bo", "recent"), a_held_back(code: "RB-RK"))
  force_reserve(edit with_reservation, "alike", "RB-RB", "bo")
  expect ann_fits(each(with_bird, with_held_back), swapped, told)
    .contains("another order is unlike")
  expect ann_fits(with_reservation, swapped, told).contains("two positions")
}

test "what's held back only stops an undoing if the bands went on in another order" {
  var before = sample_state()
  before.held_back.put(("bo", "recent"), a_held_back(code: "GG-YK"))
  told: (Text, Happening) = ("fitted", :fitting_undone)
  expect broken_rule_after(before, "ann", db => force_undo(edit db), told) == ""
  before.birds.put("fitted", rearranged("GG-YY", "YY-GG"))
  expect broken_rule_after(before, "ann", db => force_undo(edit db), told)
    .contains("may have fitted")
}

test "only a lead edits the notes on another's bird" {
  notes = Private("team", FieldNotes { place: "Crater rim", remarks: "" })
  expect broken_rule(
    each("ann", "lead"),
    db => db.field_notes.put("fitted", notes),
    told: ("fitted", :corrected),
  ) == ""
  expect broken_rule("bo", db => db.field_notes.put("fitted", notes)).contains("edits the notes")
}

test "a bird and its notes are saved and erased together" {
  rule = "erased together"
  expect broken_rule(
    "lead",
    db => db.birds.put("new", bird("KK-WW", none)),
    told: ("new", :entered),
  ).contains(rule)
  expect broken_rule("ann", db => db.field_notes.remove("fitted"), told: ("fitted", :corrected))
    .contains(rule)
}

test "a lead's warning stays until its holder dismisses it" {
  rule = "warning stays"
  expect broken_rule("ann", db => db.held_back.remove(("ann", "old"))) == ""
  expect broken_rule(each("bo", "lead"), db => db.held_back.remove(("ann", "old"))).contains(rule)
  expect broken_rule("bo", db => db.held_back.put(("ann", "new"), a_held_back())).contains(rule)
}

test "a holder is warned when someone else releases their reservation" {
  (rule, right) = ("is warned", a_held_back(code: "RR-RB"))
  expect broken_rule("lead", db => db.reservations.remove("anns")).contains(rule)
  expect broken_rule("lead", db => force_hold_back(edit db, "lead", right)).contains(rule)

  wrong = each(
    a_held_back(),
    HeldBack { ..right, lead_id: "ann" },
    HeldBack { ..right, at: right.at - 720h },
  )
  expect broken_rule("lead", db => force_hold_back(edit db, "ann", wrong)).contains(rule)
}

fn bo_reserves_after(released: HeldBack, code: Str) -> Text {
  var before = sample_state()
  before.held_back.put(("ann", "recent"), released)
  broken_rule_after(
    before,
    "bo",
    db => force_reserve(edit db, "new", code, "bo"),
    ("new", :reserved(bands(code))),
  )
}

test "nothing is issued that a warned holder may have fitted" {
  released = a_held_back(code: each("BB-RB", "BB-RK"))
  expect bo_reserves_after(released, "BB-RB").contains("may have fitted")
  expect bo_reserves_after(released, "RB-BB") == ""
  expect bo_reserves_after(HeldBack { ..released, at: released.at - 720h }, "BB-RB") == ""
}

test "the history is never rewritten" {
  expect broken_rule("lead", db => db.history.remove(("anns", "1"))).contains("never rewritten")
}

test "each change is in the history, under what it changed" {
  notes = Private("team", FieldNotes { place: "Crater rim", remarks: "" })
  rule = "is in the history"
  expect broken_rule("ann", db => db.reservations.remove("anns")).contains(rule)
  expect broken_rule("bo", db => force_reserve(edit db, "new", "BB-RB", "bo")).contains(rule)
  expect broken_rule("lead", db => db.birds.put("fitted", bird("GG-YY", "ann", :dead)))
    .contains(rule)
  expect broken_rule("ann", db => db.field_notes.put("fitted", notes)).contains(rule)
  expect broken_rule("lead", db => { db.stock[:red] = 7 }, told: each(none, ("fitted", :corrected)))
    .contains(rule)
}

test "the history says what was done, by whom and when" {
  rule = "says what was done"
  expect broken_rule(
    "ann",
    db => db.reservations.remove("anns"),
    told: ("anns", each(:called_back, :fitted, :fitting_undone, :entered, :corrected)),
  ).contains(rule)
  expect broken_rule(
    "ann",
    db => force_fit(edit db, bird("RR-RB", "ann"), 3),
    told: ("anns", each(:released, :entered)),
  ).contains(rule)
  expect broken_rule(
    "bo",
    db => force_reserve(edit db, "new", "BB-RB", "bo"),
    told: ("new", :reserved(bands("BB-BR"))),
  ).contains(rule)
  expect broken_rule(
    "lead",
    db => db.birds.put("fitted", bird("GG-YY", "ann", :dead)),
    told: ("fitted", each(:corrected, :status_set(:mistaken))),
  ).contains(rule)
  expect broken_rule(
    "lead",
    db => { db.stock[:red] = 8 },
    told: (
      the_stock,
      each(:added(:red, 8), :added(:blue, 2), :recounted(:red, 8, 8), :recounted(:red, 6, 6)),
    ),
  ).contains(rule)

  expect broken_rule("lead", _ => {}, told: ("fitted", each(:corrected, :status_set(:active))))
    .contains(rule)

  own = event(:corrected, "ann")
  expect broken_rule("ann", db => force_correct(edit db, own)) == ""
  forged = each(Event { ..own, user_id: "bo" }, Event { ..own, at: own.at - 1h })
  expect broken_rule("ann", db => force_correct(edit db, forged)).contains(rule)
}

fn force_correct(edit db: State, told: Event) {
  db.field_notes.put("fitted", Private("team", FieldNotes { place: "Crater rim", remarks: "" }))
  db.history.put(("fitted", "2"), told)
}

// ## Sightings

const sighting_key: (Text, Text) = ("fitted", "1")

// It's of Ann's GG-YY. Today on the island is the last day of 1969.
fn a_sighting(observer_id: Str, letters: Str = "ssss", days_ago: Int = 0) -> Sighting {
  seen_on = island.date_at(Moment.epoch() - 24h * days_ago)
  Sighting {
    combination: bands("GG-YY"),
    observation: Observation { seen_on, bands: states(letters) },
    observer_id,
    notes: Private("team", FieldNotes { place: "", remarks: "" }),
  }
}

fn with_sighting(sighting: Sighting) -> State {
  var sample = sample_state()
  sample.sightings.put(sighting_key, sighting)
  sample
}

test "a new sighting is its observer's, of an active bird, and not in the future" {
  (rule, good) = ("a new sighting is", a_sighting("bo"))
  expect broken_rule("bo", db => db.sightings.put(sighting_key, good)) == ""
  (bird_id, bad) = each<(Text, Sighting)>(
    ("fitted", a_sighting("ann")),
    ("fitted", a_sighting("bo", days_ago: -1)),
    ("fitted", good.struck()),
    ("fitted", Sighting { ..good, combination: bands("BR-BB") }),
    ("retired", Sighting { ..good, combination: bands("BR-BB") }),
    ("anns", Sighting { ..good, combination: bands("RR-RB") }),
  )
  expect broken_rule("bo", db => db.sightings.put((bird_id, "1"), bad)).contains(rule)
}

// Puts this in place of a sighting, and tells the history that it was struck out.
fn rewrites(before: State, user_id: Str, rewritten: Sighting) -> Text {
  told: (Text, Happening) = ("fitted", :struck("1", rewritten.observation.seen_on))
  broken_rule_after(before, user_id, db => db.sightings.put(sighting_key, rewritten), told)
}

test "a sighting is only struck out, for good, by its observer or a lead" {
  (rule, bos) = ("only struck out", a_sighting("bo"))
  var before = with_sighting(bos)
  expect rewrites(before, each("bo", "lead"), bos.struck()) == ""
  expect rewrites(before, "ann", bos.struck()).contains(rule)
  expect rewrites(before, "lead", a_sighting("bo", letters: "sssg").struck()).contains(rule)
  expect rewrites(with_sighting(bos.struck()), "lead", bos).contains(rule)
  expect rewrites(with_sighting(bos.struck()), "lead", bos.struck()).contains("says what was done")
  expect broken_rule_after(before, "bo", db => db.sightings.put(sighting_key, bos.struck()), none)
    .contains("is in the history")

  before.birds.put("fitted", bird("GG-YY", "ann", :dead))
  expect rewrites(before, "bo", bos.struck()).contains(rule)
  expect rewrites(before, "lead", bos.struck()) == ""
}

fn undoes_with(user_id: Str, sighting: Sighting, erases_it: Bool = true) -> Text {
  broken_rule_after(with_sighting(sighting), user_id, db => {
    force_undo(edit db)
    if erases_it { db.sightings.remove(sighting_key) }
  }, ("fitted", :fitting_undone))
}

test "just the struck sightings are erased, with their bird, and by a worker only their own" {
  (rule, anns, bos) = ("erased with its bird", a_sighting("ann"), a_sighting("bo"))
  expect undoes_with("ann", anns.struck()) == "" and undoes_with("lead", bos.struck()) == ""
  expect undoes_with("ann", bos.struck()).contains(rule)
  expect undoes_with(each("ann", "lead"), anns).contains(rule)
  expect undoes_with("lead", anns.struck(), erases_it: false).contains("a sighting has a bird")
  expect broken_rule_after(
    with_sighting(anns.struck()),
    "lead",
    db => db.sightings.remove(sighting_key),
    none,
  ).contains(rule)
}

test "a sighting that stands is never before its bird's banding date" {
  (rule, early) = ("banded by then", a_sighting("ann", days_ago: 1))
  var dated = bird("GG-YY", "ann")
  dated.profile.banded_on = island.date_at(Moment.epoch())
  told: (Text, Happening) = ("fitted", :corrected)
  expect broken_rule_after(with_sighting(early), "ann", db => db.birds.put("fitted", dated), told)
    .contains(rule)

  var before = with_sighting(each(early.struck(), a_sighting("ann")))
  expect broken_rule_after(before, "ann", db => db.birds.put("fitted", dated), told) == ""
  before.birds.put("fitted", dated)
  expect broken_rule_after(before, "ann", db => db.sightings.put(("fitted", "2"), early), none)
    .contains(rule)
}

// Saves a sighting with both green bands replaced, out of five, and leaves this many.
fn replaces_greens(
  user_id: Str,
  left: Size,
  subjects: [Str],
  positions: [Position] = [:left_upper, :left_lower],
) -> Text {
  var before = sample_state()
  before.stock[:green] = 5
  replaced = event(:replaced(sighting_key, bands("GG-YY"), positions), user_id)
  broken_rule_after(before, user_id, db => {
    db.sightings.put(sighting_key, a_sighting(user_id, letters: "rr??"))
    db.stock[:green] = left
    for subject in subjects { db.history.put((subject, "2"), replaced) }
  }, none)
}

test "a replacement takes exactly its own bands, and is in the bird's history and the stock's" {
  (user, both) = (each("bo", "lead"), ["fitted", the_stock])
  expect replaces_greens(user, 3, both) == ""
  expect replaces_greens(user, each(2, 4, 5), both).contains("changes the stock")
  expect replaces_greens(user, 3, [each("fitted", the_stock)]).contains("is in the history")
  expect replaces_greens(user, 3, both + ["anns"]).contains("says what was done")
  expect replaces_greens(user, 3, both, positions: [:left_upper]).contains("says what was done")
}

// Strikes out a replacement of two green bands, whose id is "1". Green was counted as `count_id`.
fn strikes_greens(user_id: Str, count_id: Str, gained: Size, told: Size) -> Text {
  sighting = a_sighting("bo", letters: "rr??")
  var before = with_sighting(sighting)
  before.history.put((the_stock, count_id), event(:recounted(:green, 0, 0), "lead"))
  broken_rule_after(
    before,
    user_id,
    db => {
      db.sightings.put(sighting_key, sighting.struck())
      db.stock[:green] = gained
      db.history.put((the_stock, "3"), event(:put_back(List.filled(told, Color.green)), user_id))
    },
    ("fitted", :struck("1", sighting.observation.seen_on)),
  )
}

test "a striking puts back the bands that haven't been recounted" {
  (user, rule) = (each("bo", "lead"), "a striking puts back")
  expect strikes_greens(user, "0", 2, 2) == "" and strikes_greens(user, "2", 0, 0) == ""
  expect strikes_greens(user, "0", 0, 0).contains(rule)
  expect strikes_greens(user, "2", 2, 2).contains(rule)
  expect strikes_greens(user, "0", 3, 3).contains("changes the stock")
  expect strikes_greens(user, "0", 2, 1).contains("says what was done")
}
