// Plays random seasons on the real server, and on a model that's written from SPEC.md and NOTES.md.
// After each step, they have to agree on whether it was accepted, and on all that the team is
// shown.
import calls { Edit, ExportCall, Seen }
import random { Rng }
import time
import server/scenarios { TestClient, anonymous, kill, start, wait }
import ../share/bird_lists { NewBird }
import ../share/colors { Color }
import ../share/combinations { Combination, Position, bands }
import ../share/records { Record, Ring }
import ../share/glimpses { seen }
import ../share/sightings { Condition, june, states }
import ./account { lead, signed_in, worker }
import ./birds
import ./entering
import ./fitting
import ./helpers { seen_bird, sighting_of, stock_up }
import ./history
import ./lookup
import ./lost_bands
import ./main { play }
import ./planning { differences, model_batch, times_in, twins_of }
import ./proposals
import ./recalls
import ./reservations
import ./sighting_log
import ./spares { Holding }
import ./stock { ColorStock }

// With so few colors and rings, steps often clash.
const palette = [Color.red, Color.green, Color.blue]
const rings: [Ring?] = [none, "A1", "B2", "C3"]

table Who | shown: Str {
  ann     | "Ann"
  bo      | "Bo"
  lead    | "Study lead"
}

type Stage = reserved | active | retired | released

// A sighting on this day of June. It has a letter for each band, as `states` reads them.
data Note {
  id: Text,
  day: Int,
  letters: Text,
  observer: Who,
  is_struck: Bool = false,
  recounted: Text = "",  // The colors that have been counted since it was saved.
}

// A code is four letters, such as "RGBB". `told` is its history, oldest first.
data Entry {
  id: Text,
  code: Text,
  reserved_code: Text = "",  // What it was when it was last marked as fitted.
  holder: Who?,
  stage: Stage,
  ring: Ring? = none,
  banded_day: Int? = none,
  notes: List<Note> = [],
  told: List<(Text, Who)>,
  is_called_back: Bool = false,
  is_recounted: Bool = false,  // Whether one of its colors has been counted since it was fitted.
  hours_fitted: Int = 0,
  authors: List<Who> = [],  // Who has saved or changed it, from its latest fitting on.
}

data HeldBack { id: Text, code: Text, holder: Who, hours_old: Int = 0 }

type Study {
  clients: List<TestClient>,
  stock: Map<Text, Int>,
  entries: List<Entry> = [],
  held_back: List<HeldBack> = [],
  spares: List<(Who, Text)> = [],  // One for each band.
}

test "the server agrees with a plain model of the study" with scenarios {
  set_time_limit(5m)
  play_season(u32(each(0..100)))
}

// `stet test --for 5m` goes on to new seeds here.
test "they agree in other seasons too" (seed: u32) with scenarios {
  set_time_limit(5m)
  play_season(seed)
}

fn play_season(seed: u32) {
  play(() => {
    var rng = random.new(seed)
    stock_up(palette.map(color => (color, 12)))
    var study = Study {
      clients: [worker("Ann"), worker("Bo"), lead()],
      stock: Map.of(palette, color => (Text(color.letter), 12)),
    }

    for _ in 0..60 {
      study.take_step(edit rng)
      if rng.below(3) > 0 { study.take_field_step(edit rng) }
      study.compare_lists()
      study.compare_sightings()
      study.compare_lookup(any_code(edit rng), rng.below(4))
    }

    study.compare_histories()
  })
}

// ## The rules

fn Study.codes(self, stage: Stage) -> List<Text> {
  @entries.filter(entry => entry.stage == stage).map(entry => entry.code)
}

fn Study.taken(self) -> List<Text> { @codes(:active) + @codes(:reserved) }

fn Study.still_held_back(self) -> List<Text> {
  @held_back.filter(it => it.hours_old < 30 * 24).map(it => it.code)
}

fn Study.set_aside(self, letter: Str) -> Int {
  times_in(@codes(:reserved).join(""), letter) + @spares.count(spare => spare.1 == letter)
}

fn Study.spares_of(self, who: Who, letter: Str) -> Int {
  @spares.count(spare => spare.0 == who and spare.1 == letter)
}

fn Study.free(self) -> Map<Text, Int> {
  Map.of(@stock.keys(), letter => (letter, (@stock.get(letter) else 0) - @set_aside(letter)))
}

fn look_alikes(code: Str, others: [Text]) -> Int {
  others.count(other => differences(code, other) < 2)
}

fn Study.allows_batch(self, batch: [Text]) -> Bool {
  batch.all(code => look_alikes(code, @taken() + @still_held_back() + batch) == 1)
    and @free().all((letter, free) => times_in(batch.join(""), letter) <= free)
}

// Whether it may have this order, as it turns from a reservation into a bird or back.
fn Study.allows_order(self, entry: Entry, order: Str) -> Bool {
  others = @entries.filter(it => it.id != entry.id and it.stage is :active | :reserved)
  look_alikes(order, others.map(it => it.code)) == 0
    and (order == entry.code or look_alikes(order, @still_held_back()) == 0)
}

fn Study.is_ring_free(self, ring: Ring?, own_id: Str) -> Bool {
  ring is none
    or not @entries.any(it => it.stage == :active and it.ring == ring and it.id != own_id)
}

fn Study.allows_banded(self, code: Str, ring: Ring?) -> Bool {
  look_alikes(code, @codes(:reserved)) == 0
    and not @codes(:active).has(code)
    and @is_ring_free(ring, "")
}

fn Study.proposals(self, count: Int) -> List<Text> {
  model_batch(@taken(), @still_held_back(), @free(), count)
}

fn Entry.standing(self) -> List<Note> { @notes.filter(note => not note.is_struck) }

// Goes through the month a day at a time.
fn Entry.condition(self) -> Condition {
  var last_seen: time.Date? = none, is_missing = [false; 4]
  for day in 1..=30 {
    notes = @standing().filter(note => note.day == day)
    if not notes.is_empty() { last_seen = june(day) }
    for band in 0..4 {
      said = notes.map(note => note.letters[band])
      if said.any(letter => letter != '?') {
        is_missing[band] = said.has('g') and not said.has('r')
      }
    }
  }

  Condition { last_seen, missing: Position.all.filter(position => is_missing[Int(position)]) }
}

// The colors of the bands that were replaced.
fn replaced_in(code: Str, letters: Str) -> List<Text> {
  [0, 1, 2, 3].filter(band => letters[band] == 'r').map(band => Text(code[band..band + 1]))
}

// ## Steps

fn any_code(edit rng: Rng) -> Text {
  List.filled_by(4, _ => palette[rng.below(3)].letter).join("")
}

// It's usually the same four bands, and often in the same order.
fn any_order(code: Str, edit rng: Rng) -> Text {
  var order = List.filled_by(4, band => Text(code[band..band + 1]))
  match rng.below(8) {
    0..=2 => {}
    3 => order[rng.below(4)] = palette[rng.below(3)].letter
    else => rng.shuffle(edit order)
  }

  order.join("")
}

fn Study.take_step(edit self, edit rng: Rng) {
  (who, ring, color) = (Who.all[rng.below(3)], rings[rng.below(4)], palette[rng.below(3)])
  match rng.below(if @entries.is_empty() { 8 } else { 29 }) {
    0 | 1 => @reserve(who, @proposals(1 + rng.below(3)))
    2 | 3 => @reserve(who, List.filled_by(1 + rng.below(2), _ => any_code(edit rng)))
    4 => @enter(who, any_code(edit rng), ring)
    5 => @deliver(who, color, rng.below(9))
    6 => @recount(who, color, max(0, @set_aside(color.letter) + [-1, 0, 1, 8][rng.below(4)]))
    7 => if rng.below(2) == 0 { @restart() } else { @wait_hours(20 * 24) }
    8..=11 => {
      at = @pick(edit rng, :reserved)
      @fit(who, at, ring, any_order(@entries[at].code, edit rng))
    }
    12..=14 => @release(who, @pick(edit rng, :reserved))
    15 | 16 => @undo(who, @pick(edit rng, :active))
    17 => @correct(who, @pick(edit rng, :active), ring, none)
    18 => @correct(who, @pick(edit rng, :retired), ring, 1 + rng.below(4))
    19 | 20 => @set_stage(@pick(edit rng, :active), :retired)
    21 | 22 => @set_stage(@pick(edit rng, :retired), :active)
    23..=25 => @call_back(who, @pick(edit rng, :reserved))
    26 => @wait_hours([2, 47][rng.below(2)])
    27 => @undo(who, @pick(edit rng, :active))
    else => @dismiss(who, @pick(edit rng, :released))
  }
}

// With so few dates, sightings often share one.
fn Study.take_field_step(edit self, edit rng: Rng) {
  (who, color, day) = (Who.all[rng.below(3)], palette[rng.below(3)], 1 + rng.below(4))
  letters = List.filled_by(4, _ => ["s", "g", "g", "r", "?", "?"][rng.below(6)]).join("")
  match rng.below(if @entries.is_empty() { 2 } else { 10 }) {
    0 => @reserve_spares(who, color, [1, 2, 4][rng.below(3)])
    1 => @return_spares(who, Who.all[rng.below(3)], color, rng.below(4))
    2..=4 => @sight(who, @pick(edit rng, :active), day, letters)
    5 => @correct(who, @pick(edit rng, :active), none, day)
    else => @strike(who, @pick(edit rng, [Stage.active, :active, :retired][rng.below(3)]), edit rng)
  }
}

// Returns an entry's place. It's usually one at this stage, but a screen can be out of date.
fn Study.pick(self, edit rng: Rng, stage: Stage) -> Int {
  places = List.filled_by(@entries.size, at => at).filter(at => @entries[at].stage == stage)
  if places.is_empty() or rng.below(5) == 0 { return rng.below(@entries.size) }
  places[rng.below(places.size)]
}

// Makes the call, and returns `is_allowed` once the server has agreed. A refusal has to be the
// mutation's own, and not a broken rule's 500.
fn Study.attempt<T: Owned>(self, who: Who, call: ExportCall<T>, is_allowed: Bool) -> Bool {
  status = @clients[Int(who)].post_call(call).status()
  expect if is_allowed { status == 200 } else { status is 400 | 403 | 404 }
  is_allowed
}

fn Study.move(edit self, at: Int, stage: Stage, what: Str, who: Who) {
  @entries[at].stage = stage
  @entries[at].told.push((what, who))
  @entries[at].authors.push(who)
}

fn Study.use_bands(edit self, code: Str, times: Int) {
  for letter in @stock.keys() {
    @stock.get_or_insert(letter, 0) -= times * times_in(code, letter)
  }
}

fn Entry.may_be_changed_by(self, who: Who) -> Bool { who == :lead or @holder == who }

fn Entry.is_bird(self) -> Bool { @stage is :active | :retired }

fn Study.reserve(edit self, who: Who, batch: [Text]) {
  call = Server.reservations.reserve(batch.map(code => bands(code)))
  if not @attempt(who, call, not batch.is_empty() and @allows_batch(batch)) { return }
  mine = @clients[Int(who)].send(Server.reservations.mine())
  for at, code in batch {
    id = mine[mine.size - batch.size + at].id
    @entries.push(Entry {
      id,
      code,
      holder: who,
      stage: :reserved,
      told: [("Reserved {bands(code)}", who)],
    })
  }
}

fn Study.call_back(edit self, who: Who, at: Int) {
  entry = copy @entries[at]
  is_allowed = entry.stage == :reserved and who == :lead and entry.holder != who
  if not @attempt(who, Server.reservations.call_back(entry.id), is_allowed) { return }
  if not entry.is_called_back { @move(at, :reserved, "Called back", who) }
  @entries[at].is_called_back = true
}

fn Study.release(edit self, who: Who, at: Int) {
  entry = copy @entries[at]
  is_allowed = entry.stage == :reserved and entry.may_be_changed_by(who)
  if not @attempt(who, Server.reservations.release(entry.id), is_allowed) { return }
  @move(at, :released, "Released", who)
  if entry.holder is some(holder) and holder != who {
    @held_back.push(HeldBack { id: entry.id, code: entry.code, holder })
  }
}

fn Study.dismiss(edit self, who: Who, at: Int) {
  id = copy @entries[at].id
  @clients[Int(who)].send(Server.recalls.dismiss(id))
  @held_back.retain(it => it.id != id or it.holder != who)
}

fn Study.fit(edit self, who: Who, at: Int, ring: Ring?, order: Text) {
  entry = copy @entries[at]
  is_allowed = entry.stage == :reserved
    and entry.may_be_changed_by(who)
    and @is_ring_free(ring, entry.id)
    and order.bytes.sorted() == entry.code.bytes.sorted()
    and @allows_order(entry, order)
  call = Server.fitting.fit(entry.id, Record { ring }, bands(order))
  if not @attempt(who, call, is_allowed) { return }
  both = " in another order: {bands(entry.code)} was reserved, and {bands(order)} was fitted"
  @move(at, :active, "Marked as fitted{if order == entry.code { "" } else { both }}", who)
  (@entries[at].code, @entries[at].reserved_code) = (order, entry.code)
  @entries[at].ring = ring
  @entries[at].is_called_back = false
  @entries[at].banded_day = none
  @entries[at].is_recounted = false
  @entries[at].hours_fitted = 0
  @entries[at].authors = [who]
  @use_bands(entry.code, 1)
}

fn Study.undo(edit self, who: Who, at: Int) {
  entry = copy @entries[at]
  if not entry.is_bird() { return }
  is_allowed = entry.stage == :active
    and entry.holder is not none
    and not entry.is_recounted
    and entry.standing().is_empty()
    and entry.may_be_changed_by(who)
    and (who == :lead or (entry.hours_fitted < 48 and entry.authors.all(author => author == who)))
    and @allows_order(entry, entry.reserved_code)
  if not @attempt(who, Server.fitting.undo(seen_bird(entry.id)), is_allowed) { return }
  @move(at, :reserved, "Fitting undone", who)
  @entries[at].code = entry.reserved_code
  @entries[at].notes = []
  @use_bands(entry.code, -1)
}

fn Study.correct(edit self, who: Who, at: Int, ring: Ring?, banded_day: Int?) {
  entry = copy @entries[at]
  is_allowed = match entry.stage {
    :active => entry.may_be_changed_by(who) and @is_ring_free(ring, entry.id)
    :retired => who == :lead
    else => false
  }

  is_in_order = entry.standing().all(note => note.day >= (banded_day else 0))
  was = Record { ring: entry.ring, banded_on: entry.banded_day.map(day => june(day)) }
  record = Record { ring, banded_on: banded_day.map(day => june(day)) }
  call = Server.birds.correct(entry.id, Edit.of(was, record))
  if not @attempt(who, call, is_allowed and is_in_order) { return }
  if record != was { @move(at, entry.stage, "Record corrected", who) }
  (@entries[at].ring, @entries[at].banded_day) = (ring, banded_day)
}

fn Study.sight(edit self, who: Who, at: Int, day: Int, letters: Str) {
  entry = copy @entries[at]
  replaced = replaced_in(entry.code, letters)
  is_allowed = entry.stage == :active
    and day >= (entry.banded_day else 0)
    and @free()
      .all((letter, free) => replaced.count(it => it == letter) <= free + @spares_of(who, letter))
  if not @attempt(who, sighting_of(entry.id, day, letters), is_allowed) { return }

  ids = @clients[0].send(Server.sighting_log.of_bird(entry.id)).map(row => row.id)
  id = ids.max() else panic("it was just saved")
  @entries[at].notes.push(Note { id, day, letters, observer: who })
  @entries[at].authors.push(who)
  if replaced.is_empty() { return }

  @use_bands(replaced.join(""), 1)
  for letter in replaced { @drop_spare(who, letter) }
  positions = Position.all.filter(position => letters[Int(position)] == 'r')
  names = sightings.name_bands(bands(entry.code), positions)
  @move(at, :active, "Replaced on {bands(entry.code)}: {names}", who)
}

fn Study.strike(edit self, who: Who, at: Int, edit rng: Rng) {
  entry = copy @entries[at]
  if entry.notes.is_empty() { return }
  which = rng.below(entry.notes.size)
  note = entry.notes[which]
  is_allowed = who == :lead or (note.observer == who and entry.stage == :active)
  if not @attempt(who, Server.sighting_log.strike(entry.id, note.id), is_allowed) { return }
  if note.is_struck { return }

  @entries[at].notes[which].is_struck = true
  @move(at, entry.stage, "Struck out a sighting of {june(note.day)}", who)
  returned = replaced_in(entry.code, note.letters).filter(it => not note.recounted.contains(it))
  @use_bands(returned.join(""), -1)
}

fn Study.reserve_spares(edit self, who: Who, color: Color, count: colors.SpareCount) {
  is_allowed = count <= (@free().get(color.letter) else 0)
  if not @attempt(who, Server.spares.reserve(color, count), is_allowed) { return }
  for _ in 0..count { @spares.push((who, color.letter)) }
}

fn Study.return_spares(edit self, who: Who, holder: Who, color: Color, count: Int) {
  holder_id = @clients[Int(holder)].send(Server.spares.mine()).first()?.holder_id else return
  held = @spares_of(holder, color.letter)
  call = Server.spares.give_back(Seen.of(Holding { holder_id, color, count: held }), count)
  if not @attempt(who, call, (who == holder or who == :lead) and 1 <= count <= held) { return }
  for _ in 0..count { @drop_spare(holder, color.letter) }
}

fn Study.drop_spare(edit self, who: Who, letter: Text) {
  if @spares.find((who, letter)) is some(at) { _ = @spares.remove(at) }
}

fn Study.set_stage(edit self, at: Int, stage: Stage) {
  entry = copy @entries[at]
  if not entry.is_bird() { return }
  call =
    Server.birds.set_status(seen_bird(entry.id), if stage == :active { :active } else { :dead })
  is_allowed = stage == :retired or entry.stage == stage or @allows_banded(entry.code, entry.ring)
  if not @attempt(:lead, call, is_allowed) or entry.stage == stage { return }

  @move(
    at,
    stage,
    if stage == :active { "Made active again" } else { "Retired: found dead" },
    :lead,
  )
}

fn Study.enter(edit self, who: Who, code: Str, ring: Ring?) {
  call = Server.entering.enter([NewBird { combination: bands(code), record: Record { ring } }])
  if not @attempt(who, call, who == :lead and @allows_banded(code, ring)) { return }
  id = copy @clients[0].send(Server.birds.list())[0].id
  @entries.push(Entry {
    id,
    code,
    holder: none,
    stage: :active,
    ring,
    told: [("Entered as already banded", who)],
  })
}

fn Study.deliver(edit self, who: Who, color: Color, count: colors.BandCount) {
  if @attempt(who, Server.stock.add(color, count), who == :lead and count > 0) {
    @stock.get_or_insert(color.letter, 0) += count
  }
}

fn Study.recount(edit self, who: Who, color: Color, count: Int) {
  call = Server.stock.recount(Seen.of(@clients[0].send(Server.stock.tallies())[Int(color)]), count)
  if @attempt(who, call, who == :lead and count >= @set_aside(color.letter)) {
    @stock[color.letter] = count
    for edit entry in @entries {
      if entry.code.contains(color.letter) { entry.is_recounted = true }
      for edit note in entry.notes { note.recounted += color.letter }
    }
  }
}

fn Study.restart(self) {
  kill()
  start([])
}

fn Study.wait_hours(edit self, hours: Int) {
  wait(1h * hours)
  for edit it in @held_back { it.hours_old += hours }
  for edit entry in @entries { entry.hours_fitted += hours }
  @clients = ["Ann", "Bo", "lead"].map(name => signed_in(name))
}

// ## What people are shown

fn letters(combination: Combination) -> Text { combination.code().replace("-", "") }

fn Study.compare_lists(self) {
  ann = @clients[Int(Who.ann)]
  (proposed, batch) = (ann.send(Server.proposals.next(3)), @proposals(3))
  expect proposed.map(it => letters(it.combination)) == batch
  for at, proposal in proposed {
    twins = twins_of(batch[at], @taken() + batch[..at])
    expect if proposal.twin is some(twin) { twins.has(letters(twin)) } else { twins.is_empty() }
  }

  expect ann.send(Server.stock.list()) == palette.map(color => {
    (in_stock, reserved) = (@stock.get(color.letter) else 0, @set_aside(color.letter))
    ColorStock { color, in_stock, reserved, free: in_stock - reserved }
  })

  expect ann.send(Server.reservations.list())
      .map(it => (it.id, letters(it.combination), it.holder, it.may_settle, it.is_called_back))
      .sorted()
    == @entries
      .filter(it => it.stage == :reserved)
      .map(
        it => (it.id, it.code, Text(it.holder?.shown else ""), it.holder == :ann, it.is_called_back)
      )

  expect ann.send(Server.birds.list())
      .reversed()
      .map(
        it => (it.id, letters(it.combination), it.ring, it.status == "Active", it.has_look_alike)
      )
    == @entries
      .filter(it => it.is_bird())
      .map(
        it => (
          it.id,
          it.code,
          Text(it.ring else ""),
          it.stage == :active,
          it.stage == :active and look_alikes(it.code, @codes(:active)) > 1,
        )
      )

  expect ann.send(Server.recalls.mine()).map(it => (it.id, letters(it.combination)))
    == @held_back.filter(it => it.holder == :ann).map(it => (it.id, it.code)).sorted()
}

fn Study.compare_sightings(self) {
  ann = @clients[Int(Who.ann)]
  expect ann.send(Server.spares.list())
      .flat_map(row => List.filled(row.count, "{row.holder} {row.color.letter}"))
      .sorted()
    == @spares.map(((who, letter)) => "{who.shown} {letter}").sorted()

  birds = @entries.filter(it => it.is_bird())
  expect ann.send(Server.birds.list()).reversed().map(it => (it.last_seen, it.missing))
    == birds.map(
      it => (it.condition().last_seen, sightings.name_bands(bands(it.code), it.condition().missing))
    )

  needy = birds
    .filter(it => it.stage == :active and not it.condition().missing.is_empty())
    .sorted_by(it => -(it.standing().map(note => note.day).max() else 0))
    .sorted_by(it => -it.condition().missing.size)
  expect ann.send(Server.lost_bands.list()).map(it => (it.id, it.missing))
    == needy.map(it => (it.id, it.condition().missing))
}

fn Study.compare_lookup(self, code: Str, lost: Int) {
  found = anonymous().send(Server.lookup.find(seen("{code[..lost]}?{code[lost + 1..]}")))
  expect found.matches.map(it => letters(it.combination))
    == @taken().filter(it => it[..lost] == code[..lost] and it[lost + 1..] == code[lost + 1..])
  for one in found.matches {
    :bird(bird) = one.wearer else continue
    expect @entries.any(it => it.id == one.id and it.condition() == bird.condition)
  }

  expect anonymous().send(Server.lookup.colors_in_use())
    == palette.filter(color => @taken().join("").contains(color.letter))
}

fn Study.compare_histories(self) {
  for entry in @entries {
    expect @clients[0].send(Server.history.of_bird(entry.id))
        .reversed()
        .map(it => (it.what, it.who))
      == entry.told.map(((what, who)) => (what, Text(who.shown)))
    if not entry.is_bird() { continue }
    expect @clients[0].send(Server.sighting_log.of_bird(entry.id))
        .reversed()
        .map(it => (it.seen_on, it.bands, it.observer, it.is_struck))
      == entry.notes
        .sorted_by(note => note.day)
        .map(it => (june(it.day), states(it.letters), Text(it.observer.shown), it.is_struck))
  }
}
