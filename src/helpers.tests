// What the scenes share: ways to set up a study, to act in it, and to read it back. People come
// from account.tests.
import calls { ExportCall, Seen }
import server/scenarios { TestClient }
import ../share/bird_lists { NewBird }
import ../share/colors { BandCount, Color }
import ../share/combinations { Combination, bands }
import ../share/records { Record }
import ../share/sightings { Report, june, states }
import ./account { lead, worker }
import ./birds { ShownBird }
import ./entering
import ./fitting
import ./proposals
import ./reservations
import ./sighting_log { SightingRow }
import ./spares { Holding }
import ./stock { ColorStock }

// ## Scenes to start from

// There are five each of four colors, and Ann has just reserved RY-GB. Returns Ann, Bo and its id.
pub fn first_reservation() -> (TestClient, TestClient, Text) {
  stock_up([(:red, 5), (:yellow, 5), (:green, 5), (:blue, 5)])
  (ann, bo) = (worker("Ann"), worker("Bo"))
  id = reserved(ann, "RY-GB")
  (ann, bo, id)
}

// There were five each of four colors, and Ann has just saved RY-GB as banded on 1 June 2026.
// Returns Ann, Bo and that bird's id.
pub fn first_bird() -> (TestClient, TestClient, Text) {
  stock_up([(:red, 5), (:yellow, 5), (:green, 5), (:blue, 5)])
  (ann, bo) = (worker("Ann"), worker("Bo"))
  id = fitted(ann, "RY-GB", Record { banded_on: june(1) })
  (ann, bo, id)
}

// There are two each of four colors, and Ann's RY-GB has been called back. Returns Ann, Bo and its
// id.
pub fn called_back() -> (TestClient, TestClient, Text) {
  stock_up([(:red, 2), (:yellow, 2), (:green, 2), (:blue, 2)])
  (ann, bo) = (worker("Ann"), worker("Bo"))
  id = reserved(ann, "RY-GB")
  lead().send(Server.reservations.call_back(id))
  (ann, bo, id)
}

// ## The stock and spares

// Has the lead add this many bands of each color.
pub fn stock_up(counts: [(Color, BandCount)]) {
  keeper = lead()
  for (color, count) in counts { keeper.send(Server.stock.add(color, count)) }
}

// Twenty each of red, yellow, green and blue.
pub fn stock_four_colors() {
  stock_up([(:red, 20), (:yellow, 20), (:green, 20), (:blue, 20)])
}

// The call that saves a count which begins now.
pub fn counting(color: Color, count: Int) -> ExportCall<()> {
  Server.stock.recount(Seen.of(lead().send(Server.stock.tallies())[Int(color)]), count)
}

pub fn stock_of(asker: TestClient, color: Color) -> ColorStock {
  rows = asker.send(Server.stock.list())
  copy (rows.first_where(row => row.color == color) else panic("that color isn't listed"))
}

// How many of each color are in stock, and how many of those are reserved.
pub fn levels() -> List<(Int, Int)> {
  lead().send(Server.stock.list()).map(row => (row.in_stock, row.reserved))
}

pub fn free_counts() -> List<Int> { lead().send(Server.stock.list()).map(row => row.free) }

pub fn counts_in_stock() -> List<Int> { lead().send(Server.stock.list()).map(row => row.in_stock) }

// The call that returns this many of someone's spares, as they're shown now.
pub fn returning(holder: TestClient, color: Color, count: Int) -> ExportCall<()> {
  rows = holder.send(Server.spares.mine())
  row = rows.first_where(it => it.color == color) else panic("they have none")
  Server.spares.give_back(
    Seen.of(Holding { holder_id: row.holder_id, color, count: row.count }),
    count,
  )
}

pub fn spares_held() -> List<Text> {
  lead().send(Server.spares.list()).map(row => "{row.holder} {row.count} {row.color.name}")
}

// ## Reservations

pub fn proposed(asker: TestClient, count: combinations.BatchSize) -> List<Combination> {
  asker.send(Server.proposals.next(count)).map(proposal => proposal.combination)
}

pub fn reserving(codes: [Str]) -> ExportCall<()> {
  Server.reservations.reserve(codes.map(code => bands(code)))
}

// Reserves one combination, and returns the reservation's id.
pub fn reserved(holder: TestClient, code: Str) -> Text {
  holder.send(reserving([code]))
  copy (holder.send(Server.reservations.mine()).last() else panic("it was just made")).id
}

pub fn reserved_codes() -> List<Text> {
  lead().send(Server.reservations.list()).map(listed => listed.combination.code())
}

// ## Birds

// Reserves a combination and fits it, and returns the bird's id.
pub fn fitted(holder: TestClient, code: Str, record: Record = Record {}) -> Text {
  id = reserved(holder, code)
  holder.send(Server.fitting.fit(id, record))
  id
}

pub fn plain_birds(codes: [Str]) -> List<NewBird> {
  codes.map(code => NewBird { combination: bands(code), record: Record {} })
}

// Has the lead enter these as already in use.
pub fn enter_birds(codes: [Str]) { lead().send(Server.entering.enter(plain_birds(codes))) }

// Has the lead enter this as already banded, and returns its id.
pub fn entered(code: Str) -> Text {
  enter_birds([code])
  copy lead().send(Server.birds.list())[0].id
}

pub fn seen_bird(id: Str) -> Seen<ShownBird> { Seen.of(lead().send(Server.birds.get(id)).bird) }

pub fn retire(id: Str) { lead().send(Server.birds.set_status(seen_bird(id), :dead)) }

pub fn undoing(id: Str) -> ExportCall<()> { Server.fitting.undo(seen_bird(id)) }

// ## Sightings

// The call that records one on this day of June. `states` says what the letters mean.
pub fn sighting_of(bird_id: Str, day: Int, letters: Str) -> ExportCall<Text> {
  Server.sighting_log.record(bird_id, Report { seen_on: june(day), bands: states(letters) })
}

pub fn listed(bird_id: Str) -> List<SightingRow> {
  lead().send(Server.sighting_log.of_bird(bird_id))
}
