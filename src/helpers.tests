// What the scenes share: ways to set up a study, to act in it, and to read it back. People come
// from account.tests.
import calls { ExportCall, Seen }
import server/scenarios { TestClient }
import ../share/bird_lists { NewBird }
import ../share/colors { BandCount, Color }
import ../share/combinations { Combination, bands }
import ../share/records { Record }
import ../share/sightings { Report, june, states }
import ./account { lead, worker }
import ./birds { ShownBird }
import ./entering
import ./fitting
import ./proposals
import ./reservations
import ./sighting_log { SightingRow }
import ./spares { Holding }
import ./stock { ColorStock }

// ## Scenes to start from

// Ann has just reserved RY-GB, from a stock of four colors. Returns Ann, Bo and its id.
pub fn first_reservation(of_each: BandCount = 5) -> (TestClient, TestClient, Text) {
  stock_four_colors(of_each: of_each)
  (ann, bo) = (worker("Ann"), worker("Bo"))
  id = reserved(ann, "RY-GB")
  (ann, bo, id)
}

// She has then saved it as a bird that was banded on 1 June 2026.
pub fn first_bird() -> (TestClient, TestClient, Text) {
  (ann, bo, id) = first_reservation()
  ann.send(Server.fitting.fit(id, Record { banded_on: june(1) }))
  (ann, bo, id)
}

// Or the lead has called it back, and there are only two of each color.
pub fn first_call_back() -> (TestClient, TestClient, Text) {
  (ann, bo, id) = first_reservation(of_each: 2)
  lead().send(Server.reservations.call_back(id))
  (ann, bo, id)
}

// ## The stock and spares

// Has the lead add this many bands of each color.
pub fn stock_up(counts: [(Color, BandCount)]) {
  keeper = lead()
  for (color, count) in counts { keeper.send(Server.stock.add(color, count)) }
}

pub fn stock_four_colors(of_each: BandCount = 20) {
  stock_up([(:red, of_each), (:yellow, of_each), (:green, of_each), (:blue, of_each)])
}

// The call that saves a count which begins now.
pub fn counting(color: Color, count: Int) -> ExportCall<()> {
  Server.stock.recount(Seen.of(lead().send(Server.stock.tallies())[Int(color)]), count)
}

pub fn stock_of(asker: TestClient, color: Color) -> ColorStock {
  rows = asker.send(Server.stock.list())
  copy (rows.first_where(row => row.color == color) else panic("that color isn't listed"))
}

// Each has a figure for every color that's listed, in the colors' order.
pub data Levels { in_stock: List<Int>, reserved: List<Int>, free: List<Int> }

pub fn levels() -> Levels {
  rows = lead().send(Server.stock.list())
  Levels {
    in_stock: rows.map(row => row.in_stock),
    reserved: rows.map(row => row.reserved),
    free: rows.map(row => row.free),
  }
}

// The call that returns this many of someone's spares, as they're shown now.
pub fn returning(holder: TestClient, color: Color, count: Int) -> ExportCall<()> {
  rows = holder.send(Server.spares.mine())
  row = rows.first_where(it => it.color == color) else panic("they have none")
  Server.spares.give_back(
    Seen.of(Holding { holder_id: row.holder_id, color, count: row.count }),
    count,
  )
}

pub fn spares_held() -> List<Text> {
  lead().send(Server.spares.list()).map(row => "{row.holder} {row.count} {row.color.name}")
}

// ## Reservations

pub fn proposed(asker: TestClient, count: combinations.BatchSize) -> List<Combination> {
  asker.send(Server.proposals.next(count)).map(proposal => proposal.combination)
}

pub fn reserving(codes: [Str]) -> ExportCall<()> {
  Server.reservations.reserve(codes.map(code => bands(code)))
}

// Reserves one combination, and returns the reservation's id.
pub fn reserved(holder: TestClient, code: Str) -> Text {
  holder.send(reserving([code]))
  copy (holder.send(Server.reservations.mine()).last() else panic("it was just made")).id
}

pub fn reserved_codes() -> List<Text> {
  lead().send(Server.reservations.list()).map(listed => listed.combination.code())
}

// ## Birds

// Reserves a combination and fits it, and returns the bird's id.
pub fn fitted(holder: TestClient, code: Str, record: Record = Record {}) -> Text {
  id = reserved(holder, code)
  holder.send(Server.fitting.fit(id, record))
  id
}

pub fn plain_birds(codes: [Str]) -> List<NewBird> {
  codes.map(code => NewBird { combination: bands(code), record: Record {} })
}

// Has the lead enter these as already in use.
pub fn enter_birds(codes: [Str]) { lead().send(Server.entering.enter(plain_birds(codes))) }

// Has the lead enter this as already banded, and returns its id.
pub fn entered(code: Str) -> Text {
  enter_birds([code])
  copy lead().send(Server.birds.list())[0].id
}

pub fn seen_bird(id: Str) -> Seen<ShownBird> { Seen.of(lead().send(Server.birds.get(id)).bird) }

pub fn retire(id: Str) { lead().send(Server.birds.set_status(seen_bird(id), :dead)) }

pub fn undoing(id: Str) -> ExportCall<()> { Server.fitting.undo(seen_bird(id)) }

// Newest first, as in "RY-GB JH-1 by Ann", less the ring or the fitter if it has none.
pub fn register() -> List<Text> {
  lead().send(Server.birds.list()).map(row => {
    fitter = if row.fitted_by.is_empty() { "" } else { "by {row.fitted_by}" }
    [row.combination.code(), row.ring, fitter].filter(part => part != "").join(" ")
  })
}

// ## Sightings

// The call that records one on this day of June. `states` says what the letters mean.
pub fn sighting_of(bird_id: Str, day: Int, letters: Str) -> ExportCall<Text> {
  Server.sighting_log.record(bird_id, Report { seen_on: june(day), bands: states(letters) })
}

pub fn sightings_of(bird_id: Str) -> List<SightingRow> {
  lead().send(Server.sighting_log.of_bird(bird_id))
}
