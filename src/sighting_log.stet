// Recording sightings, striking them out, and listing them for the team.
import calls
import csv
import fields
import time
import server/backend { Tx, User }
import server/private_rows { Private }
import ../share/combinations { Combination, Position }
import ../share/island
import ../share/sightings { BandStates, Observation, Report }
import ./access
import ./account
import ./history
import ./recording
import ./replacing
import ./roles { Role }
import ./spreadsheets
import ./state { Bird, FieldNotes, Sighting, State }
import ../share/colors { Color }

// Returns the sighting's id. `shown` is the bird's combination as the form showed it, since a
// fitting that's undone may be saved again in another order, under the same id.
export mutation record(
  edit db: State,
  edit tx: Tx,
  bird_id: Text,
  report: Report,
  shown: Combination? = none,
) -> Text {
  // The rules would all hold if everything were refused, so this says exactly what's accepted.
  claim succeeds
    == (can_record(old db, (old tx).user_id, (old tx).now, bird_id, report)
      and (shown is none or shown == (old db).birds.row(bird_id)?.combination))
  claim if succeeds {
    db.sightings.differs_only_at((old db).sightings, (bird_id, result))
      and db.sightings.row((bird_id, result)) is some(saved)
      and saved.observation == Observation { seen_on: report.seen_on, bands: report.bands }
      and db.has_used_bands(old db, tx.user_id, saved)
  }

  claim frees_no_combination(old db, db)

  bird = access.bird(db, bird_id)
  if bird.status != :active { fail calls.invalid("This bird has been retired.") }
  if shown is some(order) and order != bird.combination {
    fail calls.invalid(
      "This bird has been saved again, as {bird.combination}. Close this form, and begin the sighting again."
    )
  }

  Report { seen_on, bands, place, remarks } = report
  check_sighting_date(bird, seen_on, tx.now)

  sighting = Sighting {
    combination: bird.combination,
    observation: Observation { seen_on, bands },
    observer_id: tx.user_id,
    notes: Private(access.team, FieldNotes { place, remarks }),
  }

  replacing.check_has_bands(db, sighting)
  id = tx.new_id()
  db.sightings.insert((bird_id, id), sighting)
  replacing.take_bands(edit db, edit tx, (bird_id, id), sighting)
  id
}

spec fn can_record(db: State, user_id: Str, now: Moment, bird_id: Text, report: Report) -> Bool {
  bird = db.birds.row(bird_id) else return false
  bird.status == :active
    and (bird.profile.banded_on else report.seen_on) <= report.seen_on <= island.date_at(now)
    and every color: Color {
      wanted = Position.all.count(
        it => report.bands.at(it) == :replaced and bird.combination.at(it) == color
      )
      wanted == 0 or wanted <= db.spares_of(user_id, color) + db.in_stock(color) - db.needed(color)
    }
}

// What's issued, and which birds a lookup finds, go by these alone.
spec fn frees_no_combination(before: State, after: State) -> Bool {
  identical(after.birds, before.birds) and identical(after.reservations, before.reservations)
}

fn check_sighting_date(bird: Bird, seen_on: time.Date, now: Moment) {
  recording.check_day_has_come(seen_on, now, "seen_on")
  if bird.profile.banded_on is some(day) and seen_on < day {
    fail calls.invalid("This bird wasn't banded until {day}.", field: "seen_on")
  }
}

// A sighting is never edited, so its id says what the person saw.
export mutation strike(edit db: State, edit tx: Tx, bird_id: Text, id: Text) {
  spec was = (old db).sightings.row((bird_id, id))
  claim succeeds
    == (was is some(saved)
      and (old db).birds.row(bird_id) is some(bird)
      and (tx.role >= Role.lead.rank()
        or (saved.observer_id == tx.user_id and bird.status == :active)))
  claim if succeeds { db.sightings.row((bird_id, id))?.is_struck == true }
  claim if was?.is_struck == true { identical(db, old db) }
  claim db.sightings.differs_only_at((old db).sightings, (bird_id, id))
  claim frees_no_combination(old db, db) and identical(db.spares, (old db).spares)

  sighting = access.sighting_to_strike(db, tx, bird_id, id)
  if sighting.is_struck { return }

  replacing.put_bands_back(edit db, edit tx, id, sighting)
  db.sightings.put((bird_id, id), sighting.struck())
  history.add(edit db, edit tx, bird_id, :struck(id, sighting.observation.seen_on))
}

pub data SightingRow {
  key id: Text,
  seen_on: time.Date,
  bands: BandStates,
  place: Text,
  remarks: Text,
  observer: Text,
  is_struck: Bool,
  may_strike: Bool,
}

pub SightingRow is fields.Fields

// By date, newest first. Of two on one date, the one that was saved later comes first.
export query of_bird(user: User, db: State, bird_id: Text) -> List<SightingRow> {
  bird = access.bird(db, bird_id)
  rows = db.sightings.all().under(bird_id).to_list().map(((key, sighting)) => {
    notes = access.read_notes(user, sighting.notes)
    SightingRow {
      id: key.1,
      seen_on: sighting.observation.seen_on,
      bands: sighting.observation.bands,
      place: notes.place,
      remarks: notes.remarks,
      observer: account.name_of(db, sighting.observer_id),
      is_struck: sighting.is_struck,
      may_strike: access.may_strike(user.id, user.role, bird, sighting),
    }
  })

  rows.sorted_by(row => row.seen_on).reversed()
}

// Every sighting that stands, oldest first. A retired bird's combination may have been issued
// again, so each has its bird's ring and status too.
export query spreadsheet(user: User, db: State) -> Text {
  var standing = List<(time.Date, Text, Text)>()
  for row in db.sightings.all() {
    if row.read(it => it.is_struck) { continue }
    (bird_id, id) = row.key()
    standing.push((row.read(it => it.observation.seen_on), id, bird_id))
  }

  var sheet = csv.Writer.for_people(',', [:general, :general, :words])
  sheet.write_row(
    ["Date", "Bands", "Ring", "Status"]
      + Position.all.map(it => it.label)
      + ["Place", "Remarks", "Observer"]
  )

  for (seen_on, id, bird_id) in standing.sorted() {
    sighting = db.sightings.get((bird_id, id)) else panic("it was just listed")
    bird = db.birds.get(bird_id) else panic("a sighting is erased with its bird")
    notes = access.read_notes(user, sighting.notes)
    BandStates { left_upper, left_lower, right_upper, right_lower } = sighting.observation.bands
    sheet.write_row([
      "{seen_on}",
      bird.combination.code(),
      bird.profile.ring else "",
      bird.status.label,
      left_upper.label,
      left_lower.label,
      right_upper.label,
      right_lower.label,
      notes.place,
      notes.remarks,
      account.name_of(db, sighting.observer_id),
    ])
  }

  spreadsheets.finish(edit sheet)
}
