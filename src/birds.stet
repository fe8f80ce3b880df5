// The register of birds, and corrections to it.
import calls { Edit, Seen }
import csv
import fields
import time
import server/backend { Now, Tx, User }
import ../share/combinations { Combination, are_apart }
import ../share/records { Record, Status }
import ../share/sightings { Condition, name_bands }
import ./access
import ./account
import ./history
import ./recording
import ./spreadsheets
import ./state { Bird, State }
import ./undoing

// A line of the register. Its words are as they're shown, so that a search finds them.
pub data RegisterRow {
  key id: Text,
  combination: Combination,
  ring: Text,
  species: Text,
  sex: Text,
  banded_on: time.Date?,
  last_seen: time.Date?,
  missing: Text,
  place: Text,
  fitted_by: Text,
  status: Text,
  has_look_alike: Bool,
}

pub RegisterRow is fields.Fields

// Newest first.
export query list(user: User, db: State) -> List<RegisterRow> {
  worn = db.worn()
  db.birds.all().reversed().to_list().map(((id, bird)) => {
    condition = db.condition_of(id)
    RegisterRow {
      id,
      combination: bird.combination,
      ring: bird.profile.ring else "",
      species: bird.profile.species.label,
      sex: bird.profile.sex.label,
      banded_on: bird.profile.banded_on,
      last_seen: condition.last_seen,
      missing: name_bands(bird.combination, condition.missing),
      place: access.field_notes(user, db, id).place,
      fitted_by: fitter_of(db, bird) else "",
      status: bird.status.label,
      // One of those that it isn't apart from is itself.
      has_look_alike: bird.status == :active
        and worn.count(other => not are_apart(bird.combination, other)) > 1,
    }
  })
}

fn fitter_of(db: State, bird: Bird) -> Text? { account.name_of(db, try bird.holder_id) }

// A bird as someone saw it when they decided to retire it, or to undo its fitting.
pub data ShownBird { id: Text, combination: Combination, record: Record, status: Status }

pub fn shown(user: User, db: State, id: Str, bird: Bird) -> ShownBird {
  record = recording.record_of(bird.profile, access.field_notes(user, db, id))
  ShownBird { id, combination: bird.combination, record, status: bird.status }
}

pub data LookAlike { key id: Text, combination: Combination }

pub data BirdPage {
  bird: ShownBird,
  fitted_by: Text?,
  reserved_as: Combination?,
  condition: Condition,
  look_alikes: List<LookAlike>,
  may_edit: Bool,
  may_retire: Bool,
  bar_to_undoing: undoing.Bar?,

  // Only a page that's still open from an earlier release reads this, and it's refused without it.
  // It says that the user is no bar, though the bird may be.
  may_undo: Bool,
}

export query get(user: User, db: State, now: Now, id: Text) -> BirdPage {
  bird = access.bird(db, id)
  bar_to_undoing = undoing.bar_to(user.id, user.role, db, id, bird, now)
  BirdPage {
    bird: shown(user, db, id, bird),
    fitted_by: fitter_of(db, bird),
    reserved_as: bird.reserved_as,
    condition: db.condition_of(id),
    look_alikes: if bird.status == :active { look_alikes(db, id, bird.combination) } else { [] },
    may_edit: access.may_edit(user.id, user.role, bird),
    may_retire: access.is_lead(user),
    bar_to_undoing,
    may_undo: bar_to_undoing?.is_about_user() != true,
  }
}

fn look_alikes(db: State, own_id: Str, combination: Combination) -> List<LookAlike> {
  var found = List<LookAlike>()
  for (id, other) in db.birds.all().to_list() {
    if id == own_id or other.status != :active or are_apart(combination, other.combination) {
      continue
    }

    found.push(LookAlike { id, combination: other.combination })
  }

  found
}

export mutation correct(
  user: User,
  edit db: State,
  edit tx: Tx,
  id: Text,
  change: Edit<Record>,
) -> Record {
  var bird = access.bird_to_edit(db, tx, id)
  saved = shown(user, db, id, bird).record
  record = change.over(saved)
  if record == saved { return record }

  recording.check_banding_date(record, tx.now)
  check_not_seen_before(db, id, record.banded_on)
  bird.profile = recording.profile_of(record)
  if bird.status == :active { recording.check_ring(db, id, bird.profile) }

  db.birds.put(id, bird)
  recording.save_notes(edit db, id, record)
  history.add(edit db, edit tx, id, :corrected)
  record
}

fn check_not_seen_before(db: State, id: Text, banded_on: time.Date?) {
  first = db.standing(id).map(it => it.seen_on).min() else return
  if banded_on is some(day) and first < day {
    fail calls.invalid(
      "It was seen on {first}, so it can't have been banded later.",
      field: "banded_on",
    )
  }
}

// Retires a bird, or makes it active again. Its bands don't go back into the stock.
export mutation set_status(
  user: User,
  edit db: State,
  edit tx: Tx,
  seen: Seen<ShownBird>,
  status: Status,
) {
  access.check_is_lead(tx)
  id = seen.value.id
  var bird = access.bird(db, id)
  seen.check_unchanged(shown(user, db, id, bird))
  if status == bird.status { return }
  if status == :active { recording.check_can_add(db, id, bird) }

  bird.status = status
  db.birds.put(id, bird)
  history.add(edit db, edit tx, id, :status_set(status))
}

// The whole register as a spreadsheet, oldest first.
export query spreadsheet(user: User, db: State) -> Text {
  var sheet = csv.Writer.for_people(',', [:general, :words])
  sheet.write_row([
    "Bands", "Ring", "Species", "Sex", "Banded on", "Place", "Remarks", "Fitted by", "Status",
    "Last seen", "Missing",
  ])
  for (id, bird) in db.birds.all().to_list() {
    record = shown(user, db, id, bird).record
    condition = db.condition_of(id)
    sheet.write_row([
      bird.combination.code(),
      record.ring else "",
      record.species.label,
      record.sex.label,
      record.banded_on.map(day => "{day}") else "",
      record.place,
      record.remarks,
      fitter_of(db, bird) else "",
      bird.status.label,
      condition.last_seen.map(day => "{day}") else "",
      name_bands(bird.combination, condition.missing),
    ])
  }

  spreadsheets.finish(edit sheet)
}
