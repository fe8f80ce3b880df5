// Checks and saves what's written about a bird, however it comes in.
import calls
import time
import server/private_rows { Private }
import ../share/island
import ../share/records { Record }
import ./access
import ./account
import ./state { Bird, FieldNotes, Profile, State, ring_key }

// `field` is the form's field that has this date.
pub fn check_day_has_come(day: time.Date, now: Moment, field: Str) {
  if day > island.date_at(now) {
    fail calls.invalid("That date hasn't come yet on the island.", field: field)
  }
}

pub fn check_banding_date(record: Record, now: Moment) {
  if record.banded_on is some(day) { check_day_has_come(day, now, "banded_on") }
}

// `id` is the bird's, so that its own ring doesn't count against it.
pub fn check_ring(db: State, id: Str, profile: Profile) {
  claim succeeds == every other_id: Text {
    if other_id != id and db.birds.row(other_id) is some(other) and other.status == :active {
      state.have_different_rings(profile, other.profile)
    }
  }

  ring = profile.ring else return
  (wearer_id, wearer) = db.birds.find(it => it.ring, ring_key(ring)) else return
  if wearer_id != id {
    fail calls.invalid("Ring {ring.trim()} is already on {wearer.combination}.", field: "ring")
  }
}

// Checks a bird that's to become active without a reservation. It may look like another bird, since
// it exists either way. But a reservation that looks like it has to be settled first.
pub fn check_can_add(db: State, id: Str, bird: Bird) {
  claim if succeeds { db.is_clear_of_reservations(bird.combination, none) }
  claim if succeeds {
    every other_id: Text {
      if other_id != id and db.birds.row(other_id) is some(other) and other.status == :active {
        other.combination != bird.combination
          and state.have_different_rings(bird.profile, other.profile)
      }
    }
  }

  combination = bird.combination
  if db.reservation_like(combination) is some(held) {
    holder = account.name_of(db, held.holder_id)
    fail calls.invalid(
      "{combination} could be mistaken for {held.combination}, which {holder} has reserved. Release that first, or mark it as fitted."
    )
  }

  if db.birds.count_by(it => it.code, combination.code()) > 0 {
    fail calls.invalid("A bird already wears {combination}.")
  }

  check_ring(db, id, bird.profile)
}

pub fn record_of(profile: Profile, notes: FieldNotes) -> Record {
  Profile { species, sex, ring, banded_on } = profile
  Record { species, sex, ring, banded_on, place: notes.place, remarks: notes.remarks }
}

pub fn profile_of(record: Record) -> Profile {
  Record { species, sex, ring, banded_on, .. } = record
  Profile { species, sex, ring, banded_on }
}

pub fn save_notes(edit db: State, id: Str, record: Record) {
  notes = FieldNotes { place: record.place, remarks: record.remarks }
  db.field_notes.put(id, Private(access.team, notes))
}
