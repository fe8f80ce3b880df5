// Checks and saves what's written about a bird, however it comes in.
import calls
import server/private_rows { Private }
import ../share/island
import ../share/records { Record }
import ./access
import ./state { FieldNotes, Profile, State, ring_key }

// `id` is the bird's, so that its own ring doesn't count against it.
pub fn check(db: State, id: Str, record: Record, now: Moment) {
  if record.banded_on is some(day) and day > island.date_at(now) {
    fail calls.invalid("That date hasn't come yet on the island.", field: "banded_on")
  }

  ring = record.ring else return
  (wearer_id, wearer) = db.birds.find(it => it.ring, ring_key(ring)) else return
  if wearer_id != id {
    fail calls.invalid("Ring {ring.trim()} is already on {wearer.combination}.", field: "ring")
  }
}

pub fn profile_of(record: Record) -> Profile {
  Record { species, sex, ring, banded_on, .. } = record
  Profile { species, sex, ring, banded_on }
}

pub fn save_notes(edit db: State, id: Str, record: Record) {
  notes = FieldNotes { place: record.place, remarks: record.remarks }
  db.field_notes.put(id, Private(access.team, notes))
}
