// Who may see and do what. Everyone who has an account is on the team, and an export that's only
// for leads takes `Staff`. Every other test of who the user is belongs here.
import calls
import server/backend { Tx, User }
import server/private_rows { Private }
import ../share/colors { Color }
import ./roles
import ./state { Bird, FieldNotes, Reservation, Sighting, State }

// The owner of every private row.
pub const team = "team"

pub fn is_lead(user: User) -> Bool { roles.is_lead(user.role) }

pub fn check_is_lead(tx: Tx) {
  if not roles.is_lead(tx.role) { fail calls.forbidden("Only a lead can do that.") }
}

// ## Reservations

// Whether this user may mark the reservation as fitted or returned.
pub fn may_settle(user_id: Str, rank: Int, held: Reservation) -> Bool {
  held.holder_id == user_id or roles.is_lead(rank)
}

// Returns the reservation, if the user who is making this change may settle it.
pub fn reservation(db: State, tx: Tx, id: Str) -> Reservation {
  held = db.reservations.get(id)
    else fail calls.not_found("That reservation has already been fitted or released.")

  if not may_settle(tx.user_id, tx.role, held) {
    fail calls.forbidden("Only its holder or a lead can fit or release {held.combination}.")
  }

  held
}

pub fn may_call_back(user_id: Str, rank: Int, held: Reservation) -> Bool {
  roles.is_lead(rank) and held.holder_id != user_id
}

pub fn reservation_to_call_back(db: State, tx: Tx, id: Str) -> Reservation {
  check_is_lead(tx)
  held = reservation(db, tx, id)
  if not may_call_back(tx.user_id, tx.role, held) {
    fail calls.forbidden("{held.combination} is your own, so return it instead.")
  }

  held
}

// ## Spares

pub fn may_return_spares(user_id: Str, rank: Int, holder_id: Str) -> Bool {
  holder_id == user_id or roles.is_lead(rank)
}

// Returns how many they hold, if the user who is making this change may return them.
pub fn spares_to_return(db: State, tx: Tx, holder_id: Str, color: Color) -> Size {
  if not may_return_spares(tx.user_id, tx.role, holder_id) {
    fail calls.forbidden("Only their holder or a lead can return spares.")
  }

  db.spares_of(holder_id, color)
}

// ## Birds

pub fn bird(db: State, id: Str) -> Bird {
  db.birds.get(id) else fail calls.not_found("That bird isn't in the register.")
}

// Whether this user may correct its record.
pub fn may_edit(user_id: Str, rank: Int, saved: Bird) -> Bool {
  roles.is_lead(rank) or (saved.holder_id == user_id and saved.status == :active)
}

pub const why_not_editable = "Only a lead can change a bird that's someone else's, or is retired."

pub fn bird_to_edit(db: State, tx: Tx, id: Str) -> Bird {
  saved = bird(db, id)
  if not may_edit(tx.user_id, tx.role, saved) { fail calls.forbidden(why_not_editable) }
  saved
}

// Whether someone who may edit this bird may also erase its record, as undoing a fitting does.
pub fn may_erase(user_id: Str, rank: Int, db: State, id: Text, now: Moment) -> Bool {
  roles.is_lead(rank)
    or (db.is_fresh_fitting_by(user_id, id, now) and db.is_only_sighted_by(user_id, id))
}

// ## Sightings

pub fn may_strike(user_id: Str, rank: Int, seen: Bird, sighting: Sighting) -> Bool {
  roles.is_lead(rank) or (sighting.observer_id == user_id and seen.status == :active)
}

pub fn sighting_to_strike(db: State, tx: Tx, bird_id: Str, id: Str) -> Sighting {
  sighting = db.sightings.get((bird_id, id)) else fail calls.not_found("There's no such sighting.")
  if not may_strike(tx.user_id, tx.role, bird(db, bird_id), sighting) {
    fail calls.forbidden("Only a lead can strike out someone else's sighting, or a retired bird's.")
  }

  sighting
}

// ## Places and remarks

pub fn field_notes(member: User, db: State, id: Str) -> FieldNotes {
  read_notes(member, db.field_notes.get(id) else panic("every bird is saved with its notes"))
}

// This is the only way to read them. It takes a User, which a visitor's query doesn't have.
pub fn read_notes(_member: User, stored: Private<FieldNotes>) -> FieldNotes {
  copy (stored.read(private_rows.read_as(team)) else panic("the team owns them all"))
}
