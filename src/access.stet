// Who may see and do what. Everyone who has an account is on the team, and an export that's only
// for leads takes `Staff`. Every other test of who the user is belongs here.
import calls
import server/backend { Tx, User }
import ./roles
import ./state { Reservation, State }

// The owner of every private row.
pub const team = "team"

pub fn is_lead(user: User) -> Bool { roles.is_lead(user.role) }

// Whether this user may mark the reservation as fitted or returned.
pub fn may_settle(user_id: Str, rank: Int, held: Reservation) -> Bool {
  held.holder_id == user_id or roles.is_lead(rank)
}

// Returns the reservation, if the user who is making this change may settle it.
pub fn reservation(db: State, tx: Tx, id: Str) -> Reservation {
  held = db.reservations.get(id)
    else fail calls.not_found("That reservation has already been fitted or released.")

  if not may_settle(tx.user_id, tx.role, held) {
    fail calls.forbidden("Only its holder or a lead can fit or release {held.combination}.")
  }

  held
}
