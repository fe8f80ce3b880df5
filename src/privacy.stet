// Proves that a visitor learns nothing of what's only for the team. Nothing calls this code.
import ../share/glimpses { Glimpse }
import ./lookup
import ./state { State }

type Outcome<T, E> = replied(T) | refused(E)

fn outcome<T, E>(ask: fn() -> T fails E) -> Outcome<T, E> {
  :replied(ask() catch refusal { return :refused(refusal) })
}

// Whatever the places, remarks, names, stock and history are, and whatever is held back, a visitor
// gets the same replies and refusals. So they do whatever the sightings are, as long as each bird
// has the same date last seen and the same bands missing. Add each new query that's `by anyone`
// here.
pub fn visitor_learns_nothing(db: State, take other: State, glimpse: Glimpse) -> ProofOnly<Bool>
    fails nothing {
  proved require every id: Text { db.condition_of(id) == other.condition_of(id) }
  claim result

  changed = State { ..other, birds: copy db.birds, reservations: copy db.reservations }
  found = outcome(() => lookup.find(none, db, glimpse))
  found_after = outcome(() => lookup.find(none, changed, glimpse))
  colors = outcome(() => lookup.colors_in_use(none, db))
  colors_after = outcome(() => lookup.colors_in_use(none, changed))
  prove identical(found, found_after)
  prove identical(colors, colors_after)
  proof_only(identical(found, found_after) and identical(colors, colors_after))
}
