// Turns a reservation into a bird.
import server/backend { Tx }
import ../share/records { Record }
import ./access
import ./recording
import ./state { Bird, State }

// The bird keeps the reservation's id, and its holder.
export mutation fit(edit db: State, edit tx: Tx, id: Text, record: Record) {
  held = access.reservation(db, tx, id)
  if db.birds.has(id) {
    panic("an id is a reservation's or a bird's, and never both")
  }

  recording.check(db, id, record, tx.now)

  db.reservations.remove(id)
  db.take_from_stock(held.combination)
  profile = recording.profile_of(record)
  bird = Bird { combination: held.combination, holder_id: held.holder_id, profile }
  db.birds.insert(id, bird)
  recording.save_notes(edit db, id, record)
}
