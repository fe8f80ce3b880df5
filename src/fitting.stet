// Turns a reservation into a bird, and back.
import calls { Seen }
import server/backend { Tx, User }
import ../share/colors { Color }
import ../share/records { Record }
import ./access
import ./birds { ShownBird }
import ./history
import ./recording
import ./reservations
import ./state { Bird, Reservation, State }

// The bird keeps the reservation's id, and its holder.
export mutation fit(edit db: State, edit tx: Tx, id: Text, record: Record) {
  held = access.reservation(db, tx, id)
  if db.birds.has(id) {
    panic("an id is a reservation's or a bird's, and never both")
  }

  profile = recording.profile_of(record)
  recording.check_date(record, tx.now)
  recording.check_ring(db, id, profile)

  db.reservations.remove(id)
  db.take_from_stock(held.combination)
  bird = Bird { combination: held.combination, holder_id: held.holder_id, profile }
  db.birds.insert(id, bird)
  recording.save_notes(edit db, id, record)
  history.add(edit db, edit tx, id, :fitted)
}

// For when the wrong reservation was marked. It's reserved again for the same holder.
export mutation undo(user: User, edit db: State, edit tx: Tx, seen: Seen<ShownBird>) {
  // Its bands go back into the stock, and are all set aside again.
  claim if succeeds {
    every color: Color {
      db.in_stock(color) - db.needed(color) == (old db).in_stock(color) - (old db).needed(color)
    }
  }

  id = seen.value.id
  bird = access.bird_to_undo(db, tx, id)
  seen.check_unchanged(birds.shown(user, db, id, bird))
  holder_id = bird.holder_id else fail calls.invalid("This bird's bands were never reserved here.")
  if bird.status != :active { fail calls.invalid("This bird has been retired.") }
  if not db.standing(id).is_empty() {
    fail calls.invalid(
      "This bird has a sighting that stands. Strike that out first, if it's wrong."
    )
  }

  // Bands that were never fitted were there to be counted, so the stock may have them already.
  for color in history.recounted_since_fitting(db, id) {
    if bird.combination.needs(color) > 0 {
      fail calls.invalid(
        "The {color.name} bands have been recounted since, so this could count some twice. A lead can retire this bird as entered by mistake."
      )
    }
  }

  db.birds.remove(id)
  db.field_notes.remove(id)
  db.erase_sightings(id)
  db.put_back_in_stock(bird.combination.colors())
  reservations.check_can_reserve(db, bird.combination)
  db.reservations.insert(id, Reservation {
    combination: bird.combination,
    holder_id,
    reserved_at: tx.now,
  })

  history.add(edit db, edit tx, id, :fitting_undone)
}
