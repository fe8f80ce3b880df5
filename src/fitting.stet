// Turns a reservation into a bird, and back.
import calls { Seen }
import server/backend { Tx, User }
import ../share/colors { Color }
import ../share/combinations { Combination, have_same_colors }
import ../share/island
import ../share/records { Record }
import ./access
import ./birds { ShownBird }
import ./history
import ./obstacles
import ./recording
import ./roles { Role }
import ./state { Bird, Happening, Reservation, State }
import ./undoing

// The bird keeps the reservation's id, and its holder. `order` is how the bands went on, and none
// means as they were reserved.
export mutation fit(
  edit db: State,
  edit tx: Tx,
  id: Text,
  record: Record,
  order: Combination? = none,
) {
  // The rules would all hold if everything were refused, so this says exactly what's accepted.
  spec was = (old db).reservations.row(id)
  claim succeeds
    == (was is some(held)
      and (held.holder_id == tx.user_id or tx.role >= Role.lead.rank())
      and allows_record(old db, id, record, (old tx).now)
      and allows_order(old db, id, held.combination, order else held.combination, (old tx).now))

  claim if succeeds and was is some(held) {
    db.birds.row(id) is some(bird)
      and bird.combination == (order else held.combination)
      and bird.holder_id == held.holder_id
      and db.reservations.row(id) is none
      and tells_of_fitting(db, old db, id, held.combination, bird.combination)
      and every color: Color {
        db.in_stock(color) == (old db).in_stock(color) - held.combination.needs(color)
          and bird.combination.needs(color) == held.combination.needs(color)
      }
  }

  // Whatever its order, the new bird can't be taken for anything else once it has lost a band.
  claim if succeeds and (old db).is_valid() and db.birds.row(id) is some(bird) {
    (old db).is_clear_of_birds(bird.combination)
      and db.is_clear_of_reservations(bird.combination, none)
  }

  // An order that didn't go on is free at once.
  claim if succeeds and (old db).is_valid() and was is some(held) and order is some(worn) {
    worn == held.combination or db.is_clear(held.combination)
  }

  held = access.reservation(db, tx, id)
  if db.birds.has(id) {
    panic("an id is a reservation's or a bird's, and never both")
  }

  profile = recording.profile_of(record)
  recording.check_banding_date(record, tx.now)
  recording.check_ring(db, id, profile)

  db.reservations.remove(id)
  worn = order else held.combination
  reserved_as = if worn == held.combination { none } else { some(held.combination) }
  if reserved_as is some(reserved) { check_other_order(db, reserved, worn, tx.now) }

  db.take_from_stock(held.combination)
  db.birds.insert(id, Bird { combination: worn, holder_id: held.holder_id, profile, reserved_as })
  recording.save_notes(edit db, id, record)
  history.add(edit db, edit tx, id, match reserved_as {
    some(reserved) => :fitted_in_another_order(reserved, worn)
    none => :fitted
  })
}

spec fn allows_record(db: State, id: Text, record: Record, now: Moment) -> Bool {
  (record.banded_on else island.date_at(now)) <= island.date_at(now) and every other_id: Text {
    if other_id != id and db.birds.row(other_id) is some(other) and other.status == :active {
      state.have_different_rings(recording.profile_of(record), other.profile)
    }
  }
}

spec fn allows_order(
  db: State,
  id: Text,
  reserved: Combination,
  worn: Combination,
  now: Moment,
) -> Bool {
  worn == reserved
    or ((every color: Color { worn.needs(color) == reserved.needs(color) })
      and db.is_clear_of_reservations(worn, id)
      and db.is_clear_of_birds(worn)
      and db.is_clear_of_held_back(worn, now))
}

// Whether the bird's history has gained an entry that gives these two orders.
spec fn tells_of_fitting(
  db: State,
  before: State,
  id: Text,
  reserved: Combination,
  worn: Combination,
) -> Bool {
  told: Happening = if worn == reserved {
    :fitted
  } else {
    :fitted_in_another_order(reserved, worn)
  }

  any key: (Text, Text) {
    key.0 == id and before.history.row(key) is none and db.history.row(key)?.happening == told
  }
}

fn check_other_order(db: State, reserved: Combination, worn: Combination, now: Moment) {
  if not have_same_colors(reserved, worn) {
    fail calls.invalid("{worn} isn't the four bands of {reserved}. Only their order can differ.")
  }

  // No reservation has kept this order clear, so it's as good as newly issued.
  if obstacles.find(db, worn, now) is some(obstacle) {
    fail calls.invalid(
      "{obstacle.in_brief()} If your bird does wear this order, keep its reservation and ask a lead."
    )
  }
}

// For when the wrong reservation or order was marked. It's reserved again as it was, for the same
// holder.
export mutation undo(user: User, edit db: State, edit tx: Tx, seen: Seen<ShownBird>) {
  // Its bands go back into the stock, and are all set aside again.
  claim if succeeds {
    every color: Color {
      db.in_stock(color) - db.needed(color) == (old db).in_stock(color) - (old db).needed(color)
    }
  }

  id = seen.value.id
  bird = access.bird(db, id)
  bar = undoing.bar_to(tx.user_id, tx.role, db, id, bird, tx.now)
  if bar is some(it) and it.is_about_user() { fail calls.forbidden(it.why()) }
  seen.check_unchanged(birds.shown(user, db, id, bird))
  if bar is some(it) { fail calls.invalid(it.why()) }
  undoing.check_not_recounted(db, id, bird)

  db.birds.remove(id)
  db.field_notes.remove(id)
  db.erase_sightings(id)
  db.put_back_in_stock(bird.combination.colors())

  // This comes after the erasing, or else the bird would be in its own way. A refusal saves
  // nothing.
  undoing.check_can_reserve_again(db, bird, tx.now)
  holder_id = bird.holder_id else panic("a bird with no holder has a bar")
  combination = bird.reserved_order()
  db.reservations.insert(id, Reservation { combination, holder_id, reserved_at: tx.now })
  history.add(edit db, edit tx, id, :fitting_undone)
}
