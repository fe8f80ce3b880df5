// Reserving combinations, and giving them back.
import calls
import fields
import server/backend { Now, Tx, User }
import ../share/colors { Color }
import ../share/combinations { Combination, twin_among }
import ./access
import ./account
import ./history
import ./obstacles
import ./roles { Role }
import ./state { HeldBack, Reservation, State }

pub data Listed {
  key id: Text,
  combination: Combination,
  holder: Text,
  reserved_at: Moment,
  is_called_back: Bool,
  is_mine: Bool,
  may_settle: Bool,
  may_call_back: Bool,
}

pub Listed is fields.Fields

// The user's own reservations, and then everyone else's. The oldest come first in each.
export query list(user: User, db: State) -> List<Listed> {
  list_for(user, db).sorted_by(listed => not listed.is_mine)
}

export query mine(user: User, db: State) -> List<Listed> {
  list_for(user, db).filter(listed => listed.is_mine)
}

fn list_for(user: User, db: State) -> List<Listed> {
  db.reservations.all().to_list().map(((id, reservation)) => Listed {
    id,
    combination: reservation.combination,
    holder: account.name_of(db, reservation.holder_id),
    reserved_at: reservation.reserved_at,
    is_called_back: reservation.is_called_back,
    is_mine: reservation.holder_id == user.id,
    may_settle: access.may_settle(user.id, user.role, reservation),
    may_call_back: access.may_call_back(user.id, user.role, reservation),
  })
}

// Reserves all of these, or else none. The screen that offered them may be out of date, so each is
// checked here, against the earlier ones in the list too.
//
// `twinless` has those that the screen showed with no twin. If one has gained a twin since, it's
// refused, so that the person hears of that first.
export mutation reserve(
  edit db: State,
  edit tx: Tx,
  wanted: List<Combination>,
  twinless: List<Combination> = [],
) {
  // The rules would all hold if everything were refused, so this says exactly what's accepted.
  claim succeeds
    == (1 <= wanted.size <= combinations.max_batch
      and (old db).can_reserve(wanted)
      and every combination in wanted {
        (old db).is_clear_of_held_back(combination, (old tx).now)
          and not (twinless.has(combination) and (old db).has_twin_of(combination))
      })

  claim if succeeds {
    db.reservations.entries().size == (old db).reservations.entries().size + wanted.size
      and every combination in wanted { holds(db, tx.user_id, combination) }
  }

  claim keeps_reservations(old db, db)

  if not 1 <= wanted.size <= combinations.max_batch {
    fail calls.invalid("Reserve from 1 to {combinations.max_batch} combinations at a time.")
  }

  taken = db.taken()
  for done, combination in wanted {
    invariant every earlier in wanted[..done] { holds(db, tx.user_id, earlier) }
    invariant keeps_reservations(old db, db)
    invariant db.has_told_changes_since(old db)
    invariant db.has_told_truly_since(old db, tx.user_id, tx.now)
    invariant (old db).can_reserve(wanted[..done])
    invariant every earlier in wanted[..done] {
      (old db).is_clear_of_held_back(earlier, tx.now)
        and not (twinless.has(earlier) and (old db).has_twin_of(earlier))
    }

    invariant every other: Combination {
      db.is_clear(other)
        == ((old db).is_clear(other)
          and every earlier in wanted[..done] { combinations.are_apart(other, earlier) })
    }

    invariant every color: Color {
      db.in_stock(color) == (old db).in_stock(color)
        and db.needed(color)
          == (old db).needed(color) + wanted[..done].sum(earlier => earlier.needs(color))
    }

    check_can_reserve(db, combination, tx.now)
    if twinless.has(combination) and twin_among(taken, combination) is some(twin) {
      fail calls.invalid(
        "{twin} has just been taken, and a slipped band could confuse {combination} with it. Nothing was reserved, so choose again."
      )
    }

    reservation = Reservation { combination, holder_id: tx.user_id, reserved_at: tx.now }
    id = tx.new_id()
    db.reservations.insert(id, reservation)
    history.add(edit db, edit tx, id, :reserved(combination))
  }
}

// Names a twin of someone's own choice, before they reserve it. It's refused if that would be.
export query twin_of(_user: User, db: State, now: Now, combination: Combination) -> Combination? {
  claim succeeds == (db.can_reserve([combination]) and db.is_clear_of_held_back(combination, now))
  claim if succeeds {
    match result {
      some(twin) => db.is_taken(twin) and combinations.are_twins(combination, twin)
      none => not db.has_twin_of(combination)
    }
  }

  check_can_reserve(db, combination, now)
  twin_among(db.taken(), combination)
}

spec fn holds(db: State, user_id: Str, combination: Combination) -> Bool {
  any id: Text {
    db.reservations.row(id) is some(held)
      and held.combination == combination
      and held.holder_id == user_id
  }
}

spec fn keeps_reservations(before: State, after: State) -> Bool {
  every id: Text {
    if before.reservations.row(id) is some(held) { after.reservations.row(id) == held }
  }
}

// A lack of bands is told after a reservation or a bird, but before what's held back.
fn check_can_reserve(db: State, combination: Combination, now: Moment) {
  claim succeeds
    == (db.is_clear(combination)
      and db.has_bands_for(combination)
      and db.is_clear_of_held_back(combination, now))

  obstacle = obstacles.find(db, combination, now)
  is_taken = obstacle is some(first) and not first.is_only_held_back()
  if not is_taken { check_has_bands(db, combination) }
  if obstacle is some(found) { fail calls.invalid(found.in_full(db)) }
}

fn check_has_bands(db: State, combination: Combination) {
  claim succeeds == db.has_bands_for(combination)

  for color in combination.colors() {
    if combination.needs(color) > db.free(color) {
      fail calls.invalid("There aren't enough free {color.name} bands for {combination}.")
    }
  }
}

// Asks its holder not to fit it. Their answer is to return it, or to mark it as fitted.
export mutation call_back(edit db: State, edit tx: Tx, id: Text) {
  claim succeeds
    == ((old db).reservations.row(id) is some(held)
      and held.holder_id != tx.user_id
      and tx.role >= Role.lead.rank())
  claim if succeeds {
    (old db).reservations.row(id) is some(held)
      and db.reservations.row(id) == Reservation { ..held, is_called_back: true }
  }

  // It frees nothing, since it may be on a bird.
  claim every combination: Combination {
    db.is_clear(combination) == (old db).is_clear(combination)
  }

  claim every color: Color {
    db.in_stock(color) == (old db).in_stock(color) and db.needed(color) == (old db).needed(color)
  }

  var held = access.reservation_to_call_back(db, tx, id)
  if held.is_called_back { return }
  held.is_called_back = true
  db.reservations.put(id, held)
  history.add(edit db, edit tx, id, :called_back)
}

// Frees its bands. The combination is free at once if its holder returns it, and otherwise once
// they've dismissed their warning.
export mutation release(edit db: State, edit tx: Tx, id: Text) {
  claim succeeds
    == ((old db).reservations.row(id) is some(held)
      and (held.holder_id == tx.user_id or tx.role >= Role.lead.rank()))
  claim if succeeds {
    db.reservations.row(id) is none
      and db.reservations.differs_only_at((old db).reservations, id)
      and identical(db.stock, (old db).stock)
      and identical(db.birds, (old db).birds)
  }

  held = access.reservation(db, tx, id)
  db.reservations.remove(id)
  history.add(edit db, edit tx, id, :released)
  if held.holder_id != tx.user_id {
    released = HeldBack { combination: held.combination, lead_id: tx.user_id, at: tx.now }
    db.held_back.insert((held.holder_id, id), released)  // An id is only released once.
  }
}
