// The rules that every change has to follow, whichever mutation makes it. If one is broken, nothing
// is saved. NOTES.md has them in plain words.
part of state

pub State is saved_state.Stored {
  keeps_members = true
  keeps_jobs = true
  staff_role = Role.lead.rank()

  fn add_to_change(before: State, edit after: State, edit _tx: saved_state.Tx) {
    after.stock_revisions = revisions_after(before, after)
  }

  // Who may change what. `stet prove` shows that no mutation breaks a `keeps_rule`.
  fn rules(before: State, after: State, edit tx: saved_state.Tx) {
    State {
      names,
      stock: _,
      stock_revisions: _,
      spares,
      reservations,
      birds,
      field_notes,
      sightings,
      recalls,
      history,
    } = after

    (user_id, is_lead) = (tx.user_id, roles.is_lead(tx.role))

    only_own_name = names.all_changes(before.names, (member_id, _, _) => member_id == user_id)
    tx.guard_rule("only a lead can set someone else's name", is_lead or only_own_name)

    ends_own = reservations.all_old_rows(before.reservations, held => held.holder_id == user_id)
    kept_ends = tx.keeps_rule("only its holder or a lead ends a reservation", is_lead or ends_own)
    proved require kept_ends

    are_own = reservations.all_changes(before.reservations, (id, old_row, new_row) => {
      held = new_row else return true
      is_undone = is_lead and not birds.has(id) and are_same_bands(held, before.birds.get(id))
      was = old_row else return held.holder_id == user_id or is_undone
      held == was.called_back()
    })

    kept_holders =
      tx.keeps_rule("a reservation is made by its holder, and only altered by a call back", are_own)
    proved require kept_holders

    leads_call_back = reservations.all_changes(before.reservations, (_, old_row, new_row) => {
      new_row?.is_called_back != true or (is_lead and old_row is not none)
    })

    kept_call_backs = tx.keeps_rule("only a lead calls a reservation back", leads_call_back)
    proved require kept_call_backs

    own_spares = spares.all_changes(before.spares, (holder_id, _, _) => {
      are_returned = Color.all.all(
        color => after.spares_of(holder_id, color) <= before.spares_of(holder_id, color)
      )
      holder_id == user_id or (is_lead and are_returned)
    })

    kept_spares = tx.keeps_rule(
      "spares are their holder's to change, though a lead may return them",
      own_spares,
    )
    proved require kept_spares

    own_birds = birds.all_changes(before.birds, (_, old_row, new_row) => {
      is_workers_own(old_row, user_id) and is_workers_own(new_row, user_id)
    })

    kept_birds =
      tx.keeps_rule("only a lead enters, retires or edits another's bird", is_lead or own_birds)
    proved require kept_birds

    are_fresh = birds.all_changes(before.birds, (id, _, new_row) => {
      new_row is not none or before.is_fresh_fitting_by(user_id, id, tx.now)
    })

    kept_fresh = tx.keeps_rule(
      "a worker only erases a new bird that's all their own work",
      is_lead or are_fresh,
    )
    proved require kept_fresh

    keep_bands = birds.all_changes(before.birds, (id, old_row, new_row) => {
      match (old_row, new_row) {
        (none, some(bird)) =>
          bird.holder_id is none or are_same_bands(before.reservations.get(id), bird)
        (some(was), some(bird)) => bird.combination == was.combination
          and bird.reserved_as == was.reserved_as
          and bird.holder_id == was.holder_id
        (was, none) => are_same_bands(reservations.get(id), was)
      }
    })

    kept_bands =
      tx.keeps_rule("a bird wears what was reserved for it, unless that's undone", keep_bands)
    proved require kept_bands

    adds_up = Color.all.all(color => {
      fitted = birds.total_change(before.birds, bird => bird.took_from_stock(color))
      replaced = after.replaced_since(before, color)
      taken = i128(before.in_stock(color) - after.in_stock(color))
      taken == fitted + replaced
        or (is_lead and fitted == 0 and replaced == 0)
        or (replaced < 0 and taken == fitted)  // The next rule says when bands aren't put back.
    })

    kept_stock = tx.keeps_rule("only a fitting, a replacement or a lead changes the stock", adds_up)
    proved require kept_stock

    are_put_back = sightings.all_changes(before.sightings, (key, old_row, new_row) => {
      (some(was), some(_)) = (old_row, new_row) else return true
      recounted = before.recounted_since(key.1)
      Color.all.all(color => {
        gained = after.in_stock(color) - before.in_stock(color)
        gained == if recounted.has(color) { 0 } else { was.uses(color) }
      })
    })

    kept_put_back =
      tx.keeps_rule("a striking puts back the bands that haven't been recounted", are_put_back)
    proved require kept_put_back

    own_notes = field_notes.all_changes(before.field_notes, (id, _, _) => {
      is_workers_own(before.birds.get(id), user_id) and is_workers_own(birds.get(id), user_id)
    })

    kept_notes =
      tx.keeps_rule("only a lead edits the notes on another's bird", is_lead or own_notes)
    proved require kept_notes

    are_own_sightings = sightings.all_changes(before.sightings, (key, old_row, new_row) => {
      (none, some(sighting)) = (old_row, new_row) else return true
      sighting.observer_id == user_id
        and not sighting.is_struck
        and sighting.observation.seen_on <= island.date_at(tx.now)
        and birds.get(key.0) is some(bird)
        and bird.status == :active
        and bird.combination == sighting.combination
    })

    kept_sightings = tx.keeps_rule(
      "a new sighting is its observer's, of an active bird, and not in the future",
      are_own_sightings,
    )
    proved require kept_sightings

    are_only_struck = sightings.all_changes(before.sightings, (key, old_row, new_row) => {
      was = old_row else return true
      is_own = was.observer_id == user_id and before.birds.get(key.0)?.status == :active
      is_erased = was.is_struck and new_row is none and not birds.has(key.0)
      (is_lead or is_own) and (new_row == was.struck() or is_erased)
    })

    kept_struck = tx.keeps_rule(
      "a sighting is only struck out by its observer or a lead, and then erased with its bird",
      are_only_struck,
    )
    proved require kept_struck

    own_recalls = recalls.all_changes(before.recalls, (key, old_row, _) => {
      if old_row is none { is_lead } else { key.0 == user_id }
    })

    kept_recalls =
      tx.keeps_rule("a lead's warning stays until its holder dismisses it", own_recalls)
    proved require kept_recalls

    are_warned = reservations.all_changes(before.reservations, (id, old_row, new_row) => {
      (some(held), none) = (old_row, new_row) else return true
      warning = Recall { combination: held.combination, lead_id: user_id, at: tx.now }
      held.holder_id == user_id
        or are_same_bands(held, birds.get(id))
        or recalls.get((held.holder_id, id)) == warning
    })

    kept_warned =
      tx.keeps_rule("a holder is warned when someone else releases their reservation", are_warned)
    proved require kept_warned

    // Undoing an ordinary fitting issues nothing new.
    are_held_back = reservations.all_changes(before.reservations, (id, old_row, new_row) => {
      (none, some(held)) = (old_row, new_row) else return true
      undone = before.birds.get(id)
      (are_same_bands(held, undone) and undone?.reserved_as is none)
        or after.doubt_about(held.combination, tx.now) is none
    })

    kept_back =
      tx.keeps_rule("nothing is issued that a warned holder may have fitted", are_held_back)
    proved require kept_back

    // The invariants keep it apart from the reservations.
    are_distinct = birds.all_changes(before.birds, (_, old_row, new_row) => {
      (none, some(bird)) = (old_row, new_row) else return true
      bird.reserved_as is none
        or (before.bird_like(bird.combination) is none
          and after.doubt_about(bird.combination, tx.now) is none)
    })

    kept_distinct =
      tx.keeps_rule("another order is unlike every bird, and all that's held back", are_distinct)
    proved require kept_distinct

    is_only_added_to = history.all_old_rows(before.history, _ => false)
    kept_history = tx.keeps_rule("the history is never rewritten", is_only_added_to)
    proved require kept_history

    rows_are_told = reservations.all_changes(
      before.reservations,
      (id, _, _) => after.tells_of(id, before),
    )
      and birds.all_changes(before.birds, (id, _, _) => after.tells_of(id, before))
      and field_notes.all_changes(before.field_notes, (id, _, _) => after.tells_of(id, before))
      and sightings.all_changes(
        before.sightings,
        (key, old_row, new_row) => after.tells_of(key.0, before)
          or (old_row is none and new_row is some(sighting) and sighting.replaced().is_empty()),
      )

    kept_told =
      tx.keeps_rule("each change to a reservation or a bird is in the history", rows_are_told)
    proved require kept_told

    stock_is_told = after.tells_of(the_stock, before) or Color.all.all(color => {
      taken = before.in_stock(color) - after.in_stock(color)
      taken == 0
        or i128(taken) == birds.total_change(before.birds, bird => bird.took_from_stock(color))
    })

    kept_stock_told = tx.keeps_rule("each delivery and count is in the history", stock_is_told)
    proved require kept_stock_told

    spares_are_told =
      spares.all_changes(before.spares, (_, _, _) => after.tells_of(the_stock, before))
    kept_spares_told = tx.keeps_rule("each change to spares is in the history", spares_are_told)
    proved require kept_spares_told

    are_true = history.all_changes(before.history, (key, _, new_row) => {
      event = new_row else return true
      event.user_id == user_id and event.at == tx.now and has_happened(before, after, key.0, event)
    })

    kept_true = tx.keeps_rule("the history says what was done, by whom and when", are_true)
    proved require kept_true

    // No mutation even tries to break an invariant, so nobody gets an error from its guard. Each
    // part of `is_valid` is proved by itself first, which is much quicker.
    if not tx.skips_proof {
      proved require if before.is_valid() { after.has_no_clashes() }
      proved require if before.is_valid() { after.has_no_shortage() }
      proved require if before.is_valid() { after.has_no_fitted_look_alikes() }
      proved require if before.is_valid() { after.has_no_doubles() }
      proved require if before.is_valid() { after.is_valid() }
    }
  }

  // These test `is_valid` after each change, and on the rows that a new release starts with. The
  // birds' unique indexes do the same for `has_no_doubles`.
  fn invariants(before: State, after: State, edit checks: saved_state.Checks) {
    are_clear = after.are_all_clear()
    checks.guard_rule("a reservation differs from all others in two positions", are_clear)

    // Comparing every pair after each change would be slow, and at a start every row counts as new.
    are_distinct = after.birds.all_changes(before.birds, (id, _, _) => after.stands_out(id))
    checks.guard_rule(
      "a fitted bird differs from all other fitted ones in two positions",
      are_distinct,
    )

    // One bird without notes would stop the register and its download for everyone.
    have_notes = after.birds.all_changes(before.birds, (id, _, _) => after.is_paired(id))
      and after.field_notes.all_changes(before.field_notes, (id, _, _) => after.is_paired(id))
    kept_notes = checks.keeps_rule("a bird and its notes are saved and erased together", have_notes)
    proved require kept_notes

    are_in_order = after.sightings.all_changes(before.sightings, (key, _, new_row) => {
      sighting = new_row else return true
      after.birds.get(key.0) is some(bird)
        and (sighting.is_struck or bird.was_banded_by(sighting.observation.seen_on))
    })
      and after.birds.all_changes(before.birds, (id, old_row, new_row) => {
        was = old_row else return true
        bird = new_row else return after.sightings.count_under(id) == 0
        bird.profile.banded_on == was.profile.banded_on
          or after.standing(id).all(it => bird.was_banded_by(it.seen_on))
      })

    kept_order = checks.keeps_rule("a sighting has a bird, which was banded by then", are_in_order)
    proved require kept_order

    are_covered = after.are_all_covered()
    checks.guard_rule("the reservations and spares never need more bands than remain", are_covered)
  }
}

// Whether a field worker may change a bird from this, or to it. It's none if there's no such bird.
fn is_workers_own(row: Bird?, user_id: Str) -> Bool {
  bird = row else return true
  bird.holder_id == user_id and bird.status == :active
}

fn Reservation.called_back(self) -> Reservation { Reservation { ..self, is_called_back: true } }

// Whether both are there, and that's the reservation from which the bird's bands came. A Bird's
// type says that it wears those same four.
fn are_same_bands(reservation_row: Reservation?, bird_row: Bird?) -> Bool {
  (some(held), some(bird)) = (reservation_row, bird_row) else return false
  held.combination == bird.reserved_order() and held.holder_id == bird.holder_id
}

fn Bird.was_banded_by(self, day: time.Date) -> Bool { (@profile.banded_on else day) <= day }

// A bird that was entered as already banded got its bands before the stock was counted.
fn Bird.took_from_stock(self, color: Color) -> Int {
  if @holder_id is none { 0 } else { @combination.needs(color) }
}

// How many more bands of this color the sightings that stand have replaced.
fn State.replaced_since(self, before: State, color: Color) -> i128 {
  @sightings.total_change(before.sightings, it => it.took_from_stock(color))
}

fn Sighting.took_from_stock(self, color: Color) -> Int {
  if @is_struck { 0 } else { @uses(color) }
}

// ## The history

// Whether it has more about this subject than it had before.
fn State.tells_of(self, subject: Text, before: State) -> Bool {
  @history.count_under(subject) > before.history.count_under(subject)
}

// What a loop has to keep true, for each of its changes to be in the history when it ends.
pub spec fn State.has_told_changes_since(self, before: State) -> Bool {
  every id: Text {
    added = @history.count_in(:under(id)) - before.history.count_in(:under(id))
    added > 0
      or (added == 0
        and @reservations.row(id) == before.reservations.row(id)
        and @birds.row(id) == before.birds.row(id)
        and @field_notes.row(id) == before.field_notes.row(id))
  }
}

// And for each of its entries to be true, if it reserves combinations or enters birds.
pub spec fn State.has_told_truly_since(self, before: State, user_id: Str, now: Moment) -> Bool {
  every key: (Text, Text) {
    identical(@history.row(key), before.history.row(key))
      or (before.history.row(key) is none
        and @history.row(key) is some(event)
        and (event.user_id, event.at) == (user_id, now)
        and event.happening is :reserved(_) | :entered
        and has_happened(before, self, key.0, event))
  }
}

// Whether that's what the change did to this reservation or bird, or to the stock.
fn has_happened(before: State, after: State, subject: Text, event: Event) -> Bool {
  (was_held, held) = (before.reservations.get(subject), after.reservations.get(subject))
  (old_bird, bird) = (before.birds.get(subject), after.birds.get(subject))
  is_fitting = old_bird is none and held is none and are_same_bands(was_held, bird)
  match event.happening {
    :reserved(combination) =>
      was_held is none and held?.combination == combination and bird == old_bird
    :called_back => was_held is some(was) and not was.is_called_back and held == was.called_back()
    :released => was_held is not none and held is none and bird == old_bird
    :fitted => is_fitting and bird?.combination == was_held?.combination
    :fitted_in_another_order(reserved, worn) => is_fitting
      and reserved != worn
      and was_held?.combination == reserved
      and bird?.combination == worn
    :fitting_undone => bird is none and are_same_bands(held, old_bird)
    :entered => old_bird is none and bird is some(entered) and entered.holder_id is none
    :corrected => old_bird is not none
      and bird?.status == old_bird?.status
      and (bird != old_bird or after.field_notes.get(subject) != before.field_notes.get(subject))
    :status_set(status) => old_bird is some(was)
      and was.status != status
      and bird == Bird { ..was, status }
    :added(color, count) =>
      subject == the_stock and after.in_stock(color) - before.in_stock(color) == count
    :recounted(color, was, now) =>
      subject == the_stock and before.in_stock(color) == was and after.in_stock(color) == now
    :spares_reserved(color, count) => subject == the_stock
      and after.spares_of(event.user_id, color) - before.spares_of(event.user_id, color) == count
    :spares_returned(holder_id, color, count) => subject == the_stock
      and before.spares_of(holder_id, color) - after.spares_of(holder_id, color) == count
    :replaced(key, combination, positions) => (subject == key.0 or subject == the_stock)
      and not before.sightings.has(key)
      and after.sightings.get(key) is some(sighting)
      and sighting.combination == combination
      and sighting.replaced() == positions
    :put_back(returned) => subject == the_stock and Color.all.all(color => {
      after.in_stock(color) - before.in_stock(color) == returned.count(it => it == color)
    })
    :struck(id, seen_on) => before.sightings.get((subject, id)) is some(was)
      and not was.is_struck
      and was.observation.seen_on == seen_on
      and after.sightings.get((subject, id)) == was.struck()
  }
}

// ## What's true of all the rows

pub spec fn State.is_valid(self) -> Bool {
  @has_no_clashes() and @has_no_fitted_look_alikes() and @has_no_doubles() and @has_no_shortage()
}

spec fn State.has_no_clashes(self) -> Bool {
  every id: Text {
    if @reservations.row(id) is some(held) {
      @is_clear_of_reservations(held.combination, id) and @is_clear_of_birds(held.combination)
    }
  }
}

// Whether this bird got its bands through a reservation, and has been active ever since. While a
// bird is retired its combination is free, so one that's made active again may have a look-alike.
pub spec fn State.is_fitted(self, id: Str, bird: Bird) -> Bool {
  bird.holder_id is not none and bird.status == :active and not @was_brought_back(id)
}

spec fn State.has_no_fitted_look_alikes(self) -> Bool {
  every id: Text {
    every other_id: Text {
      if id != other_id
          and @birds.row(id) is some(bird)
          and @birds.row(other_id) is some(other)
          and @is_fitted(id, bird)
          and @is_fitted(other_id, other) {
        are_apart(bird.combination, other.combination)
      }
    }
  }
}

spec fn State.has_no_doubles(self) -> Bool {
  every id: Text {
    every other_id: Text {
      if id != other_id
          and @birds.row(id) is some(bird)
          and @birds.row(other_id) is some(other)
          and bird.status == :active
          and other.status == :active {
        bird.combination != other.combination and have_different_rings(bird.profile, other.profile)
      }
    }
  }
}

// This is also true if either has no ring.
pub spec fn have_different_rings(profile: Profile, other: Profile) -> Bool {
  (some(ring), some(other_ring)) = (profile.ring, other.ring) else return true
  if ring_key(ring) returns key {
    if ring_key(other_ring) returns other_key { key != other_key }
  }
}

spec fn State.has_no_shortage(self) -> Bool {
  every color: Color { @needed(color) <= @in_stock(color) }
}

fn State.are_all_clear(self) -> Bool {
  claim result == @has_no_clashes()

  for row in @reservations.all() {
    combination = row.value().combination
    if @reservation_like(combination, own_id: row.key()) is not none { return false }
    if @bird_like(combination) is not none { return false }
  }

  true
}

fn State.stands_out(self, id: Text) -> Bool {
  claim result == every other_id: Text {
    if id != other_id
        and @birds.row(id) is some(bird)
        and @birds.row(other_id) is some(other)
        and @is_fitted(id, bird)
        and @is_fitted(other_id, other) {
      are_apart(bird.combination, other.combination)
    }
  }

  bird = @birds.get(id) else return true
  if not @counts_as_fitted(id, bird) { return true }
  for row in @birds.all() {
    if row.key() == id or row.read(other => are_apart(bird.combination, other.combination)) {
      continue
    }

    if @counts_as_fitted(row.key(), row.value()) { return false }
  }

  true
}

fn State.counts_as_fitted(self, id: Text, bird: Bird) -> Bool {
  claim result == @is_fitted(id, bird)

  if bird.holder_id is none or bird.status != :active { return false }
  for row in @history.all().under(id) {
    if row.value().happening == :status_set(:active) { return false }
  }

  true
}

fn State.is_paired(self, id: Text) -> Bool { @birds.has(id) == @field_notes.has(id) }

fn State.are_all_covered(self) -> Bool {
  claim result == @has_no_shortage()

  Color.all.all(color => @free(color) >= 0)
}

pub proof fn new_state_is_valid() { claim State {}.is_valid() }
