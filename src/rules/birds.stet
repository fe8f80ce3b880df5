// Who may add, change and erase a bird, which bands it wears, and how birds differ.
part of state

fn keep_bird_rules(before: State, after: State, edit tx: saved_state.Tx) {
  State { reservations, birds, field_notes, .. } = after

  own_birds = birds.all_changes(before.birds, (_, old_row, new_row) => {
    is_workers_own(old_row, tx.user_id) and is_workers_own(new_row, tx.user_id)
  })

  only_lead_edits_others =
    tx.keeps_rule("only a lead enters, retires or edits another's bird", is_lead(tx) or own_birds)
  proved require only_lead_edits_others

  are_fresh = birds.all_changes(before.birds, (id, _, new_row) => {
    new_row is not none or before.is_fresh_fitting_by(tx.user_id, id, tx.now)
  })

  worker_only_erases_fresh = tx.keeps_rule(
    "a worker only erases a new bird that's all their own work",
    is_lead(tx) or are_fresh,
  )
  proved require worker_only_erases_fresh

  wear_reserved = birds.all_changes(before.birds, (id, old_row, new_row) => {
    match (old_row, new_row) {
      (none, some(bird)) =>
        bird.holder_id is none or are_same_bands(before.reservations.get(id), bird)
      (some(was), some(bird)) => bird.combination == was.combination
        and bird.reserved_as == was.reserved_as
        and bird.holder_id == was.holder_id
      (was, none) => are_same_bands(reservations.get(id), was)
    }
  })

  bird_wears_what_was_reserved =
    tx.keeps_rule("a bird wears what was reserved for it, unless that's undone", wear_reserved)
  proved require bird_wears_what_was_reserved

  own_notes = field_notes.all_changes(before.field_notes, (id, _, _) => {
    is_workers_own(before.birds.get(id), tx.user_id) and is_workers_own(birds.get(id), tx.user_id)
  })

  only_lead_edits_others_notes =
    tx.keeps_rule("only a lead edits the notes on another's bird", is_lead(tx) or own_notes)
  proved require only_lead_edits_others_notes

  // The reservations' invariant keeps it apart from those.
  are_distinct = birds.all_changes(before.birds, (_, old_row, new_row) => {
    (none, some(bird)) = (old_row, new_row) else return true
    bird.reserved_as is none
      or (before.bird_like(bird.combination) is none
        and after.held_back_like(bird.combination, tx.now) is none)
  })

  other_order_is_distinct =
    tx.keeps_rule("another order is unlike every bird, and all that's held back", are_distinct)
  proved require other_order_is_distinct
}

// Whether a field worker may change a bird from this, or to it. It's none if there's no such bird.
fn is_workers_own(row: Bird?, user_id: Str) -> Bool {
  bird = row else return true
  bird.holder_id == user_id and bird.status == :active
}

// Whether both are there, and that's the reservation from which the bird's bands came. A Bird's
// type says that it wears those same four.
fn are_same_bands(reservation_row: Reservation?, bird_row: Bird?) -> Bool {
  (some(held), some(bird)) = (reservation_row, bird_row) else return false
  held.combination == bird.reserved_order() and held.holder_id == bird.holder_id
}

// ## What's true of all the rows

spec fn State.has_no_doubles(self) -> Bool {
  every id: Text {
    every other_id: Text {
      if id != other_id
          and @birds.row(id) is some(bird)
          and @birds.row(other_id) is some(other)
          and bird.status == :active
          and other.status == :active {
        bird.combination != other.combination and have_different_rings(bird.profile, other.profile)
      }
    }
  }
}

// This is also true if either has no ring.
pub spec fn have_different_rings(profile: Profile, other: Profile) -> Bool {
  (some(ring), some(other_ring)) = (profile.ring, other.ring) else return true
  if ring_key(ring) returns key {
    if ring_key(other_ring) returns other_key { key != other_key }
  }
}

// Whether this bird got its bands through a reservation, and has been active ever since. While a
// bird is retired its combination is free, so one that's made active again may have a look-alike.
pub spec fn State.is_fitted(self, id: Str, bird: Bird) -> Bool {
  bird.holder_id is not none and bird.status == :active and not @was_brought_back(id)
}

spec fn State.has_no_fitted_look_alikes(self) -> Bool {
  every id: Text {
    every other_id: Text {
      if id != other_id
          and @birds.row(id) is some(bird)
          and @birds.row(other_id) is some(other)
          and @is_fitted(id, bird)
          and @is_fitted(other_id, other) {
        are_apart(bird.combination, other.combination)
      }
    }
  }
}

// Comparing every pair after each change would be slow, and at a start every row counts as new.
fn State.do_changed_birds_stand_out(self, before: State) -> Bool {
  @birds.all_changes(before.birds, (id, _, _) => @stands_out(id))
}

fn State.stands_out(self, id: Text) -> Bool {
  claim result == every other_id: Text {
    if id != other_id
        and @birds.row(id) is some(bird)
        and @birds.row(other_id) is some(other)
        and @is_fitted(id, bird)
        and @is_fitted(other_id, other) {
      are_apart(bird.combination, other.combination)
    }
  }

  bird = @birds.get(id) else return true
  if not @counts_as_fitted(id, bird) { return true }
  for row in @birds.all() {
    if row.key() == id or row.read(other => are_apart(bird.combination, other.combination)) {
      continue
    }

    if @counts_as_fitted(row.key(), row.value()) { return false }
  }

  true
}

fn State.counts_as_fitted(self, id: Text, bird: Bird) -> Bool {
  claim result == @is_fitted(id, bird)

  if bird.holder_id is none or bird.status != :active { return false }
  for row in @history.all().under(id) {
    if row.value().happening == :status_set(:active) { return false }
  }

  true
}

// One bird without notes would stop the register and its download for everyone.
fn State.do_birds_have_notes(self, before: State) -> Bool {
  @birds.all_changes(before.birds, (id, _, _) => @is_paired(id))
    and @field_notes.all_changes(before.field_notes, (id, _, _) => @is_paired(id))
}

fn State.is_paired(self, id: Text) -> Bool { @birds.has(id) == @field_notes.has(id) }
