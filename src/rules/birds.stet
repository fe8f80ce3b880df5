// Who may add, change and erase a bird, and which bands it wears.
part of state

fn keep_bird_rules(before: State, after: State, edit tx: saved_state.Tx) {
  State { reservations, birds, field_notes, .. } = after

  own_birds = birds.all_changes(before.birds, (_, old_row, new_row) => {
    is_workers_own(old_row, tx.user_id) and is_workers_own(new_row, tx.user_id)
  })

  only_lead_edits_others =
    tx.keeps_rule("only a lead enters, retires or edits another's bird", is_lead(tx) or own_birds)
  proved require only_lead_edits_others

  are_fresh = birds.all_changes(before.birds, (id, _, new_row) => {
    new_row is not none or before.is_fresh_fitting_by(tx.user_id, id, tx.now)
  })

  worker_only_erases_fresh = tx.keeps_rule(
    "a worker only erases a new bird that's all their own work",
    is_lead(tx) or are_fresh,
  )
  proved require worker_only_erases_fresh

  wear_reserved = birds.all_changes(before.birds, (id, old_row, new_row) => {
    match (old_row, new_row) {
      (none, some(bird)) =>
        bird.holder_id is none or are_same_bands(before.reservations.get(id), bird)
      (some(was), some(bird)) => bird.combination == was.combination
        and bird.reserved_as == was.reserved_as
        and bird.holder_id == was.holder_id
      (was, none) => are_same_bands(reservations.get(id), was)
    }
  })

  bird_wears_what_was_reserved =
    tx.keeps_rule("a bird wears what was reserved for it, unless that's undone", wear_reserved)
  proved require bird_wears_what_was_reserved

  own_notes = field_notes.all_changes(before.field_notes, (id, _, _) => {
    is_workers_own(before.birds.get(id), tx.user_id) and is_workers_own(birds.get(id), tx.user_id)
  })

  only_lead_edits_others_notes =
    tx.keeps_rule("only a lead edits the notes on another's bird", is_lead(tx) or own_notes)
  proved require only_lead_edits_others_notes

  // The reservations' invariant keeps it apart from those.
  are_distinct = birds.all_changes(before.birds, (_, old_row, new_row) => {
    (none, some(bird)) = (old_row, new_row) else return true
    bird.reserved_as is none
      or (before.bird_like(bird.combination) is none
        and after.doubt_about(bird.combination, tx.now) is none)
  })

  other_order_is_distinct =
    tx.keeps_rule("another order is unlike every bird, and all that's held back", are_distinct)
  proved require other_order_is_distinct
}

// Whether a field worker may change a bird from this, or to it. It's none if there's no such bird.
fn is_workers_own(row: Bird?, user_id: Str) -> Bool {
  bird = row else return true
  bird.holder_id == user_id and bird.status == :active
}

// Whether both are there, and that's the reservation from which the bird's bands came. A Bird's
// type says that it wears those same four.
fn are_same_bands(reservation_row: Reservation?, bird_row: Bird?) -> Bool {
  (some(held), some(bird)) = (reservation_row, bird_row) else return false
  held.combination == bird.reserved_order() and held.holder_id == bird.holder_id
}
