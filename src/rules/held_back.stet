// When a lead releases someone else's reservation, it's held back, and its holder is warned.
part of state

fn keep_held_back_rules(before: State, after: State, edit tx: saved_state.Tx) {
  State { reservations, birds, held_back, .. } = after

  stay_until_dismissed = held_back.all_changes(before.held_back, (key, old_row, _) => {
    if old_row is none { is_lead(tx) } else { key.0 == tx.user_id }
  })

  warning_stays =
    tx.keeps_rule("a lead's warning stays until its holder dismisses it", stay_until_dismissed)
  proved require warning_stays

  are_warned = reservations.all_changes(before.reservations, (id, old_row, new_row) => {
    (some(held), none) = (old_row, new_row) else return true
    expected = HeldBack { combination: held.combination, lead_id: tx.user_id, at: tx.now }
    held.holder_id == tx.user_id
      or are_same_bands(held, birds.get(id))
      or held_back.get((held.holder_id, id)) == expected
  })

  holder_is_warned =
    tx.keeps_rule("a holder is warned when someone else releases their reservation", are_warned)
  proved require holder_is_warned

  // Undoing an ordinary fitting issues nothing new.
  are_clear = reservations.all_changes(before.reservations, (id, old_row, new_row) => {
    (none, some(held)) = (old_row, new_row) else return true
    undone = before.birds.get(id)
    (are_same_bands(held, undone) and undone?.reserved_as is none)
      or after.held_back_like(held.combination, tx.now) is none
  })

  nothing_held_back_is_issued =
    tx.keeps_rule("nothing is issued that a warned holder may have fitted", are_clear)
  proved require nothing_held_back_is_issued
}
