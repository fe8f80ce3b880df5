// Who may make, alter and end a reservation, and what it has to differ from.
part of state

fn keep_reservation_rules(before: State, after: State, edit tx: saved_state.Tx) {
  State { reservations, birds, .. } = after

  ends_own = reservations.all_old_rows(before.reservations, held => held.holder_id == tx.user_id)
  only_holder_or_lead_ends =
    tx.keeps_rule("only its holder or a lead ends a reservation", is_lead(tx) or ends_own)
  proved require only_holder_or_lead_ends

  are_own = reservations.all_changes(before.reservations, (id, old_row, new_row) => {
    held = new_row else return true
    is_undone = is_lead(tx) and not birds.has(id) and are_same_bands(held, before.birds.get(id))
    was = old_row else return held.holder_id == tx.user_id or is_undone
    held == was.called_back()
  })

  only_holder_makes =
    tx.keeps_rule("a reservation is made by its holder, and only altered by a call back", are_own)
  proved require only_holder_makes

  leads_call_back = reservations.all_changes(before.reservations, (_, old_row, new_row) => {
    new_row?.is_called_back != true or (is_lead(tx) and old_row is not none)
  })

  only_lead_calls_back = tx.keeps_rule("only a lead calls a reservation back", leads_call_back)
  proved require only_lead_calls_back
}

fn Reservation.called_back(self) -> Reservation { Reservation { ..self, is_called_back: true } }

// ## What's true of all the rows

spec fn State.has_no_clashes(self) -> Bool {
  every id: Text {
    if @reservations.row(id) is some(held) {
      @is_clear_of_reservations(held.combination, id) and @is_clear_of_birds(held.combination)
    }
  }
}

fn State.are_all_clear(self) -> Bool {
  claim result == @has_no_clashes()

  for row in @reservations.all() {
    combination = row.value().combination
    if @reservation_like(combination, own_id: row.key()) is not none { return false }
    if @bird_like(combination) is not none { return false }
  }

  true
}
