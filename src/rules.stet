// The rules that every change has to follow, whichever mutation makes it. If one is broken, nothing
// is saved. NOTES.md has them in plain words.
part of state

pub State is saved_state.Stored {
  keeps_members = true
  keeps_jobs = true
  staff_role = Role.lead.rank()

  // Who may change what.
  fn rules(before: State, after: State, edit tx: saved_state.Tx) {
    State { names, stock, reservations } = after
    (user_id, is_lead) = (tx.user_id, roles.is_lead(tx.role))

    only_own_name = names.all_changes(before.names, (member_id, _, _) => member_id == user_id)
    tx.guard_rule("only a lead can set someone else's name", is_lead or only_own_name)

    kept_stock = tx.keeps_rule("only a lead changes the stock", is_lead or stock == before.stock)
    proved require kept_stock

    only_own_ends =
      reservations.all_old_rows(before.reservations, held => held.holder_id == user_id)
    kept_ends =
      tx.keeps_rule("only its holder or a lead ends a reservation", is_lead or only_own_ends)
    proved require kept_ends

    are_own = reservations.all_changes(before.reservations, (_, old_row, new_row) => {
      held = new_row else return true
      old_row is none and held.holder_id == user_id
    })

    kept_holders = tx.keeps_rule("a reservation is made by its holder, and never altered", are_own)
    proved require kept_holders

    // No mutation even tries to break an invariant, so nobody gets an error from its guard.
    if not tx.skips_proof {
      proved require if before.is_valid() { after.is_valid() }
    }
  }

  // These test `is_valid` after each change, and on the rows that a new release starts with.
  fn invariants(_before: State, after: State, edit checks: saved_state.Checks) {
    checks.guard_rule(
      "a reservation differs from all others in two positions",
      after.are_all_clear(),
    )
    checks.guard_rule("the reservations never need more bands than remain", after.are_all_covered())
  }
}

spec fn State.is_valid(self) -> Bool { @has_no_clashes() and @has_no_shortage() }

spec fn State.has_no_clashes(self) -> Bool {
  every id: Text {
    if @reservations.row(id) is some(held) { @is_clear_of_reservations(held.combination, id) }
  }
}

spec fn State.has_no_shortage(self) -> Bool {
  every color: Color { @needed(color) <= @in_stock(color) }
}

fn State.are_all_clear(self) -> Bool {
  claim result == @has_no_clashes()

  for row in @reservations.all() {
    if @reservation_like(row.value().combination, own_id: row.key()) is not none { return false }
  }

  true
}

fn State.are_all_covered(self) -> Bool {
  claim result == @has_no_shortage()

  Color.all.all(color => @free(color) >= 0)
}

pub proof fn new_state_is_valid() { claim State {}.is_valid() }
