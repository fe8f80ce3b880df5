// The rules that every change has to follow, whichever mutation makes it. If one is broken, nothing
// is saved. Each subject's are in a file in rules/, and NOTES.md has them in plain words.
part of state

pub State is saved_state.Stored {
  keeps_members = true
  keeps_jobs = true
  staff_role = Role.lead.rank()

  fn add_to_change(before: State, edit after: State, edit _tx: saved_state.Tx) {
    after.stock_revisions = revisions_after(before, after)
  }

  // Who may change what. `stet prove` shows that no mutation breaks a `keeps_rule`.
  fn rules(before: State, after: State, edit tx: saved_state.Tx) {
    // A new table won't compile until it's listed here, as a reminder to give it rules.
    State {
      names,
      stock: _,
      stock_revisions: _,
      spares: _,
      reservations: _,
      birds: _,
      field_notes: _,
      sightings: _,
      held_back: _,
      history: _,
    } = after

    only_own_name = names.all_changes(before.names, (member_id, _, _) => member_id == tx.user_id)
    tx.guard_rule("only a lead can set someone else's name", is_lead(tx) or only_own_name)

    keep_reservation_rules(before, after, edit tx)
    keep_bird_rules(before, after, edit tx)
    keep_stock_rules(before, after, edit tx)
    keep_sighting_rules(before, after, edit tx)
    keep_held_back_rules(before, after, edit tx)
    keep_history_rules(before, after, edit tx)

    // No mutation even tries to break an invariant, so nobody gets an error from its guard. Each
    // part of `is_valid` is proved by itself first, which is much quicker.
    if not tx.skips_proof {
      proved require if before.is_valid() { after.has_no_clashes() }
      proved require if before.is_valid() { after.has_no_shortage() }
      proved require if before.is_valid() { after.has_no_fitted_look_alikes() }
      proved require if before.is_valid() { after.has_no_doubles() }
      proved require if before.is_valid() { after.is_valid() }
    }
  }

  // These test `is_valid` after each change, and on the rows that a new release starts with. The
  // birds' unique indexes do the same for `has_no_doubles`.
  fn invariants(before: State, after: State, edit checks: saved_state.Checks) {
    are_clear = after.are_all_clear()
    checks.guard_rule("a reservation differs from all others in two positions", are_clear)

    are_distinct = after.do_changed_birds_stand_out(before)
    checks.guard_rule(
      "a fitted bird differs from all other fitted ones in two positions",
      are_distinct,
    )

    have_notes = after.do_birds_have_notes(before)
    notes_go_with_birds =
      checks.keeps_rule("a bird and its notes are saved and erased together", have_notes)
    proved require notes_go_with_birds

    are_in_order = after.do_sightings_follow_banding(before)
    banding_comes_first =
      checks.keeps_rule("a sighting has a bird, which was banded by then", are_in_order)
    proved require banding_comes_first

    are_covered = after.are_all_covered()
    checks.guard_rule("the reservations and spares never need more bands than remain", are_covered)
  }
}

fn is_lead(tx: saved_state.Tx) -> Bool { roles.is_lead(tx.role) }

// What's true of all the rows. Each part is defined beside its subject's rules.
pub spec fn State.is_valid(self) -> Bool {
  @has_no_clashes() and @has_no_fitted_look_alikes() and @has_no_doubles() and @has_no_shortage()
}

pub proof fn new_state_is_valid() { claim State {}.is_valid() }
