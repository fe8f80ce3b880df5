// The rules that every change has to follow, whichever mutation makes it. If one is broken, nothing
// is saved. Each subject's are in a file in rules/, and NOTES.md has them in plain words.
part of state

pub State is saved_state.Stored {
  keeps_members = true
  keeps_jobs = true
  staff_role = Role.lead.rank()

  fn add_to_change(before: State, edit after: State, edit _tx: saved_state.Tx) {
    after.stock_revisions = revisions_after(before, after)
  }

  // Who may change what. `stet prove` shows that no mutation breaks a `keeps_rule`.
  fn rules(before: State, after: State, edit tx: saved_state.Tx) {
    // A new table won't compile until it's listed here, as a reminder to give it rules.
    State {
      names,
      stock: _,
      stock_revisions: _,
      spares: _,
      reservations: _,
      birds: _,
      field_notes: _,
      sightings: _,
      recalls: _,
      history: _,
    } = after

    only_own_name = names.all_changes(before.names, (member_id, _, _) => member_id == tx.user_id)
    tx.guard_rule("only a lead can set someone else's name", is_lead(tx) or only_own_name)

    keep_reservation_rules(before, after, edit tx)
    keep_bird_rules(before, after, edit tx)
    keep_stock_rules(before, after, edit tx)
    keep_sighting_rules(before, after, edit tx)
    keep_held_back_rules(before, after, edit tx)
    keep_history_rules(before, after, edit tx)

    // No mutation even tries to break an invariant, so nobody gets an error from its guard. Each
    // part of `is_valid` is proved by itself first, which is much quicker.
    if not tx.skips_proof {
      proved require if before.is_valid() { after.has_no_clashes() }
      proved require if before.is_valid() { after.has_no_shortage() }
      proved require if before.is_valid() { after.has_no_fitted_look_alikes() }
      proved require if before.is_valid() { after.has_no_doubles() }
      proved require if before.is_valid() { after.is_valid() }
    }
  }

  // These test `is_valid` after each change, and on the rows that a new release starts with. The
  // birds' unique indexes do the same for `has_no_doubles`.
  fn invariants(before: State, after: State, edit checks: saved_state.Checks) {
    are_clear = after.are_all_clear()
    checks.guard_rule("a reservation differs from all others in two positions", are_clear)

    // Comparing every pair after each change would be slow, and at a start every row counts as new.
    are_distinct = after.birds.all_changes(before.birds, (id, _, _) => after.stands_out(id))
    checks.guard_rule(
      "a fitted bird differs from all other fitted ones in two positions",
      are_distinct,
    )

    // One bird without notes would stop the register and its download for everyone.
    have_notes = after.birds.all_changes(before.birds, (id, _, _) => after.is_paired(id))
      and after.field_notes.all_changes(before.field_notes, (id, _, _) => after.is_paired(id))
    kept_notes = checks.keeps_rule("a bird and its notes are saved and erased together", have_notes)
    proved require kept_notes

    are_in_order = after.sightings.all_changes(before.sightings, (key, _, new_row) => {
      sighting = new_row else return true
      after.birds.get(key.0) is some(bird)
        and (sighting.is_struck or bird.was_banded_by(sighting.observation.seen_on))
    })
      and after.birds.all_changes(before.birds, (id, old_row, new_row) => {
        was = old_row else return true
        bird = new_row else return after.sightings.count_under(id) == 0
        bird.profile.banded_on == was.profile.banded_on
          or after.standing(id).all(it => bird.was_banded_by(it.seen_on))
      })

    kept_order = checks.keeps_rule("a sighting has a bird, which was banded by then", are_in_order)
    proved require kept_order

    are_covered = after.are_all_covered()
    checks.guard_rule("the reservations and spares never need more bands than remain", are_covered)
  }
}

fn is_lead(tx: saved_state.Tx) -> Bool { roles.is_lead(tx.role) }

fn Bird.was_banded_by(self, day: time.Date) -> Bool { (@profile.banded_on else day) <= day }

// ## What's true of all the rows

pub spec fn State.is_valid(self) -> Bool {
  @has_no_clashes() and @has_no_fitted_look_alikes() and @has_no_doubles() and @has_no_shortage()
}

spec fn State.has_no_clashes(self) -> Bool {
  every id: Text {
    if @reservations.row(id) is some(held) {
      @is_clear_of_reservations(held.combination, id) and @is_clear_of_birds(held.combination)
    }
  }
}

// Whether this bird got its bands through a reservation, and has been active ever since. While a
// bird is retired its combination is free, so one that's made active again may have a look-alike.
pub spec fn State.is_fitted(self, id: Str, bird: Bird) -> Bool {
  bird.holder_id is not none and bird.status == :active and not @was_brought_back(id)
}

spec fn State.has_no_fitted_look_alikes(self) -> Bool {
  every id: Text {
    every other_id: Text {
      if id != other_id
          and @birds.row(id) is some(bird)
          and @birds.row(other_id) is some(other)
          and @is_fitted(id, bird)
          and @is_fitted(other_id, other) {
        are_apart(bird.combination, other.combination)
      }
    }
  }
}

spec fn State.has_no_doubles(self) -> Bool {
  every id: Text {
    every other_id: Text {
      if id != other_id
          and @birds.row(id) is some(bird)
          and @birds.row(other_id) is some(other)
          and bird.status == :active
          and other.status == :active {
        bird.combination != other.combination and have_different_rings(bird.profile, other.profile)
      }
    }
  }
}

// This is also true if either has no ring.
pub spec fn have_different_rings(profile: Profile, other: Profile) -> Bool {
  (some(ring), some(other_ring)) = (profile.ring, other.ring) else return true
  if ring_key(ring) returns key {
    if ring_key(other_ring) returns other_key { key != other_key }
  }
}

spec fn State.has_no_shortage(self) -> Bool {
  every color: Color { @needed(color) <= @in_stock(color) }
}

fn State.are_all_clear(self) -> Bool {
  claim result == @has_no_clashes()

  for row in @reservations.all() {
    combination = row.value().combination
    if @reservation_like(combination, own_id: row.key()) is not none { return false }
    if @bird_like(combination) is not none { return false }
  }

  true
}

fn State.stands_out(self, id: Text) -> Bool {
  claim result == every other_id: Text {
    if id != other_id
        and @birds.row(id) is some(bird)
        and @birds.row(other_id) is some(other)
        and @is_fitted(id, bird)
        and @is_fitted(other_id, other) {
      are_apart(bird.combination, other.combination)
    }
  }

  bird = @birds.get(id) else return true
  if not @counts_as_fitted(id, bird) { return true }
  for row in @birds.all() {
    if row.key() == id or row.read(other => are_apart(bird.combination, other.combination)) {
      continue
    }

    if @counts_as_fitted(row.key(), row.value()) { return false }
  }

  true
}

fn State.counts_as_fitted(self, id: Text, bird: Bird) -> Bool {
  claim result == @is_fitted(id, bird)

  if bird.holder_id is none or bird.status != :active { return false }
  for row in @history.all().under(id) {
    if row.value().happening == :status_set(:active) { return false }
  }

  true
}

fn State.is_paired(self, id: Text) -> Bool { @birds.has(id) == @field_notes.has(id) }

fn State.are_all_covered(self) -> Bool {
  claim result == @has_no_shortage()

  Color.all.all(color => @free(color) >= 0)
}

pub proof fn new_state_is_valid() { claim State {}.is_valid() }
