// Who may record a sighting, strike it out and erase it, and which dates it can have.
part of state

fn keep_sighting_rules(before: State, after: State, edit tx: saved_state.Tx) {
  State { birds, sightings, .. } = after

  are_own = sightings.all_changes(before.sightings, (key, old_row, new_row) => {
    (none, some(sighting)) = (old_row, new_row) else return true
    sighting.observer_id == tx.user_id
      and not sighting.is_struck
      and sighting.observation.seen_on <= island.date_at(tx.now)
      and birds.get(key.0) is some(bird)
      and bird.status == :active
      and bird.combination == sighting.combination
  })

  new_sighting_is_sound = tx.keeps_rule(
    "a new sighting is its observer's, of an active bird, and not in the future",
    are_own,
  )
  proved require new_sighting_is_sound

  are_only_struck = sightings.all_changes(before.sightings, (key, old_row, new_row) => {
    was = old_row else return true
    is_own = was.observer_id == tx.user_id and before.birds.get(key.0)?.status == :active
    is_erased = was.is_struck and new_row is none and not birds.has(key.0)
    (is_lead(tx) or is_own) and (new_row == was.struck() or is_erased)
  })

  sighting_is_only_struck = tx.keeps_rule(
    "a sighting is only struck out by its observer or a lead, and then erased with its bird",
    are_only_struck,
  )
  proved require sighting_is_only_struck
}

// ## What's true of all the rows

fn State.do_sightings_follow_banding(self, before: State) -> Bool {
  @sightings.all_changes(before.sightings, (key, _, new_row) => {
    sighting = new_row else return true
    @birds.get(key.0) is some(bird)
      and (sighting.is_struck or bird.was_banded_by(sighting.observation.seen_on))
  })
    and @birds.all_changes(before.birds, (id, old_row, new_row) => {
      was = old_row else return true
      bird = new_row else return @sightings.count_under(id) == 0
      bird.profile.banded_on == was.profile.banded_on
        or @standing(id).all(it => bird.was_banded_by(it.seen_on))
    })
}

fn Bird.was_banded_by(self, day: time.Date) -> Bool { (@profile.banded_on else day) <= day }
