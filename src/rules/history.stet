// The history tells of every change, truly, and is only added to.
part of state

fn keep_history_rules(before: State, after: State, edit tx: saved_state.Tx) {
  State { spares, reservations, birds, field_notes, sightings, history, .. } = after

  is_only_added_to = history.all_old_rows(before.history, _ => false)
  history_is_fixed = tx.keeps_rule("the history is never rewritten", is_only_added_to)
  proved require history_is_fixed

  rows_are_told = reservations.all_changes(
    before.reservations,
    (id, _, _) => after.tells_of(id, before),
  )
    and birds.all_changes(before.birds, (id, _, _) => after.tells_of(id, before))
    and field_notes.all_changes(before.field_notes, (id, _, _) => after.tells_of(id, before))
    and sightings.all_changes(
      before.sightings,
      (key, old_row, new_row) => after.tells_of(key.0, before)
        or (old_row is none and new_row is some(sighting) and sighting.replaced().is_empty()),
    )

  history_has_each_row =
    tx.keeps_rule("each change to a reservation or a bird is in the history", rows_are_told)
  proved require history_has_each_row

  stock_is_told = after.tells_of(the_stock, before) or Color.all.all(color => {
    taken = before.in_stock(color) - after.in_stock(color)
    taken == 0 or i128(taken) == after.fitted_since(before, color)
  })

  history_has_the_stock = tx.keeps_rule("each delivery and count is in the history", stock_is_told)
  proved require history_has_the_stock

  spares_are_told =
    spares.all_changes(before.spares, (_, _, _) => after.tells_of(the_stock, before))
  history_has_the_spares = tx.keeps_rule("each change to spares is in the history", spares_are_told)
  proved require history_has_the_spares

  are_true = history.all_changes(before.history, (key, _, new_row) => {
    event = new_row else return true
    event.user_id == tx.user_id and event.at == tx.now and has_happened(before, after, key.0, event)
  })

  history_is_true = tx.keeps_rule("the history says what was done, by whom and when", are_true)
  proved require history_is_true
}

// Whether it has more about this subject than it had before.
fn State.tells_of(self, subject: Text, before: State) -> Bool {
  @history.count_under(subject) > before.history.count_under(subject)
}

// What a loop has to keep true, for each of its changes to be in the history when it ends.
pub spec fn State.has_told_changes_since(self, before: State) -> Bool {
  every id: Text {
    added = @history.count_in(:under(id)) - before.history.count_in(:under(id))
    added > 0
      or (added == 0
        and @reservations.row(id) == before.reservations.row(id)
        and @birds.row(id) == before.birds.row(id)
        and @field_notes.row(id) == before.field_notes.row(id))
  }
}

// And for each of its entries to be true, if it reserves combinations or enters birds.
pub spec fn State.has_told_truly_since(self, before: State, user_id: Str, now: Moment) -> Bool {
  every key: (Text, Text) {
    identical(@history.row(key), before.history.row(key))
      or (before.history.row(key) is none
        and @history.row(key) is some(event)
        and (event.user_id, event.at) == (user_id, now)
        and event.happening is :reserved(_) | :entered
        and has_happened(before, self, key.0, event))
  }
}

// Whether that's what the change did to this reservation or bird, or to the stock.
fn has_happened(before: State, after: State, subject: Text, event: Event) -> Bool {
  (was_held, held) = (before.reservations.get(subject), after.reservations.get(subject))
  (old_bird, bird) = (before.birds.get(subject), after.birds.get(subject))
  is_fitting = old_bird is none and held is none and are_same_bands(was_held, bird)
  match event.happening {
    :reserved(combination) =>
      was_held is none and held?.combination == combination and bird == old_bird
    :called_back => was_held is some(was) and not was.is_called_back and held == was.called_back()
    :released => was_held is not none and held is none and bird == old_bird
    :fitted => is_fitting and bird?.combination == was_held?.combination
    :fitted_in_another_order(reserved, worn) => is_fitting
      and reserved != worn
      and was_held?.combination == reserved
      and bird?.combination == worn
    :fitting_undone => bird is none and are_same_bands(held, old_bird)
    :entered => old_bird is none and bird is some(entered) and entered.holder_id is none
    :corrected => old_bird is not none
      and bird?.status == old_bird?.status
      and (bird != old_bird or after.field_notes.get(subject) != before.field_notes.get(subject))
    :status_set(status) => old_bird is some(was)
      and was.status != status
      and bird == Bird { ..was, status }
    :added(color, count) =>
      subject == the_stock and after.in_stock(color) - before.in_stock(color) == count
    :recounted(color, was, now) =>
      subject == the_stock and before.in_stock(color) == was and after.in_stock(color) == now
    :spares_reserved(color, count) => subject == the_stock
      and after.spares_of(event.user_id, color) - before.spares_of(event.user_id, color) == count
    :spares_returned(holder_id, color, count) => subject == the_stock
      and before.spares_of(holder_id, color) - after.spares_of(holder_id, color) == count
    :replaced(key, combination, positions) => (subject == key.0 or subject == the_stock)
      and not before.sightings.has(key)
      and after.sightings.get(key) is some(sighting)
      and sighting.combination == combination
      and sighting.replaced() == positions
    :put_back(returned) => subject == the_stock and Color.all.all(color => {
      after.in_stock(color) - before.in_stock(color) == returned.count(it => it == color)
    })
    :struck(id, seen_on) => before.sightings.get((subject, id)) is some(was)
      and not was.is_struck
      and was.observation.seen_on == seen_on
      and after.sightings.get((subject, id)) == was.struck()
  }
}
