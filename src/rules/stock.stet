// What may change the stock and people's spares, and that there are bands for all that's reserved.
part of state

fn keep_stock_rules(before: State, after: State, edit tx: saved_state.Tx) {
  own_spares = after.spares.all_changes(before.spares, (holder_id, _, _) => {
    are_returned = Color.all.all(
      color => after.spares_of(holder_id, color) <= before.spares_of(holder_id, color)
    )
    holder_id == tx.user_id or (is_lead(tx) and are_returned)
  })

  only_holder_changes_spares =
    tx.keeps_rule("spares are their holder's to change, though a lead may return them", own_spares)
  proved require only_holder_changes_spares

  adds_up = Color.all.all(color => {
    (fitted, replaced) = (after.fitted_since(before, color), after.replaced_since(before, color))
    taken = i128(before.in_stock(color) - after.in_stock(color))
    is_what_birds_took = taken == fitted + replaced
    is_delivery_or_count = is_lead(tx) and fitted == 0 and replaced == 0

    // A replacement that's struck out puts nothing back if a later count has its bands already.
    is_striking_with_no_return = replaced < 0 and taken == fitted
    is_what_birds_took or is_delivery_or_count or is_striking_with_no_return
  })

  stock_adds_up =
    tx.keeps_rule("only a fitting, a replacement or a lead changes the stock", adds_up)
  proved require stock_adds_up

  are_put_back = after.sightings.all_changes(before.sightings, (key, old_row, new_row) => {
    (some(was), some(_)) = (old_row, new_row) else return true
    recounted = before.recounted_since(key.1)
    Color.all.all(color => {
      gained = after.in_stock(color) - before.in_stock(color)
      gained == if recounted.has(color) { 0 } else { was.uses(color) }
    })
  })

  striking_puts_bands_back =
    tx.keeps_rule("a striking puts back the bands that haven't been recounted", are_put_back)
  proved require striking_puts_bands_back
}

// How many more bands of this color the fitted birds wear.
fn State.fitted_since(self, before: State, color: Color) -> i128 {
  @birds.total_change(before.birds, bird => bird.took_from_stock(color))
}

// A bird that was entered as already banded got its bands before the stock was counted.
fn Bird.took_from_stock(self, color: Color) -> Int {
  if @holder_id is none { 0 } else { @combination.needs(color) }
}

// How many more bands of this color the sightings that stand have replaced.
fn State.replaced_since(self, before: State, color: Color) -> i128 {
  @sightings.total_change(before.sightings, it => it.took_from_stock(color))
}

fn Sighting.took_from_stock(self, color: Color) -> Int {
  if @is_struck { 0 } else { @uses(color) }
}

// ## What's true of all the rows

spec fn State.has_no_shortage(self) -> Bool {
  every color: Color { @needed(color) <= @in_stock(color) }
}

fn State.are_all_covered(self) -> Bool {
  claim result == @has_no_shortage()

  Color.all.all(color => @free(color) >= 0)
}
