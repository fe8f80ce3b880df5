// Moves bands into and out of the stock and people's spares. The callers check that they may.
part of state

pub fn State.take_from_stock(edit self, combination: Combination) {
  claim every color: Color {
    @in_stock(color) == old @in_stock(color) - combination.needs(color)
  }

  taken = combination.colors()
  for done, color in taken {
    invariant every other: Color {
      @in_stock(other) == old @in_stock(other) - taken[..done].count(it => it == other)
    }

    @stock[color] = @in_stock(color) - 1
  }
}

pub fn State.put_back_in_stock(edit self, returned: [Color]) {
  claim every color: Color {
    @in_stock(color) == old @in_stock(color) + returned.count(it => it == color)
  }

  for color in returned { @stock[color] = @in_stock(color) + 1 }
}

pub fn State.set_spares(edit self, holder_id: Str, color: Color, count: Size) {
  claim @spares.differs_only_at(old @spares, holder_id)
  claim every other: Color {
    more = if other == color { count - old @spares_of(holder_id, color) } else { 0 }
    @spares_of(holder_id, other) == old @spares_of(holder_id, other) + more
      and @needed(other) == (old self).needed(other) + more
  }

  var held = @spares.get(holder_id) else Map()
  held[color] = count
  @spares.put(holder_id, held)
}

// Takes the bands that this person replaced, from their spares as far as those go.
pub fn State.use_bands(edit self, user_id: Text, sighting: Sighting) {
  claim @has_used_bands(old self, user_id, sighting)

  for done, color in Color.all {
    invariant @spares.differs_only_at(old @spares, user_id)
    invariant every other: Color {
      @has_used(old self, user_id, other, if Int(other) < done { sighting.uses(other) } else { 0 })
    }

    (wanted, held) = (sighting.uses(color), @spares_of(user_id, color))
    if wanted == 0 { continue }
    if held > 0 { @set_spares(user_id, color, held - min(wanted, held)) }
    @stock[color] = @in_stock(color) - wanted
  }
}

// Whether their spares went first, and all else that was reserved still is.
pub spec fn State.has_used_bands(self, before: State, user_id: Text, sighting: Sighting) -> Bool {
  @spares.differs_only_at(before.spares, user_id)
    and every color: Color { @has_used(before, user_id, color, sighting.uses(color)) }
}

spec fn State.has_used(self, before: State, user_id: Text, color: Color, count: Int) -> Bool {
  from_spares = min(count, before.spares_of(user_id, color))
  @in_stock(color) == before.in_stock(color) - count
    and @spares_of(user_id, color) == before.spares_of(user_id, color) - from_spares
    and @needed(color) == before.needed(color) - from_spares
}

// Each change to the State ends with this, so no mutation has to remember it.
fn revisions_after(before: State, after: State) -> Map<Color, Size> {
  var revisions = copy before.stock_revisions
  for color in Color.all {
    if after.in_stock(color) != before.in_stock(color) { revisions.get_or_insert(color, 0) += 1 }
  }

  revisions
}
