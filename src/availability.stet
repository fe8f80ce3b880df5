// Which combinations and bands are spoken for. The `spec` functions say it plainly, for proofs, and
// the others work it out.
part of state

// ## Combinations

// Whether it differs in two positions from every reservation, apart from the one with `own_id`.
pub spec fn State.is_clear_of_reservations(self, combination: Combination, own_id: Text?) -> Bool {
  every id: Text {
    if id != own_id and @reservations.row(id) is some(other) {
      are_apart(combination, other.combination)
    }
  }
}

// Finds a reservation that it could be mistaken for.
pub fn State.reservation_like(
  self,
  combination: Combination,
  own_id: Text? = none,
) -> Reservation? {
  claim (result is none) == @is_clear_of_reservations(combination, own_id)

  for row in @reservations.all() {
    other = row.value()
    if row.key() != own_id and not are_apart(combination, other.combination) { return other }
  }

  none
}

// Whether it differs in two positions from every bird that isn't retired.
pub spec fn State.is_clear_of_birds(self, combination: Combination) -> Bool {
  every id: Text {
    if @birds.row(id) is some(bird) and bird.status == :active {
      are_apart(combination, bird.combination)
    }
  }
}

// Finds a bird that it could be mistaken for.
pub fn State.bird_like(self, combination: Combination) -> Bird? {
  claim (result is none) == @is_clear_of_birds(combination)

  for row in @birds.all() {
    is_alike =
      row.read(bird => bird.status == :active and not are_apart(combination, bird.combination))
    if is_alike { return row.value() }
  }

  none
}

pub spec fn State.is_clear(self, combination: Combination) -> Bool {
  @is_clear_of_reservations(combination, none) and @is_clear_of_birds(combination)
}

// The combinations of the birds that aren't retired.
pub fn State.worn(self) -> List<Combination> {
  claim every id: Text {
    if @birds.row(id) is some(bird) and bird.status == :active { result.has(bird.combination) }
  }

  claim every combination in result {
    any id: Text {
      @birds.row(id) is some(bird) and bird.status == :active and bird.combination == combination
    }
  }

  @birds.all().values().filter(bird => bird.status == :active).map(bird => bird.combination)
}

fn State.reserved(self) -> List<Combination> {
  claim every id: Text {
    if @reservations.row(id) is some(held) { result.has(held.combination) }
  }

  claim every combination in result {
    any id: Text { @reservations.row(id)?.combination == combination }
  }

  @reservations.all().values().map(held => held.combination)
}

// Whether it's on an active bird, or reserved.
pub spec fn State.is_taken(self, combination: Combination) -> Bool {
  any id: Text {
    @reservations.row(id)?.combination == combination
      or (@birds.row(id) is some(bird)
        and bird.status == :active
        and bird.combination == combination)
  }
}

pub spec fn State.has_twin_of(self, combination: Combination) -> Bool {
  any other: Combination { @is_taken(other) and are_twins(combination, other) }
}

pub fn State.taken(self) -> List<Combination> {
  claim every combination: Combination { result.has(combination) == @is_taken(combination) }
  claim every combination: Combination {
    (every other in result { are_apart(combination, other) }) == @is_clear(combination)
  }

  @worn() + @reserved()
}

// ## What's held back

// Whether it's unlike each combination whose holder has had a warning for less than thirty days.
pub spec fn State.is_clear_of_held_back(self, combination: Combination, now: Moment) -> Bool {
  every key: (Text, Text) {
    if @held_back.row(key) is some(released) and now < released.at + 24h * 30 {
      are_apart(combination, released.combination)
    }
  }
}

// A holder who hasn't seen that their reservation was released may still fit it. One who has left
// never will see it, so it's only held back for thirty days.
fn HeldBack.lasts_at(self, now: Moment) -> Bool { now < @at + 720h }

pub fn State.held_back_at(self, now: Moment) -> List<Combination> {
  claim every combination: Combination {
    (every other in result { are_apart(combination, other) })
      == @is_clear_of_held_back(combination, now)
  }

  @held_back.all().values().filter(released => released.lasts_at(now)).map(it => it.combination)
}

// Finds one that's held back which it could be mistaken for, and gives its holder's id too.
pub fn State.held_back_like(self, combination: Combination, now: Moment) -> (Combination, Text)? {
  claim (result is none) == @is_clear_of_held_back(combination, now)

  for row in @held_back.all() {
    released = row.value()
    if released.lasts_at(now) and not are_apart(combination, released.combination) {
      return (released.combination, row.key().0)
    }
  }

  none
}

// ## Bands

pub fn State.in_stock(self, color: Color) -> Size { @stock.get(color) else 0 }

pub fn State.spares_of(self, holder_id: Str, color: Color) -> Size {
  @spares.get(holder_id)?.get(color) else 0
}

// How many bands of this color anyone holds as spares.
pub fn State.held_as_spares(self, color: Color) -> Int {
  @spares.all().to_list().sum(entry => entry.1.get(color) else 0)
}

pub spec fn State.needed(self, color: Color) -> Int {
  @reservations.entries().sum(entry => entry.1.combination.needs(color))
    + @spares.entries().sum(entry => entry.1.get(color) else 0)
}

// How many bands of this color the reservations and spares need.
pub fn State.set_aside(self, color: Color) -> Int {
  claim result == @needed(color)

  @reservations.all().to_list().sum(entry => entry.1.combination.needs(color))
    + @held_as_spares(color)
}

pub fn State.free(self, color: Color) -> Int { @in_stock(color) - @set_aside(color) }

pub spec fn State.has_bands_for(self, combination: Combination) -> Bool {
  every color: Color {
    combination.needs(color) == 0 or @needed(color) + combination.needs(color) <= @in_stock(color)
  }
}

// ## Batches

// Whether the spec's rules allow all of these to be reserved together.
pub spec fn State.can_reserve(self, batch: [Combination]) -> Bool {
  (every combination in batch { @is_clear(combination) })
    and (every i in 0..batch.size {
      every j in 0..i { are_apart(batch[i], batch[j]) }
    })
    and every color: Color {
      wanted = batch.sum(combination => combination.needs(color))
      wanted == 0 or @needed(color) + wanted <= @in_stock(color)
    }
}
