// Chooses the combinations to propose. It only suggests, since each is checked again when it's
// reserved.
import ../share/colors { Color }
import ../share/combinations { Combination, are_apart, are_twins }

const color_count = Color.all.size

// How many bands of each color are free.
pub type Supply { counts: [Size; color_count] }

pub fn Supply.new(free: fn(Color) -> Size) -> Supply {
  claim every color: Color { result.of(color) == free(color) }

  var counts: [Size; color_count] = [0; color_count]
  for color in Color.all { counts[Int(color)] = free(color) }
  Supply { counts }
}

pub fn Supply.of(self, color: Color) -> Int { @counts[Int(color)] }

fn Supply.left_after(self, combination: Combination, color: Color) -> Int {
  @of(color) - combination.needs(color)
}

// How many bands would be left of the scarcest color that it uses. It's negative if there aren't
// enough.
fn Supply.margin(self, combination: Combination) -> Int {
  min(
    min(
      @left_after(combination, combination.left_upper),
      @left_after(combination, combination.left_lower),
    ),
    min(
      @left_after(combination, combination.right_upper),
      @left_after(combination, combination.right_lower),
    ),
  )
}

// The higher this is, the sooner it's proposed. The scarcest color counts first, so that three
// plentiful bands can't make up for a rare one.
fn Supply.plenty(self, combination: Combination) -> (Int, Int) {
  claim result.0 == @margin(combination)
  claim result.1
    == @left_after(combination, combination.left_upper)
      + @left_after(combination, combination.left_lower)
      + @left_after(combination, combination.right_upper)
      + @left_after(combination, combination.right_lower)

  (@margin(combination), combination.colors().sum(color => @left_after(combination, color)))
}

fn Supply.use_up(edit self, combination: Combination) {
  require @margin(combination) >= 0
  claim every color: Color { @of(color) == old @left_after(combination, color) }

  @counts[Int(combination.left_upper)] -= 1
  @counts[Int(combination.left_lower)] -= 1
  @counts[Int(combination.right_upper)] -= 1
  @counts[Int(combination.right_lower)] -= 1
}

pub spec fn is_apart_from(combination: Combination, others: [Combination]) -> Bool {
  every other in others { are_apart(combination, other) }
}

pub spec fn is_twin(
  combination: Combination,
  earlier: [Combination],
  in_use: [Combination],
) -> Bool {
  (any other in earlier { are_twins(combination, other) })
    or any other in in_use { are_twins(combination, other) }
}

// `left` is what there would be after `earlier`.
spec fn can_follow(
  combination: Combination,
  earlier: [Combination],
  taken: [Combination],
  left: Supply,
) -> Bool {
  is_apart_from(combination, taken)
    and is_apart_from(combination, earlier)
    and left.margin(combination) >= 0
}

// Whether it could be issued after `earlier`, without running out of any color.
spec fn is_affordable(combination: Combination, earlier: [Combination], supply: Supply) -> Bool {
  every color: Color {
    combination.needs(color) == 0
      or earlier.sum(other => other.needs(color)) + combination.needs(color) <= supply.of(color)
  }
}

// What it would leave of its scarcest color if it were issued after `earlier`, and then what it
// would leave of its four bands' colors overall.
spec fn would_leave(
  combination: Combination,
  earlier: [Combination],
  supply: Supply,
) -> (Int, Int) {
  Combination { left_upper, left_lower, right_upper, right_lower } = combination
  a = left_of(left_upper, earlier, supply) - combination.needs(left_upper)
  b = left_of(left_lower, earlier, supply) - combination.needs(left_lower)
  c = left_of(right_upper, earlier, supply) - combination.needs(right_upper)
  d = left_of(right_lower, earlier, supply) - combination.needs(right_lower)
  (min(min(a, b), min(c, d)), a + b + c + d)
}

spec fn left_of(color: Color, earlier: [Combination], supply: Supply) -> Int {
  supply.of(color) - earlier.sum(other => other.needs(color))
}

// Whether nothing else that could follow `earlier` should come first. One that has no twin comes
// before one that has, and after that it's the one that would leave more.
pub spec fn is_best(
  chosen: Combination,
  earlier: [Combination],
  taken: [Combination],
  in_use: [Combination],
  supply: Supply,
) -> Bool {
  every rival: Combination {
    if is_apart_from(rival, taken)
        and is_apart_from(rival, earlier)
        and is_affordable(rival, earlier, supply) {
      if is_twin(rival, earlier, in_use) == is_twin(chosen, earlier, in_use) {
        would_leave(rival, earlier, supply) <= would_leave(chosen, earlier, supply)
      } else {
        not is_twin(chosen, earlier, in_use)
      }
    }
  }
}

// Returns up to `count` combinations that can all be reserved together, the best first. They're
// apart from all that's `taken`, and twins of what's `in_use` come last.
pub fn propose(
  taken: [Combination],
  in_use: [Combination],
  supply: Supply,
  count: Size,
) -> List<Combination> {
  claim result.size <= count
  claim every proposal in result { is_apart_from(proposal, taken) }
  claim every i in 0..result.size {
    every j in 0..i { are_apart(result[i], result[j]) }
  }

  claim every color: Color {
    result.sum(proposal => proposal.needs(color)) <= supply.of(color)
  }

  claim every i in 0..result.size { is_best(result[i], result[..i], taken, in_use, supply) }

  // It only stops short if there's nothing to add.
  claim result.size == count or every another: Combination {
    not (is_apart_from(another, taken)
      and is_apart_from(another, result)
      and is_affordable(another, result, supply))
  }

  // `open` has only those with no twin, until they run out. It's then filled with the rest.
  open_at_first = open_combinations(taken, supply)
  var open = open_at_first.filter(it => not in_use.any(other => are_twins(it, other)))
  var allows_twins = false, left = copy supply
  var proposals = List<Combination>()
  while proposals.size < count {
    invariant every color: Color {
      left.of(color) == supply.of(color) - proposals.sum(proposal => proposal.needs(color))
    }

    invariant every it: Combination { left.margin(it) <= supply.margin(it) }

    invariant every i in 0..proposals.size {
      every j in 0..i { are_apart(proposals[i], proposals[j]) }
    }

    invariant every another: Combination {
      open.has(another)
        == (can_follow(another, proposals, taken, left)
          and (allows_twins or not is_twin(another, proposals, in_use)))
    }

    invariant every another: Combination {
      if allows_twins and can_follow(another, proposals, taken, left) {
        is_twin(another, proposals, in_use)
      }
    }

    invariant every i in 0..proposals.size {
      is_best(proposals[i], proposals[..i], taken, in_use, supply)
    }

    if open.is_empty() and not allows_twins {
      allows_twins = true
      open = open_at_first.filter(
        it => left.margin(it) >= 0 and proposals.all(other => are_apart(it, other))
      )
      prove every it: Combination { open.has(it) == can_follow(it, proposals, taken, left) }
    }

    best = most_plentiful(open, left) else break
    prove every it: Combination { left.plenty(it) == would_leave(it, proposals, supply) } by {
      plenty_is_what_is_left(it, proposals, supply, left)
    }

    prove is_best(best, proposals, taken, in_use, supply)
    proposals.push(best)
    left.use_up(best)
    open = open.filter(other => {
      are_apart(other, best)
        and left.margin(other) >= 0
        and (allows_twins or not are_twins(other, best))
    })
  }

  proposals
}

proof fn plenty_is_what_is_left(
  it: Combination,
  earlier: [Combination],
  supply: Supply,
  left: Supply,
) {
  require every color: Color { left.of(color) == left_of(color, earlier, supply) }
  claim left.plenty(it) == would_leave(it, earlier, supply)
}

fn most_plentiful(open: [Combination], supply: Supply) -> Combination? {
  claim (result is none) == open.is_empty()
  claim if result is some(best) {
    open.has(best) and every other in open { supply.plenty(other) <= supply.plenty(best) }
  }

  copy open.max_by(combination => supply.plenty(combination))
}

// Every combination that could be issued next.
fn open_combinations(taken: [Combination], supply: Supply) -> List<Combination> {
  claim every combination: Combination {
    result.has(combination)
      == (supply.margin(combination) >= 0 and is_apart_from(combination, taken))
  }

  made_of(Color.all.filter(color => supply.of(color) > 0)).filter(combination => {
    supply.margin(combination) >= 0 and taken.all(other => are_apart(combination, other))
  })
}

type Leg = (Color, Color)

fn made_of(colors: [Color]) -> List<Combination> {
  claim every it: Combination {
    if it.colors().all(color => colors.has(color)) { result.has(it) }
  }

  legs = pairs_of(colors)
  birds = pairs_of(legs)
  prove every it: Combination {
    if it.colors().all(color => colors.has(color)) {
      legs.has((it.left_upper, it.left_lower))
        and legs.has((it.right_upper, it.right_lower))
        and birds.has(((it.left_upper, it.left_lower), (it.right_upper, it.right_lower)))
    }
  }

  birds.map(((left, right)) => with_legs(left, right))
}

fn with_legs(left: Leg, right: Leg) -> Combination {
  Combination { left_upper: left.0, left_lower: left.1, right_upper: right.0, right_lower: right.1 }
}

fn pairs_of<T: Copy + Equal + Owned>(items: [T]) -> List<(T, T)> {
  claim every first in items {
    every second in items { result.has((first, second)) }
  }

  var pairs = List<(T, T)>()
  for first in items {
    for second in items { pairs.push((first, second)) }
  }

  pairs
}
