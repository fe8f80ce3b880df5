// What to reserve next.
import server/backend { Now, User }
import ../share/colors { Color }
import ../share/combinations { Combination }
import ./planning { Supply }
import ./state { State }

// Gives fewer than `count` if that's all that there are.
export query next(
  _user: User,
  db: State,
  now: Now,
  count: combinations.BatchSize,
) -> List<Combination> {
  claim succeeds and result.size <= count and db.can_reserve(result)
  claim succeeds and every proposal in result { db.is_beyond_doubt(proposal, now) }
  claim if succeeds and result.size < count {
    every another: Combination {
      not (db.can_reserve(result + [another]) and db.is_beyond_doubt(another, now))
    }
  }

  claim succeeds and every i in 0..result.size {
    planning.is_best(result[i], result[..i], off_limits(db, now), db.taken(), free_bands(db))
  }

  propose(db, now, count)
}

// The most birds that `room` counts, which keeps it quick.
const most_counted = 100

pub data Room { birds: Int, may_be_more: Bool }

// How many more birds the proposals would band, before they ran out of bands or combinations.
export query room(_user: User, db: State, now: Now) -> Room {
  birds = propose(db, now, most_counted).size
  Room { birds, may_be_more: birds == most_counted }
}

fn propose(db: State, now: Moment, count: Size) -> List<Combination> {
  planning.propose(off_limits(db, now), db.taken(), free_bands(db), count)
}

// What the proposals have to differ from.
fn off_limits(db: State, now: Moment) -> List<Combination> {
  claim every combination: Combination {
    planning.is_apart_from(combination, result)
      == (db.is_clear(combination) and db.is_beyond_doubt(combination, now))
  }

  db.taken() + db.in_doubt(now)
}

fn free_bands(db: State) -> Supply {
  claim every color: Color { result.of(color) == db.in_stock(color) - db.needed(color) }

  Supply(color => Size(db.free(color)))
}
