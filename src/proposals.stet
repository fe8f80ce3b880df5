// What to reserve next.
import server/backend { Now, User }
import ../share/colors { Color }
import ../share/combinations { Combination, are_twins, twin_among }
import ./planning { Supply }
import ./state { State }

// `twin` is an active bird's combination or a reservation's, or else an earlier proposal.
pub data Proposal { combination: Combination, twin: Combination? }

// Gives fewer than `count` if that's all that there are.
export query next(
  _user: User,
  db: State,
  now: Now,
  count: combinations.BatchSize,
) -> List<Proposal> {
  claim succeeds and is_next_batch(result.map(proposal => proposal.combination), db, now, count)
  claim succeeds and names_twins(result, db.taken())

  with_twins(propose(db, now, count), db.taken())
}

spec fn is_next_batch(batch: [Combination], db: State, now: Moment, count: Int) -> Bool {
  batch.size <= count
    and db.can_reserve(batch)
    and (every proposal in batch { db.is_clear_of_held_back(proposal, now) })
    and (batch.size == count or every another: Combination {
      not (db.can_reserve(batch + [another]) and db.is_clear_of_held_back(another, now))
    })
    and every i in 0..batch.size {
      planning.is_best(batch[i], batch[..i], off_limits(db, now), db.taken(), free_bands(db))
    }
}

// Whether each names a twin that's in use or comes earlier, unless it has none.
spec fn names_twins(listed: [Proposal], in_use: [Combination]) -> Bool {
  every i, proposal in listed {
    earlier = listed.map(it => it.combination)[..i]
    match proposal.twin {
      some(twin) =>
        (in_use.has(twin) or earlier.has(twin)) and are_twins(proposal.combination, twin)
      none => not planning.is_twin(proposal.combination, earlier, in_use)
    }
  }
}

fn with_twins(batch: [Combination], in_use: [Combination]) -> List<Proposal> {
  claim result.map(proposal => proposal.combination) == batch
  claim names_twins(result, in_use)

  List.filled_by(batch.size, i => Proposal {
    combination: batch[i],
    twin: twin_among(in_use, batch[i]) else twin_among(batch[..i], batch[i]),
  })
}

// The most birds that `room` counts, which keeps it quick.
const most_counted = 100

pub data Room { birds: Int, may_be_more: Bool }

// How many more birds the proposals would band, before they ran out of bands or combinations.
export query room(_user: User, db: State, now: Now) -> Room {
  birds = propose(db, now, most_counted).size
  Room { birds, may_be_more: birds == most_counted }
}

fn propose(db: State, now: Moment, count: Size) -> List<Combination> {
  claim is_next_batch(result, db, now, count)

  planning.propose(off_limits(db, now), db.taken(), free_bands(db), count)
}

// What the proposals have to differ from.
fn off_limits(db: State, now: Moment) -> List<Combination> {
  claim every combination: Combination {
    planning.is_apart_from(combination, result)
      == (db.is_clear(combination) and db.is_clear_of_held_back(combination, now))
  }

  db.taken() + db.held_back_at(now)
}

fn free_bands(db: State) -> Supply {
  claim every color: Color { result.of(color) == db.in_stock(color) - db.needed(color) }

  Supply(color => Size(db.free(color)))
}
