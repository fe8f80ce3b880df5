// What to reserve next.
import server/backend { User }
import ../share/combinations { Combination }
import ./planning { Supply }
import ./state { State }

// Gives fewer than `count` if that's all that there are.
export query next(_user: User, db: State, count: combinations.BatchSize) -> List<Combination> {
  propose(db, count)
}

// The most birds that `room` counts, which keeps it quick.
const most_counted = 100

pub data Room { birds: Int, may_be_more: Bool }

// How many more birds the proposals would band, before they ran out of bands or combinations.
export query room(_user: User, db: State) -> Room {
  birds = propose(db, most_counted).size
  Room { birds, may_be_more: birds == most_counted }
}

fn propose(db: State, count: Size) -> List<Combination> {
  planning.propose(db.taken(), Supply(color => Size(db.free(color))), count)
}
