// What to reserve next.
import server/backend { Now, User }
import ../share/combinations { Combination }
import ./planning { Supply }
import ./state { State }

// Gives fewer than `count` if that's all that there are.
export query next(
  _user: User,
  db: State,
  now: Now,
  count: combinations.BatchSize,
) -> List<Combination> {
  propose(db, now, count)
}

// The most birds that `room` counts, which keeps it quick.
const most_counted = 100

pub data Room { birds: Int, may_be_more: Bool }

// How many more birds the proposals would band, before they ran out of bands or combinations.
export query room(_user: User, db: State, now: Now) -> Room {
  birds = propose(db, now, most_counted).size
  Room { birds, may_be_more: birds == most_counted }
}

fn propose(db: State, now: Moment, count: Size) -> List<Combination> {
  planning.propose(db.taken() + in_doubt(db, now), Supply(color => Size(db.free(color))), count)
}

// A holder who hasn't seen that their reservation was released may still fit it. One who has left
// never will see it, so the doubt ends after thirty days.
fn in_doubt(db: State, now: Moment) -> List<Combination> {
  recent = db.recalls.all().values().filter(recall => now < recall.at + 720h)
  recent.map(recall => recall.combination)
}
