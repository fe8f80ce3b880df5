// The birds that need a band.
import time
import server/backend { User }
import ../share/combinations { Combination, Position }
import ./state { State }

pub data NeedyBird {
  key id: Text,
  combination: Combination,
  missing: List<Position>,
  last_seen: time.Date,
}

// Those that are missing the most come first, and then the latest seen.
export query list(_user: User, db: State) -> List<NeedyBird> {
  var found = List<NeedyBird>()
  for (id, bird) in db.birds.all().to_list() {
    if bird.status != :active { continue }
    condition = db.condition_of(id)
    if condition.missing.is_empty() { continue }
    last_seen = condition.last_seen else panic("only a sighting can say that a band is gone")
    found.push(NeedyBird {
      id,
      combination: bird.combination,
      missing: condition.missing,
      last_seen,
    })
  }

  found.sorted_by(needy => (-needy.missing.size, -needy.last_seen.day_number()))
}
