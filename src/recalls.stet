// When a lead releases someone's reservation, they may still have its bands in their pocket. So
// they're warned, until they say that they've seen it.
import server/backend { Tx, User }
import ../share/combinations { Combination }
import ./account
import ./state { State }

pub data Warning { key id: Text, combination: Combination, lead: Text, at: Moment }

export query mine(user: User, db: State) -> List<Warning> {
  claim succeeds and every key: (Text, Text) {
    if key.0 == user.id and db.recalls.row(key) is some(recall) {
      any warning in result {
        warning.id == key.1 and warning.combination == recall.combination
      }
    }
  }

  db.recalls.all().under(user.id).to_list().map(((key, recall)) => Warning {
    id: key.1,
    combination: recall.combination,
    lead: account.name_of(db, recall.lead_id),
    at: recall.at,
  })
}

export mutation dismiss(edit db: State, edit tx: Tx, id: Text) {
  db.recalls.remove((tx.user_id, id))
}
