// When a lead releases someone's reservation, they may still have its bands in their pocket. So
// it's held back, and they're warned until they say that they've seen it.
//
// This has nothing to do with calling back. The file keeps its name because that's in its exports'
// addresses, which a page that's still open from an earlier release goes on calling.
import server/backend { Tx, User }
import ../share/combinations { Combination }
import ./account
import ./state { State }

pub data HeldBackRow { key id: Text, combination: Combination, lead: Text, at: Moment }

export query mine(user: User, db: State) -> List<HeldBackRow> {
  claim succeeds and every key: (Text, Text) {
    if key.0 == user.id and db.held_back.row(key) is some(released) {
      any row in result { row.id == key.1 and row.combination == released.combination }
    }
  }

  db.held_back.all().under(user.id).to_list().map(((key, released)) => HeldBackRow {
    id: key.1,
    combination: released.combination,
    lead: account.name_of(db, released.lead_id),
    at: released.at,
  })
}

export mutation dismiss(edit db: State, edit tx: Tx, id: Text) {
  db.held_back.remove((tx.user_id, id))
}
