// Loose bands that someone carries, for a bird that has lost one.
import calls { Seen }
import fields
import server/backend { Tx, User }
import ../share/colors { Color, SpareCount }
import ./access
import ./account
import ./history
import ./roles { Role }
import ./state { State, the_stock }

// Someone's spares of one color, as they were shown to whoever returns them.
pub data Holding { holder_id: Text, color: Color, count: Int }

pub data SpareRow {
  key id: Text,
  holder_id: Text,
  holder: Text,
  color: Color,
  count: Int,
  is_mine: Bool,
  may_return: Bool,
}

pub SpareRow is fields.Fields

// The user's own, and then everyone else's.
export query list(user: User, db: State) -> List<SpareRow> {
  rows = db.spares.all().keys().flat_map(holder_id => held_by(user, db, holder_id))
  rows.sorted_by(row => not row.is_mine)
}

export query mine(user: User, db: State) -> List<SpareRow> { held_by(user, db, user.id) }

fn held_by(user: User, db: State, holder_id: Str) -> List<SpareRow> {
  Color.all
    .map(color => SpareRow {
      id: "{holder_id} {color.name}",
      holder_id,
      holder: account.name_of(db, holder_id),
      color,
      count: db.spares_of(holder_id, color),
      is_mine: holder_id == user.id,
      may_return: access.may_return_spares(user.id, user.role, holder_id),
    })
    .filter(row => row.count > 0)
}

export mutation reserve(edit db: State, edit tx: Tx, color: Color, count: SpareCount) {
  claim succeeds == ((old db).needed(color) + count <= (old db).in_stock(color))
  claim if succeeds { moves_spares(old db, db, tx.user_id, color, count) }

  free = db.free(color)
  if count > free {
    fail calls.invalid(
      "There aren't enough free {color.name} bands. Free now: {free}.",
      field: "count",
    )
  }

  db.set_spares(tx.user_id, color, db.spares_of(tx.user_id, color) + count)
  history.add(edit db, edit tx, the_stock, :spares_reserved(color, count))
}

// If their holder and a lead both record one return, the second is stopped. It would free bands
// that are still in a pocket.
export mutation give_back(edit db: State, edit tx: Tx, seen: Seen<Holding>, count: Int) {
  spec shown = seen.value
  claim succeeds
    == ((shown.holder_id == tx.user_id or tx.role >= Role.lead.rank())
      and shown.count == (old db).spares_of(shown.holder_id, shown.color)
      and 1 <= count <= shown.count)
  claim if succeeds {
    moves_spares(old db, db, shown.holder_id, shown.color, -count)
  }

  Holding { holder_id, color, .. } = seen.value
  held = access.spares_to_return(db, tx, holder_id, color)
  seen.check_unchanged(Holding { holder_id, color, count: held })
  if not 1 <= count <= held {
    fail calls.invalid("Enter a number from 1 to {held}.", field: "count")
  }

  db.set_spares(holder_id, color, held - count)
  history.add(edit db, edit tx, the_stock, :spares_returned(holder_id, color, count))
}

// Whether this person has that many more, which all count as reserved, and no warning was left.
spec fn moves_spares(
  before: State,
  after: State,
  holder_id: Text,
  moved: Color,
  count: Int,
) -> Bool {
  after.spares.differs_only_at(before.spares, holder_id)
    and identical(after.stock, before.stock)
    and identical(after.held_back, before.held_back)
    and every color: Color {
      more = if color == moved { count } else { 0 }
      after.spares_of(holder_id, color) == before.spares_of(holder_id, color) + more
        and after.needed(color) == before.needed(color) + more
    }
}
