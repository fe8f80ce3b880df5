// The stock of bands, which the team can see and a lead keeps.
import calls { Seen }
import fields
import server/backend { Staff, Tx, User }
import ../share/colors { BandCount, Color }
import ./history
import ./state { State, the_stock }

pub data ColorStock { key color: Color, in_stock: Int, reserved: Int, free: Int }

pub ColorStock is fields.Fields

// A color that has run out is still listed, since its figure may be wrong and need a count.
export query list(_user: User, db: State) -> List<ColorStock> {
  Color.all.filter(color => db.stock.has(color)).map(color => ColorStock {
    color,
    in_stock: db.in_stock(color),
    reserved: db.set_aside(color),
    free: db.free(color),
  })
}

// A delivery adds to whatever is there, so it can't undo a fitting that's saved at the same time.
export mutation add(_lead: Staff, edit db: State, edit tx: Tx, color: Color, count: BandCount) {
  if count == 0 {
    fail calls.invalid("Enter how many bands to add.", field: "count")
  }

  total = BandCount.of(db.in_stock(color) + count)
    else fail calls.invalid("The stock can't have over 100,000 of one color.", field: "count")

  db.stock[color] = total
  history.add(edit db, edit tx, the_stock, :added(color, count))
}

// A color's figure, as it was when a lead began counting.
pub data Tally { key color: Color, in_stock: Int, revision: Int }

export query tallies(_user: User, db: State) -> List<Tally> {
  Color.all.map(color => tally(db, color))
}

fn tally(db: State, color: Color) -> Tally {
  Tally { color, in_stock: db.in_stock(color), revision: db.stock_revisions.get(color) else 0 }
}

// This is refused if the stock has changed since the lead began counting, even if a replacement and
// a striking have left its figure as it was.
export mutation recount(
  _lead: Staff,
  edit db: State,
  edit tx: Tx,
  seen: Seen<Tally>,
  counted: Int,
) {
  color = seen.value.color
  was = db.in_stock(color)
  seen.check_unchanged(tally(db, color))
  count = BandCount.of(counted)
    else fail calls.invalid("Enter a number from 0 to 100,000.", field: "counted")

  reserved = db.set_aside(color)
  if count < reserved {
    who = if db.held_as_spares(color) > 0 { "Reservations and spares" } else { "Reservations" }
    fail calls.invalid(
      "{who} need {reserved.with_noun("{color.name} band", "{color.name} bands")}. Release some of them first."
    )
  }

  // Finding none of a color that was never stocked doesn't give it a row.
  if count != was { db.stock[color] = count }
  history.add(edit db, edit tx, the_stock, :recounted(color, was, count))
}
