// Who did what to a bird or to the stock, and when.
import server/backend { Tx, User }
import ../share/colors { Color }
import ../share/sightings { name_bands }
import ./account
import ./state { Event, Happening, State, the_stock }

pub fn add(edit db: State, edit tx: Tx, subject: Str, happening: Happening) {
  // The proof that fitted birds differ rests on this, since the history records its one exception.
  claim every id: Text {
    if (old db).was_brought_back(id) { db.was_brought_back(id) }
  }

  db.history.insert((subject, tx.new_id()), Event { happening, user_id: tx.user_id, at: tx.now })
}

pub data Told { key id: Text, what: Text, who: Text, at: Moment }

// The latest twenty deliveries and recounts, newest first.
export query of_stock(_user: User, db: State) -> List<Told> {
  latest(db, the_stock, 20, happening => is_stocktaking(happening))
}

// The rest of the stock's history is listed apart, since there's far more of it.
export query of_spares(_user: User, db: State) -> List<Told> {
  latest(db, the_stock, 20, happening => not is_stocktaking(happening))
}

export query of_bird(_user: User, db: State, id: Text) -> List<Told> {
  latest(db, id, 200, _ => true)
}

fn is_stocktaking(happening: Happening) -> Bool { happening is :added(_, _) | :recounted(_, _, _) }

fn latest(db: State, subject: Str, count: Int, is_wanted: fn(Happening) -> Bool) -> List<Told> {
  var found = List<Told>()
  for row in db.history.all().under(subject).reversed() {
    if found.size == count { break }
    Event { happening, user_id, at } = row.value()
    if not is_wanted(happening) { continue }
    found.push(Told {
      id: row.key().1,
      what: describe(db, happening),
      who: account.name_of(db, user_id),
      at,
    })
  }

  found
}

fn describe(db: State, happening: Happening) -> Text {
  match happening {
    :reserved(combination) => "Reserved {combination}"
    :called_back => "Called back"
    :released => "Released"
    :fitted => "Marked as fitted"
    :fitted_in_another_order(reserved, worn) =>
      "Marked as fitted in another order: {reserved} was reserved, and {worn} was fitted"
    :fitting_undone => "Fitting undone"
    :entered => "Entered as already banded"
    :corrected => "Record corrected"
    :status_set(:active) => "Made active again"
    :status_set(status) => "Retired: {status.label.lower_ascii()}"
    :added(color, count) => "Added {count} {color.name}"
    :recounted(color, was, now) => "Recounted {color.name}, from {was} to {now}"
    :spares_reserved(color, count) => "Reserved {spares_text(color, count)}"
    :spares_returned(holder_id, color, count) =>
      "Returned {spares_text(color, count)} that {account.name_of(db, holder_id)} held"
    :replaced(_, combination, positions) =>
      "Replaced on {combination}: {name_bands(combination, positions)}"
    :struck(_, seen_on) => "Struck out a sighting of {seen_on}"
    :put_back(returned) =>
      "Put back from a struck sighting: {returned.map(color => color.name).join(", ")}"
  }
}

fn spares_text(color: Color, count: Int) -> Text {
  count.with_noun("{color.name} spare", "{color.name} spares")
}
