// Who did what to a bird or to the stock, and when.
import server/backend { Tx, User }
import ../share/colors { Color }
import ./account
import ./state { Event, Happening, State, the_stock }

pub fn add(edit db: State, edit tx: Tx, subject: Str, happening: Happening) {
  // The proof that fitted birds differ rests on this, since the history records its one exception.
  claim every id: Text {
    if (old db).was_brought_back(id) { db.was_brought_back(id) }
  }

  db.history.insert((subject, tx.new_id()), Event { happening, user_id: tx.user_id, at: tx.now })
}

// The colors that a lead has counted since this bird was last marked as fitted.
pub fn recounted_since_fitting(db: State, id: Str) -> List<Color> {
  events = db.history.all().under(id).to_list()
  (fitting, _) = events.last_where(((_, event)) => event.happening == :fitted)
    else panic("each fitting is in the history")

  // An event's id sorts after every earlier one's, whatever their subjects.
  later = db.history.all().under(the_stock).after((the_stock, fitting.1)).values()
  later.filter_map(event => if event.happening is :recounted(color, _, _) { color } else { none })
}

pub data Told { key id: Text, what: Text, who: Text, at: Moment }

// The latest twenty, newest first.
export query of_stock(_user: User, db: State) -> List<Told> { latest(db, the_stock, 20) }

export query of_bird(_user: User, db: State, id: Text) -> List<Told> { latest(db, id, 200) }

fn latest(db: State, subject: Str, count: Int) -> List<Told> {
  db.history.all().under(subject).reversed().limit(count).to_list().map(((key, event)) => Told {
    id: key.1,
    what: describe(event.happening),
    who: account.name_of(db, event.user_id),
    at: event.at,
  })
}

fn describe(happening: Happening) -> Text {
  match happening {
    :reserved(combination) => "Reserved {combination}"
    :called_back => "Called back"
    :released => "Released"
    :fitted => "Marked as fitted"
    :fitting_undone => "Fitting undone"
    :entered => "Entered as already banded"
    :corrected => "Record corrected"
    :status_set(:active) => "Made active again"
    :status_set(status) => "Retired: {status.label.lower_ascii()}"
    :added(color, count) => "Added {count} {color.name}"
    :recounted(color, was, now) => "Recounted {color.name}, from {was} to {now}"
  }
}
