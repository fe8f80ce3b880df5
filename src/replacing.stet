// What a sighting's replaced bands do to the stock.
import calls
import server/backend { Tx }
import ../share/colors { Color }
import ../share/combinations { Position }
import ./history
import ./state { Sighting, State, the_stock }

// Each has to be one of the observer's spares, or else a free band.
pub fn check_has_bands(db: State, sighting: Sighting) {
  claim succeeds == every color: Color {
    at_hand = db.spares_of(sighting.observer_id, color) + db.in_stock(color) - db.needed(color)
    sighting.uses(color) == 0 or sighting.uses(color) <= at_hand
  }

  lacking = Color.all.filter(color => {
    wanted = sighting.uses(color)
    wanted > 0 and wanted > db.spares_of(sighting.observer_id, color) + db.free(color)
  })

  if not lacking.is_empty() {
    names = lacking.map(color => color.name).join(" or ")
    fail calls.invalid(
      "There aren't enough {names} bands, among your spares and the free ones. Nothing was saved."
    )
  }
}

// `key` is the sighting's.
pub fn take_bands(edit db: State, edit tx: Tx, key: (Text, Text), sighting: Sighting) {
  claim db.has_used_bands(old db, sighting.observer_id, sighting)

  // The rules on fitted birds and on the history rest on these.
  claim every id: Text {
    if (old db).was_brought_back(id) { db.was_brought_back(id) }
  }

  claim if sighting.replaced().is_empty() {
    identical(db, old db)
  } else {
    db.history.count_in(:under(the_stock)) > (old db).history.count_in(:under(the_stock))
      and db.history.count_in(:under(key.0)) > (old db).history.count_in(:under(key.0))
  }

  claim only_tells_of_replacing(db, old db, key, sighting, (old tx).user_id, (old tx).now)

  positions = sighting.replaced()
  if positions.is_empty() { return }
  db.use_bands(sighting.observer_id, sighting)

  // It's news of both the bird and the stock.
  history.add(edit db, edit tx, key.0, :replaced(key, sighting.combination, positions))
  history.add(edit db, edit tx, the_stock, :replaced(key, sighting.combination, positions))
}

// Whether all that has changed in the history is new entries about this replacement.
spec fn only_tells_of_replacing(
  db: State,
  before: State,
  key: (Text, Text),
  sighting: Sighting,
  user_id: Str,
  now: Moment,
) -> Bool {
  every entry: (Text, Text) {
    identical(db.history.row(entry), before.history.row(entry))
      or (before.history.row(entry) is none
        and (entry.0 == key.0 or entry.0 == the_stock)
        and db.history.row(entry) is some(event)
        and (event.user_id, event.at) == (user_id, now)
        and event.happening is :replaced(told_key, combination, positions)
        and (told_key, combination) == (key, sighting.combination)
        and positions == sighting.replaced())
  }
}

// They come back as free bands. But if they were never used, a count since may have them already.
pub fn put_bands_back(edit db: State, edit tx: Tx, id: Text, sighting: Sighting) {
  returned = bands_to_return(sighting, db.recounted_since(id))
  if returned.is_empty() { return }

  db.put_back_in_stock(returned)
  history.add(edit db, edit tx, the_stock, :put_back(returned))
}

fn bands_to_return(sighting: Sighting, recounted: [Color]) -> List<Color> {
  claim every color: Color {
    result.count(it => it == color) == if recounted.has(color) { 0 } else { sighting.uses(color) }
  }

  var returned = List<Color>()
  for position in Position.all {
    color = sighting.combination.at(position)
    if sighting.observation.bands.at(position) == :replaced and not recounted.has(color) {
      returned.push(color)
    }
  }

  returned
}
