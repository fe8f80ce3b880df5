// What a sighting's replaced bands do to the stock.
import calls
import server/backend { Tx }
import ../share/colors { Color }
import ./history
import ./state { Sighting, State, the_stock }

// Each is one of the observer's spares, or else a free band. `key` is the sighting's.
pub fn take_bands(edit db: State, edit tx: Tx, key: (Text, Text), sighting: Sighting) {
  positions = sighting.replaced()
  if positions.is_empty() { return }

  user_id = copy tx.user_id
  lacking = Color.all.filter(color => {
    wanted = sighting.uses(color)
    wanted > 0 and wanted > db.spares_of(user_id, color) + db.free(color)
  })

  if not lacking.is_empty() {
    names = lacking.map(color => color.name).join(" or ")
    fail calls.invalid(
      "There aren't enough {names} bands, among your spares and the free ones. Nothing was saved."
    )
  }

  for position in positions { db.use_band(user_id, sighting.combination.at(position)) }

  // It's news of both the bird and the stock.
  history.add(edit db, edit tx, key.0, :replaced(key, sighting.combination, positions))
  history.add(edit db, edit tx, the_stock, :replaced(key, sighting.combination, positions))
}

// They come back as free bands. But if they were never used, a count since may have them already.
pub fn put_bands_back(edit db: State, edit tx: Tx, id: Text, sighting: Sighting) {
  recounted = db.recounted_since(id)
  returned = sighting.replaced()
    .map(position => sighting.combination.at(position))
    .filter(color => not recounted.has(color))
  if returned.is_empty() { return }

  db.put_back_in_stock(returned)
  history.add(edit db, edit tx, the_stock, :put_back(returned))
}
