// Finds a bird by its bands. This needs no account.
import calls
import time
import server/backend { User }
import ../share/colors { Color }
import ../share/combinations { Combination, Position }
import ../share/records { Sex, Species }
import ../share/glimpses { Glimpse }
import ../share/sightings { Condition }
import ./access
import ./account
import ./state { Bird, Reservation, State }

// `place` is "" for a visitor.
pub data FoundBird {
  species: Species,
  sex: Sex,
  ring: Text?,
  banded_on: time.Date?,
  condition: Condition,
  place: Text,
}

// A reservation is listed too, since it may have been fitted this morning. A visitor isn't told its
// holder.
pub type Wearer = bird(FoundBird) | reserved(holder: Text?)

pub data Found { key id: Text, combination: Combination, wearer: Wearer }

pub data Findings { matches: List<Found>, near_misses: List<Found> }

// `sighting` is only a glimpse, and not a recorded Sighting. It keeps that name because it's sent,
// and a page that's still open from an earlier release goes on sending it.
export query find(user: User?, db: State, sighting: Glimpse) -> Findings by anyone {
  claim succeeds == (sighting.unknowns() <= 1)
  claim if succeeds {
    lists_just(result.matches, db, combination => sighting.fits(combination))
      and lists_just(result.near_misses, db, combination => sighting.nearly_fits(combination))
  }

  claim if succeeds and user is none {
    result.matches == visitors_view(db, combination => sighting.fits(combination))
      and result.near_misses == visitors_view(db, combination => sighting.nearly_fits(combination))
  }

  if sighting.unknowns() > 1 { fail calls.invalid("Give at least three of the four bands.") }
  Findings {
    matches: find_where(user, db, combination => sighting.fits(combination)),
    near_misses: find_where(user, db, combination => sighting.nearly_fits(combination)),
  }
}

// Whether it has each active bird and reservation that's wanted, once, and nothing else.
spec fn lists_just(listed: [Found], db: State, is_wanted: fn(Combination) -> Bool) -> Bool {
  birds =
    db.birds.entries().filter(((_, bird)) => bird.status == :active and is_wanted(bird.combination))
  reservations = db.reservations.entries().filter(((_, held)) => is_wanted(held.combination))
  listed.map(found => found.id) == birds.map(entry => entry.0) + reservations.map(entry => entry.0)
    and every found in listed { is_wanted(found.combination) and is_as_saved(found, db) }
}

spec fn is_as_saved(found: Found, db: State) -> Bool {
  match found.wearer {
    :bird(shown) => db.birds.row(found.id) is some(bird)
      and bird.status == :active
      and bird.combination == found.combination
      and (shown.species, shown.sex, shown.ring, shown.banded_on)
        == (bird.profile.species, bird.profile.sex, bird.profile.ring, bird.profile.banded_on)
      and shown.condition == db.condition_of(found.id)
    :reserved(_) => db.reservations.row(found.id)?.combination == found.combination
  }
}

// All that a visitor is told, which has no place, and nothing about who holds a combination.
spec fn visitors_view(db: State, is_wanted: fn(Combination) -> Bool) -> [Found] {
  birds =
    db.birds.entries().filter(((_, bird)) => bird.status == :active and is_wanted(bird.combination))
  reservations = db.reservations.entries().filter(((_, held)) => is_wanted(held.combination))
  birds.map(((id, bird)) => Found {
    id,
    combination: bird.combination,
    wearer: unplaced(bird.profile, db.condition_of(id)),
  })
    + reservations.map(((id, held)) => Found {
      id,
      combination: held.combination,
      wearer: :reserved(none),
    })
}

spec fn unplaced(profile: state.Profile, condition: Condition) -> Wearer {
  state.Profile { species, sex, ring, banded_on } = profile
  :bird(FoundBird { species, sex, ring, banded_on, condition, place: "" })
}

// The colors that someone could see on a bird.
export query colors_in_use(_user: User?, db: State) -> List<Color> by anyone {
  taken = db.taken()
  Color.all.filter(color => taken.any(combination => combination.needs(color) > 0))
}

fn find_where(user: User?, db: State, is_wanted: fn(Combination) -> Bool) -> List<Found> {
  claim lists_just(result, db, is_wanted)
  claim if user is none { result == visitors_view(db, is_wanted) }

  birds = db.birds.all()
    .to_list()
    .filter(((_, bird)) => bird.status == :active and is_wanted(bird.combination))
  reservations = db.reservations.all().to_list().filter(((_, held)) => is_wanted(held.combination))
  birds.map(((id, bird)) => found_bird(user, db, id, bird))
    + reservations.map(((id, held)) => found_reservation(user, db, id, held))
}

fn found_bird(user: User?, db: State, id: Str, bird: Bird) -> Found {
  state.Profile { species, sex, ring, banded_on } = bird.profile
  place = user.map(member => access.field_notes(member, db, id).place) else ""
  Found {
    id,
    combination: bird.combination,
    wearer: :bird(FoundBird {
      species,
      sex,
      ring,
      banded_on,
      condition: db.condition_of(id),
      place,
    }),
  }
}

fn found_reservation(user: User?, db: State, id: Str, held: Reservation) -> Found {
  holder = user.map(_member => account.name_of(db, held.holder_id))
  Found { id, combination: held.combination, wearer: :reserved(holder) }
}

// ## The study's promise

// Whichever band is lost, the other three find a reservation, and nothing else.
pub proof fn three_bands_find_a_reservation(
  user: User?,
  db: State,
  id: Text,
  held: Reservation,
  lost: Position,
) {
  require db.is_valid() and db.reservations.row(id) == held

  spec seen = Glimpse.of(held.combination).with_band(lost, none)
  claim if find(user, db, seen) returns findings {
    not findings.matches.is_empty()
      and every found in findings.matches { found.id == id and found.wearer is :reserved(_) }
  }
}

// They find any active bird too, and no reservation. If it was fitted here, all that they can find
// beside it is a bird that a lead entered as already banded, or made active again.
pub proof fn three_bands_find_a_bird(user: User?, db: State, id: Text, bird: Bird, lost: Position) {
  require db.is_valid() and db.birds.row(id) == bird and bird.status == :active

  spec seen = Glimpse.of(bird.combination).with_band(lost, none)
  claim if find(user, db, seen) returns findings {
    (any found in findings.matches { found.id == id }) and every found in findings.matches {
      found.wearer is :bird(_)
        and db.birds.row(found.id) is some(other)
        and (found.id == id or not (db.is_fitted(id, bird) and db.is_fitted(found.id, other)))
    }
  }

  prove seen.fits(bird.combination)
  prove every other: Combination {
    if seen.fits(other) { not combinations.are_apart(bird.combination, other) }
  }

  if find(user, db, seen) returns findings {
    prove db.birds.entries().has((id, bird))
    prove findings.matches.map(found => found.id).has(id)
  }
}
