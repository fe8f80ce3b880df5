// What a sighting says about a bird's bands, and what all of its sightings add up to.
import time
import ./combinations { Combination, Position }
import ./glimpses { Glimpse }
import ./records { Place, Remarks }

pub table BandState | label: Str {
  seen              | "Seen"
  gone              | "Gone"
  replaced          | "Replaced"
  not_read          | "Not read"
}

pub data BandStates {
  left_upper: BandState = :not_read,
  left_lower: BandState = :not_read,
  right_upper: BandState = :not_read,
  right_lower: BandState = :not_read,
}

pub fn BandStates.at(self, position: Position) -> BandState {
  match position {
    :left_upper => @left_upper
    :left_lower => @left_lower
    :right_upper => @right_upper
    :right_lower => @right_lower
  }
}

// How a sighting starts, if a lookup of this glimpse found the bird.
pub fn BandStates.matching(glimpse: Glimpse, combination: Combination) -> BandStates {
  claim every position: Position {
    is_match = glimpse.at(position) == combination.at(position)
    result.at(position) == if is_match { BandState.seen } else { BandState.not_read }
  }

  BandStates {
    left_upper: seen_if(glimpse.left_upper == combination.left_upper),
    left_lower: seen_if(glimpse.left_lower == combination.left_lower),
    right_upper: seen_if(glimpse.right_upper == combination.right_upper),
    right_lower: seen_if(glimpse.right_lower == combination.right_lower),
  }
}

fn seen_if(is_match: Bool) -> BandState {
  if is_match { :seen } else { :not_read }
}

// All that a form says about a sighting.
pub data Report { seen_on: time.Date, bands: BandStates, place: Place = "", remarks: Remarks = "" }

// The part of a sighting that a bird's condition is worked out from.
pub data Observation { seen_on: time.Date, bands: BandStates }

// All that a visitor is told of a bird's sightings.
pub data Condition { last_seen: time.Date? = none, missing: List<Position> = [] }

pub fn condition(observations: [Observation]) -> Condition {
  claim match result.last_seen {
    some(day) => (any it in observations { it.seen_on == day })
      and every it in observations { it.seen_on <= day }
    none => observations.is_empty()
  }

  claim result.missing == Position.all.filter(position => is_missing(observations, position))

  Condition {
    last_seen: observations.map(it => it.seen_on).max(),
    missing: Position.all.filter(position => is_missing(observations, position)),
  }
}

// Notebooks are typed up late, so dates decide, and not the order of the list.
fn is_missing(observations: [Observation], position: Position) -> Bool {
  claim result == any gone in observations {
    gone.bands.at(position) == :gone and every other in observations {
      match other.bands.at(position) {
        :seen | :gone => other.seen_on <= gone.seen_on
        :replaced => other.seen_on < gone.seen_on
        :not_read => true
      }
    }
  }

  last_gone = last_day(observations, position, :gone) else return false
  if last_day(observations, position, :seen) is some(day) and day > last_gone { return false }
  if last_day(observations, position, :replaced) is some(day) and day >= last_gone { return false }
  true
}

fn last_day(observations: [Observation], position: Position, state: BandState) -> time.Date? {
  claim match result {
    some(day) => (any it in observations { it.bands.at(position) == state and it.seen_on == day })
      and every it in observations { it.bands.at(position) != state or it.seen_on <= day }
    none => every it in observations { it.bands.at(position) != state }
  }

  observations.filter(it => it.bands.at(position) == state).map(it => it.seen_on).max()
}

pub proof fn order_is_irrelevant(these: [Observation], those: [Observation]) {
  require (every it in these { those.has(it) }) and every it in those { these.has(it) }
  claim if condition(these) returns one {
    if condition(those) returns another { one == another }
  }

  prove every position: Position { is_missing(these, position) == is_missing(those, position) }
}

// As in "left upper red, right lower blue".
pub fn name_bands(combination: Combination, positions: [Position]) -> Text {
  positions.map(it => "{it.label.lower_ascii()} {combination.at(it).name}").join(", ")
}
