import random
import ./combinations { bands }
import ./glimpses { seen }

pub fn june(day: Int) -> time.Date { time.Date.of(2026, 6, day) else panic("June has 30 days") }

// Reads a letter for each band, as in "sgr?" for seen, gone, replaced and not read.
pub fn states(letters: Str) -> BandStates {
  [left_upper, left_lower, right_upper, right_lower] =
    letters.bytes.map(letter => state_for(letter)) else panic("a bird has four bands")
  BandStates { left_upper, left_lower, right_upper, right_lower }
}

table state_for(letter: u8) -> BandState {
  's'  => :seen
  'g'  => :gone
  'r'  => :replaced
  else => :not_read
}

fn missing_after(sightings: [(Int, Str)]) -> List<Position> {
  condition(sightings.map(((day, letters)) => Observation {
    seen_on: june(day),
    bands: states(letters),
  })).missing
}

expect condition([]) == Condition {}
expect missing_after([(5, "sgr?")]) == [:left_lower]
expect missing_after([(5, "gggg"), (5, "sgr?")]) == [:left_upper, :left_lower, :right_lower]
expect missing_after([(6, "sgr?"), (5, "gggg")]) == [:left_lower, :right_lower]
expect missing_after([(6, "gggg"), (5, "sgr?")]).size == 4

// A replacement that was seen to be gone on the same day still counts.
expect missing_after([(5, "gr??"), (5, "rs??"), (5, "sg??")]).is_empty()

test "the order of a bird's sightings makes no difference" (
  entries: List<(Bool, BandStates)>,
  seed: u32,
) {
  var observations = entries.map(((is_late, read)) => Observation {
    seen_on: june(if is_late { 9 } else { 5 }),
    bands: read,
  })

  expected = condition(observations)
  var rng = random.new(seed)
  rng.shuffle(edit observations)
  expect condition(observations) == expected
}

expect BandStates.matching(seen("RY-G?"), bands("RY-GB")) == states("sss?")
expect BandStates.matching(seen("RK-GB"), bands("RY-GB")) == states("s?ss")
expect BandStates.matching(seen("Y?-GB"), bands("RY-GB")) == states("??ss")

expect name_bands(bands("RY-GB"), [:left_upper, :right_lower]) == "left upper red, right lower blue"
