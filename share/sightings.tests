import ./combinations { bands }

pub fn seen(code: Str) -> Sighting { parse(code) else panic("{code} isn't a sighting") }

expect seen("r?gb") == Sighting { left_upper: :red, right_upper: :green, right_lower: :blue }
expect seen("RY").code() == "RY-??" and seen("").unknowns() == 4
expect parse(each("RY-GBB", "RX")) is none

expect seen(each("?Y-GB", "R?-GB", "RY-?B", "RY-G?", "RY-GB")).fits(bands("RY-GB"))
expect seen(each("Y?-GB", "?R-GB", "RY-B?", "RY-?G", "RY-GK")).nearly_fits(bands("RY-GB"))
expect not seen(each("R?-GB", "RY-GB", "Y?-BG", "K?-GB", "YR-GB")).nearly_fits(bands("RY-GB"))
expect not seen("R?-GB").nearly_fits(bands("RR-GB"))

test "every code reads back" {
  choices: List<Color?> = [none] + Color.all.map(color => some(color))
  legs = choices.flat_map(upper => choices.map(lower => (upper, lower)))
  for (left_upper, left_lower) in legs {
    for (right_upper, right_lower) in legs {
      sighting = Sighting { left_upper, left_lower, right_upper, right_lower }
      expect parse(sighting.code()) == sighting
    }
  }
}
