// What someone could make out of a bird's bands.
import ./colors { Color }
import ./combinations { Combination, Position, are_apart }

// A band is none if it has fallen off, or couldn't be seen.
pub data Glimpse {
  left_upper: Color? = none,
  left_lower: Color? = none,
  right_upper: Color? = none,
  right_lower: Color? = none,
}

pub fn Glimpse.of(combination: Combination) -> Glimpse {
  Combination { left_upper, left_lower, right_upper, right_lower } = combination
  Glimpse { left_upper, left_lower, right_upper, right_lower }
}

pub fn Glimpse.at(self, position: Position) -> Color? {
  match position {
    :left_upper => @left_upper
    :left_lower => @left_lower
    :right_upper => @right_upper
    :right_lower => @right_lower
  }
}

pub fn Glimpse.with_band(self, position: Position, color: Color?) -> Glimpse {
  match position {
    :left_upper => Glimpse { ..self, left_upper: color }
    :left_lower => Glimpse { ..self, left_lower: color }
    :right_upper => Glimpse { ..self, right_upper: color }
    :right_lower => Glimpse { ..self, right_lower: color }
  }
}

pub fn Glimpse.unknowns(self) -> Int {
  claim result == [@left_upper, @left_lower, @right_upper, @right_lower].count(band => band is none)

  Position.all.count(position => @at(position) is none)
}

// How many of the bands that were seen aren't this combination's.
fn Glimpse.mismatches(self, combination: Combination) -> Int {
  Position.all.count(position => @at(position) is some(color) and color != combination.at(position))
}

pub fn Glimpse.fits(self, combination: Combination) -> Bool {
  claim result == (every position: Position {
    @at(position) is none or @at(position) == combination.at(position)
  })

  @mismatches(combination) == 0
}

// Whichever band a bird loses, it still fits what's seen, and no bird that it's apart from does.
pub proof fn three_bands_are_enough(bird: Combination, other: Combination, lost: Position) {
  spec seen = Glimpse.of(bird).with_band(lost, none)
  claim seen.unknowns() == 1 and seen.fits(bird)
  claim if are_apart(bird, other) { not seen.fits(other) }
}

// Twins are just the birds that could be mistaken for each other once one of them has lost a band,
// whether or not its neighbor has slipped.
pub proof fn only_twins_are_confused(bird: Combination, other: Combination) {
  claim combinations.are_twins(bird, other) == any lost: Position {
    seen = Glimpse.of(bird).with_band(lost, none)
    seen.fits(other) or seen.nearly_fits(other)
  }
}

// Whether it would fit after one likely mistake. If all four bands were seen, one may have been
// misread. Otherwise the band that's alone on its leg may have slipped into the other place.
pub fn Glimpse.nearly_fits(self, combination: Combination) -> Bool {
  claim if @unknowns() == 0 {
    result
      == (not @fits(combination)
        and any misread: Position { @with_band(misread, none).fits(combination) })
  }

  claim every lost: Position {
    if @unknowns() == 1 and @at(lost) is none {
      alone = neighbor_of(lost)
      put_back = @with_band(lost, @at(alone)).with_band(alone, none)
      result == (not @fits(combination) and put_back.fits(combination))
    }
  }

  if @unknowns() == 0 { return @mismatches(combination) == 1 }
  not @fits(combination) and @slipped().fits(combination)
}

// The other place on the same leg.
spec fn neighbor_of(position: Position) -> Position {
  match position {
    :left_upper => :left_lower
    :left_lower => :left_upper
    :right_upper => :right_lower
    :right_lower => :right_upper
  }
}

fn Glimpse.slipped(self) -> Glimpse {
  if @left_upper is none or @left_lower is none {
    Glimpse { ..self, left_upper: @left_lower, left_lower: @left_upper }
  } else {
    Glimpse { ..self, right_upper: @right_lower, right_lower: @right_upper }
  }
}

// Like a combination's code, with a question mark for a band that's unknown, as in R?-GB.
pub fn Glimpse.code(self) -> Text {
  letters = Position.all.map(position => @at(position)?.letter else "?")
  "{letters[0]}{letters[1]}-{letters[2]}{letters[3]}"
}

// Reads a code, or the start of one. A band that's alone on its leg, as in R-GB, is taken for the
// upper one, and a bird that has it as the lower one nearly fits.
pub fn parse(code: Str) -> Glimpse? {
  (left, right) = try combinations.legs_of(code)
  (left_upper, left_lower) = try parse_leg(left)
  (right_upper, right_lower) = try parse_leg(right)
  Glimpse { left_upper, left_lower, right_upper, right_lower }
}

fn parse_leg(letters: [u8]) -> (Color?, Color?)? {
  if letters.size > 2 { return none }
  var bands: [Color?; 2] = [none, none]
  for index, letter in letters {
    if letter != '?' { bands[index] = try colors.with_letter(letter) }
  }

  (bands[0], bands[1])
}

pub Glimpse is Shown {
  fn text(self) -> Text { @code() }
}

pub Glimpse is FromText {
  fn read(text: Str) -> Glimpse? { parse(text) }
}
