// A bird's four bands, and what makes two birds easy to tell apart.
import ./colors { Color }

// The most that can be proposed or reserved at once, which is more than a day's catch.
pub const max_batch = 24

pub type BatchSize = Int where 1 <= it <= max_batch, "Ask for 1 to 24 combinations."

// Left and right are the bird's own.
pub table Position | label: Str {
  left_upper       | "Left upper"
  left_lower       | "Left lower"
  right_upper      | "Right upper"
  right_lower      | "Right lower"
}

pub data Combination {
  left_upper: Color,
  left_lower: Color,
  right_upper: Color,
  right_lower: Color,
}

pub fn Combination.at(self, position: Position) -> Color {
  match position {
    :left_upper => @left_upper
    :left_lower => @left_lower
    :right_upper => @right_upper
    :right_lower => @right_lower
  }
}

pub fn Combination.colors(self) -> [Color; 4] {
  claim every color: Color { result.count(it => it == color) == @needs(color) }

  [@left_upper, @left_lower, @right_upper, @right_lower]
}

// How many bands of this color it takes.
pub fn Combination.needs(self, color: Color) -> Int {
  claim result == Position.all.count(position => @at(position) == color)

  one_if(@left_upper == color)
    + one_if(@left_lower == color)
    + one_if(@right_upper == color)
    + one_if(@right_lower == color)
}

// Whether they're the same four bands, in whatever order.
pub fn have_same_colors(a: Combination, b: Combination) -> Bool {
  claim result == every color: Color { a.needs(color) == b.needs(color) }

  a.colors().all(color => a.needs(color) == b.needs(color))
}

pub fn Combination.with_swapped(self, one: Position, other: Position) -> Combination {
  claim result.at(one) == @at(other) and result.at(other) == @at(one)
  claim every it: Position { it == one or it == other or result.at(it) == @at(it) }
  claim have_same_colors(self, result)

  var bands = @colors()
  bands.swap(Int(one), Int(other))
  [left_upper, left_lower, right_upper, right_lower] = bands
  Combination { left_upper, left_lower, right_upper, right_lower }
}

// Whether the two differ in at least two positions.
pub fn are_apart(a: Combination, b: Combination) -> Bool {
  claim result == (Position.all.count(position => a.at(position) != b.at(position)) >= 2)

  // That's just what it takes for the other three bands to differ, whichever one has fallen off.
  claim result == (every lost: Position {
    any kept: Position { kept != lost and a.at(kept) != b.at(kept) }
  })

  differences = one_if(a.left_upper != b.left_upper)
    + one_if(a.left_lower != b.left_lower)
    + one_if(a.right_upper != b.right_upper)
    + one_if(a.right_lower != b.right_lower)
  differences >= 2
}

// Whether one leg is the same on both, and their other legs share a color. A band that has lost its
// neighbor slides, so the two could then look the same.
pub fn are_twins(a: Combination, b: Combination) -> Bool {
  is_left_same = a.left_upper == b.left_upper and a.left_lower == b.left_lower
  is_right_same = a.right_upper == b.right_upper and a.right_lower == b.right_lower
  (is_left_same and share_a_color((a.right_upper, a.right_lower), (b.right_upper, b.right_lower)))
    or (is_right_same and share_a_color((a.left_upper, a.left_lower), (b.left_upper, b.left_lower)))
}

pub fn twin_among(others: [Combination], combination: Combination) -> Combination? {
  claim match result {
    some(twin) => others.has(twin) and are_twins(combination, twin)
    none => every other in others { not are_twins(combination, other) }
  }

  copy others.first_where(other => are_twins(combination, other))
}

fn share_a_color(leg: (Color, Color), other: (Color, Color)) -> Bool {
  leg.0 == other.0 or leg.0 == other.1 or leg.1 == other.0 or leg.1 == other.1
}

fn one_if(condition: Bool) -> Int {
  if condition { 1 } else { 0 }
}

// As it's written in a notebook: the left leg from the top down, and then the right, as in RY-GB.
pub fn Combination.code(self) -> Text {
  "{@left_upper.letter}{@left_lower.letter}-{@right_upper.letter}{@right_lower.letter}"
}

const marks: [u8] = ['-', '/', ' ']

// Returns the letters on a code's left leg and on its right, as capitals. It's none if there's no
// telling where one ends.
pub fn legs_of(code: Str) -> (List<u8>, List<u8>)? {
  letters = code.bytes.upper_ascii().filter(byte => not marks.has(byte))
  partings = partings_in(code, letters.size)
  left_size = match partings {
    [] => min(2, letters.size)  // RYGB
    [only] => only              // R-GB, -GB

    // Four bands can only be two to a leg, so that settles -RY-GB. But -Y-GB could be Y and GB, or
    // three on the right.
    else => if letters.size == 4 and partings.has(2) { 2 } else { return none }
  }

  (copy letters[..left_size], copy letters[left_size..])
}

// Returns the gaps that are most strongly marked, if any is. A gap is a place before, between or
// after the letters, and is numbered by how many come before it.
fn partings_in(code: Str, letter_count: Int) -> List<Int> {
  var strengths = List.filled(letter_count + 1, u8(0))
  for mark in marks {
    gaps = gaps_with(mark, code)
    is_repeated = gaps.count(gap => 0 < gap < letter_count) > 1
    for gap in gaps {
      is_at_an_end = gap == 0 or gap == letter_count
      strengths[gap] = max(strengths[gap], strength_of(mark, is_at_an_end, is_repeated))
    }
  }

  strongest = strengths.max()
  var partings = List<Int>()
  for gap, strength in strengths {
    if strength > 0 and strength == strongest { partings.push(gap) }
  }

  partings
}

// How strongly a mark says that the legs part where it is. It's repeated if it's in several of the
// gaps between letters.
table strength_of(mark: u8, is_at_an_end: Bool, is_repeated: Bool) -> u8 {
  ' ' | true  | _     => 0  // Spaces around a code count for nothing.
  _   | true  | _     => 2  // -GB has no band on the left.
  _   | false | false => 2  // R-GB has one.
  _   | false | true  => 1  // The spaces in R Y - G B give way to the hyphen.
}

fn gaps_with(mark: u8, code: Str) -> List<Int> {
  var gaps = List<Int>(), gap = 0
  for byte in code.bytes {
    if not marks.has(byte) {
      gap += 1
    } else if byte == mark and gaps.last() != gap {
      gaps.push(gap)
    }
  }

  gaps
}

pub fn parse(code: Str) -> Combination? {
  ([left_upper, left_lower], [right_upper, right_lower]) = try legs_of(code) else return none
  Combination {
    left_upper: try colors.with_letter(left_upper),
    left_lower: try colors.with_letter(left_lower),
    right_upper: try colors.with_letter(right_upper),
    right_lower: try colors.with_letter(right_lower),
  }
}

// A combination is printed, sent and saved as its code.
pub Combination is Shown {
  fn text(self) -> Text { @code() }
}

pub Combination is FromText {
  misfit = "must be four color letters, such as RY-GB"

  fn read(text: Str) -> Combination? { parse(text) }
}
