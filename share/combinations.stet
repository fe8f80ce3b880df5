// A bird's four bands, and what makes two birds easy to tell apart.
import ./colors { Color }

// The most that can be proposed or reserved at once, which is more than a day's catch.
pub const max_batch = 24

pub type BatchSize = Int where 1 <= it <= max_batch, "Ask for 1 to 24 combinations."

// Left and right are the bird's own.
pub table Position | label: Str {
  left_upper       | "Left upper"
  left_lower       | "Left lower"
  right_upper      | "Right upper"
  right_lower      | "Right lower"
}

pub data Combination {
  left_upper: Color,
  left_lower: Color,
  right_upper: Color,
  right_lower: Color,
}

pub fn Combination.at(self, position: Position) -> Color {
  match position {
    :left_upper => @left_upper
    :left_lower => @left_lower
    :right_upper => @right_upper
    :right_lower => @right_lower
  }
}

pub fn Combination.colors(self) -> [Color; 4] {
  [@left_upper, @left_lower, @right_upper, @right_lower]
}

// How many bands of this color it takes.
pub fn Combination.needs(self, color: Color) -> Int {
  claim result == Position.all.count(position => @at(position) == color)

  one_if(@left_upper == color)
    + one_if(@left_lower == color)
    + one_if(@right_upper == color)
    + one_if(@right_lower == color)
}

// Whether the two differ in at least two positions.
pub fn are_apart(a: Combination, b: Combination) -> Bool {
  claim result == (Position.all.count(position => a.at(position) != b.at(position)) >= 2)

  // That's just what it takes for the other three bands to differ, whichever one has fallen off.
  claim result == (every lost: Position {
    any kept: Position { kept != lost and a.at(kept) != b.at(kept) }
  })

  differences = one_if(a.left_upper != b.left_upper)
    + one_if(a.left_lower != b.left_lower)
    + one_if(a.right_upper != b.right_upper)
    + one_if(a.right_lower != b.right_lower)
  differences >= 2
}

fn one_if(condition: Bool) -> Int {
  if condition { 1 } else { 0 }
}

// As it's written in a notebook: the left leg from the top down, and then the right, as in RY-GB.
pub fn Combination.code(self) -> Text {
  "{@left_upper.letter}{@left_lower.letter}-{@right_upper.letter}{@right_lower.letter}"
}

// A code's case doesn't matter, and nor do hyphens, slashes and spaces.
pub fn letters_of(code: Str) -> Text {
  code.upper_ascii().replace("-", "").replace("/", "").replace(" ", "")
}

pub fn parse(code: Str) -> Combination? {
  letters = letters_of(code)
  if letters.size != 4 { return none }
  Combination {
    left_upper: try colors.with_letter(letters[0]),
    left_lower: try colors.with_letter(letters[1]),
    right_upper: try colors.with_letter(letters[2]),
    right_lower: try colors.with_letter(letters[3]),
  }
}

// A combination is printed, sent and saved as its code.
pub Combination is Shown {
  fn text(self) -> Text { @code() }
}

pub Combination is FromText {
  misfit = "must be four color letters, such as RY-GB"

  fn read(text: Str) -> Combination? { parse(text) }
}
