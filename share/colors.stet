// The colors that bands come in. Each has a letter, for notebooks and for people who can't tell
// two of the colors apart.

pub table Color | letter: Str | label: Str {
  red           | "R"         | "Red"
  orange        | "O"         | "Orange"
  yellow        | "Y"         | "Yellow"
  lime          | "L"         | "Lime"
  green         | "G"         | "Green"
  aqua          | "A"         | "Aqua"
  blue          | "B"         | "Blue"
  violet        | "V"         | "Violet"
  pink          | "P"         | "Pink"
  white         | "W"         | "White"
  silver        | "S"         | "Silver"
  black         | "K"         | "Black"
}

claim every a: Color {
  every b: Color { a == b or a.letter != b.letter }
}

// A number of bands, as a lead types it.
pub type BandCount = Int where 0 <= it <= 100_000, "Enter a number from 0 to 100,000."

// How many spares of one color can be reserved at a time.
pub type SpareCount = Int where 1 <= it <= 24, "Reserve 1 to 24 spares at a time."

pub fn with_letter(letter: u8) -> Color? {
  Color.all.first_where(color => color.letter.bytes == [letter])
}
