import ./combinations { bands }

pub fn seen(code: Str) -> Glimpse { parse(code) else panic("{code} isn't a glimpse") }

expect seen("r?gb") == Glimpse { left_upper: :red, right_upper: :green, right_lower: :blue }
expect seen("RY").code() == "RY-??" and seen("").unknowns() == 4
expect parse(each("RY-GBB", "RX")) is none

expect seen(each("?Y-GB", "R?-GB", "RY-?B", "RY-G?", "RY-GB")).fits(bands("RY-GB"))
expect seen(each("Y?-GB", "?R-GB", "RY-B?", "RY-?G", "RY-GK")).nearly_fits(bands("RY-GB"))
expect not seen(each("R?-GB", "RY-GB", "Y?-BG", "K?-GB", "YR-GB")).nearly_fits(bands("RY-GB"))
expect not seen("R?-GB").nearly_fits(bands("RR-GB"))

test "every code reads back" {
  choices: List<Color?> = [none] + Color.all.map(color => some(color))
  legs = choices.flat_map(upper => choices.map(lower => (upper, lower)))
  for (left_upper, left_lower) in legs {
    for (right_upper, right_lower) in legs {
      glimpse = Glimpse { left_upper, left_lower, right_upper, right_lower }
      expect parse(glimpse.code()) == glimpse
    }
  }
}

// Writes each leg's letters with `within` between them, and puts `between` between the legs.
fn written(left: Str, right: Str, within: Str, between: Str) -> Text {
  [left, right].map(leg => leg.chars.map(letter => "{letter}").join(within)).join(between)
}

fn letters_on(upper: Color?, lower: Color?) -> Text {
  "{upper?.letter else ""}{lower?.letter else ""}"
}

test "however the legs are written, no band is read as being on the other one" {
  (left, right) = (each("R", "RY", "RYK"), each("G", "GB", "GBW"))
  (within, between) = (each("", " ", "/"), each("-", " - ", "/", " "))
  code = written(left, right, within, between)

  // With the same mark everywhere, nothing says where the left leg ends.
  if within == between and left.size + right.size == 4 and left.size != 2 { return }

  if parse(code) is some(glimpse) {
    expect letters_on(glimpse.left_upper, glimpse.left_lower) == left
    expect letters_on(glimpse.right_upper, glimpse.right_lower) == right
  } else {
    expect max(left.size, right.size) > 2 or (within != "" and left.size + right.size == 3)
  }

  expect combinations.parse(code)?.code()
    == if left.size == 2 and right.size == 2 { some("RY-GB") } else { none }
}

test "a leg that's left empty gets none of the other's bands" {
  (leg, within) = (each("G", "GB", "GBW", "GBWK"), each("", " ", "/"))
  (between, around) = (each("-", " - ", "/", "--"), each("", " "))
  (left, right) = each((leg, ""), ("", leg))
  code = "{around}{written(left, right, within, between)}{around}"
  if parse(code) is some(glimpse) {
    expect letters_on(glimpse.left_upper, glimpse.left_lower) == left
    expect letters_on(glimpse.right_upper, glimpse.right_lower) == right
  } else {
    expect leg.size > 2 or (within != "" and leg.size == 2)
  }
}

type Gap = nothing | hyphen | slash | space

table Gap.text(self) -> Str {
  :nothing => ""
  :hyphen  => "-"
  :slash   => "/"
  :space   => " "
}

test "whatever is put around and between the bands, the legs are only parted at a mark" {
  letters = "RYGB"[..each(1..=4)]
  gaps = List.filled_by(letters.size + 1, _ => Gap.all[each(0..4)])
  var code = Text(gaps[0].text()), marked = List<Int>()
  for at in 0..letters.size { code.add("{letters[at..at + 1]}{gaps[at + 1].text()}") }
  for at, gap in gaps {
    if gap is :hyphen | :slash or (gap == :space and 0 < at < letters.size) { marked.push(at) }
  }

  expect parse(code) == parse(code.trim())
  glimpse = parse(code) else return
  left = letters_on(glimpse.left_upper, glimpse.left_lower)
  expect left + letters_on(glimpse.right_upper, glimpse.right_lower) == letters
  expect if marked.is_empty() { left.size == min(2, letters.size) } else { marked.has(left.size) }
}

expect seen("R-GB").code() == "R?-GB" and seen(each("RY-G", "RYG")).code() == "RY-G?"
expect parse(each("R-YG-B", "-RYGB", "-Y-GB", "RY-G-")) is none
expect seen(each("- RY-GB", "RY-GB/", "R-Y-G-B")).code() == "RY-GB"
expect seen("-RY-GB").code() == "RY-GB" and seen("R Y - G").code() == "RY-G?"
expect parse(each("R Y-G", "R Y G-B")) is none

test "any text can be read" (code: Text) { _ = (parse(code), combinations.parse(code)) }
