import ./combinations { bands }

fn problem_in(text: Str) -> Text {
  if read(text)[0].reading is :problem(why) { copy why } else { "" }
}

test "a line with every column is read, whether it has commas or tabs" {
  line = each(
    `ry-gb, JH-7, G. fortis, F, 2026-03-14, Crater rim,"Shy, and small"`,
    "RYGB\tJH-7\tMedium ground finch\tfemale\t2026-03-14\tCrater rim\tShy, and small\t",
  )

  record = Record {
    species: :medium_ground,
    sex: :female,
    ring: "JH-7",
    banded_on: time.Date.parse("2026-03-14"),
    place: "Crater rim",
    remarks: "Shy, and small",
  }

  expect read(line)
    == [Line { number: 1, reading: :bird(NewBird { combination: bands("RY-GB"), record }) }]
}

expect read("").is_empty()
expect read("Bands,Ring\nRY-GB\n\n , \nGG-RR,JH-1\r\n").map(line => line.number) == [2, 5]

expect problem_in("RY-GX").contains("four color letters")
expect problem_in("RY-GB,,sparrow").contains("isn't a species")
expect problem_in("RY-GB,,,adult").contains("isn't a sex")
expect problem_in("RY-GB,,,,03/04/2026").contains("isn't a date")
expect problem_in("RY-GB,,,,,,,Ann").contains("seven columns")
expect problem_in(`RY-GB,"JH`).contains("quotation marks")
expect problem_in("\t\"\t\"").contains("four color letters")

test "any text can be read" (text: Text) { _ = read(text) }

test "two ditto marks don't hide the bird between them" {
  lines = read("RY-GB,,,,,Crater rim\nGG-RR,,,,,\"\nBB-YY,,,,,\"\nKK-WW")
  expect lines.map(line => (line.number, line.reading is :bird(_)))
    == [(1, true), (2, false), (3, false), (4, true)]
}

type Cell = blank | word | ditto | opening_quote | closing_quote | quoted

table Cell.text(self) -> Str {
  :blank         => ""
  :word          => "rim"
  :ditto         => `"`
  :opening_quote => `"Big Bird`
  :closing_quote => `wing 3"`
  :quoted        => `"Shy, and small"`
}

type Code = readable | another | en_dash | unknown_band | wrong_letter | left_out

table Code.text(self) -> Str {
  :readable     => "RB-YG"
  :another      => "GG-RR"
  :en_dash      => "RB–YG"
  :unknown_band => "R?-YG"
  :wrong_letter => "RB-YX"
  :left_out     => ""
}

test "each line that isn't blank is one bird or one problem, whatever is on the others" (
  rows: List<(Code, Cell, Cell)>,
) {
  (separator, ending) = (each(",", "\t"), each("\n", "\r\n"))
  var text = "", expected = List<(Int, Text?)>()
  if each(false, true) {
    text.add("Bands{separator}\"{ending}")
    expected.push((1, none))
  }

  first_number = expected.size + 1
  for at, (code, place, remarks) in rows {
    text.add("{code.text()}{separator.repeat(5)}{place.text()}{separator}{remarks.text()}{ending}")
    if code == :left_out and place == :blank and remarks == :blank { continue }

    // A mark that opens the place may be closed at the end of the same line.
    are_closed = (place is :blank | :word | :quoted and remarks is :blank | :word | :quoted)
      or (place is :ditto | :opening_quote and remarks is :ditto | :closing_quote)
    is_bird = code is :readable | :another and are_closed
    expected.push((first_number + at, if is_bird { some(Text(code.text())) } else { none }))
  }

  expect read(text).map(line => (line.number, code_on(line))) == expected
}

fn code_on(line: Line) -> Text? {
  if line.reading is :bird(bird) { bird.combination.code() } else { none }
}

test "remarks can't have several lines, whatever ends the first" {
  ending = each("\n", "\r\n", "\r", "\u{b}", "\u{c}", "\u{85}", "\u{2028}", "\u{2029}")
  lines = read("GG-RR\nRY-GB,,,,,,\"Shy{ending}and small\"")
  expect lines[1].number == 2
  expect lines[1].reading is :problem(why) and why.contains("several lines")
}

expect problem_in("RY-GB,,fortis x scandens").contains("isn't a species")

fn species_in(cell: Str) -> Species? {
  if read("RY-GB,,{cell}")[0].reading is :bird(bird) { bird.record.species } else { none }
}

test "a species is read by each of its names, but not once something else is said of it" {
  for species in Species.all {
    var names: List<Text> = [species.label]
    if species.scientific.cut(' ') is (genus, some(epithet)) {
      names.extend([
        species.scientific,
        "{genus[..1]}. {epithet}",
        "{genus[..1]} {epithet}",
        epithet,
      ])
    }

    for name in names {
      expect species_in(name) == species and species_in(name.upper_ascii()) == species
      for other in ["fortis x", "cf.", "not", "Passer", "?"] {
        expect species_in("{other} {name}") is none and species_in("{name} {other}") is none
      }
    }
  }
}

test "no-break spaces around a cell are ignored" {
  expect read("Bands\u{a0}\nRY-GB\u{a0},\u{a0},\u{a0}fortis") == read("Bands\nRY-GB,,fortis")
}

// What someone might write in a heading, the column that it means, and what they'd put under it.
table Title | word: Str   | column: Int? | value: Str {
  bands     | "Bands"     | 0            | "RY-GB"
  ring      | "Ring"      | 1            | "JH-1"
  species   | "Species"   | 2            | "fortis"
  sex       | "Sex"       | 3            | "F"
  banded_on | "Banded on" | 4            | "2026-03-14"
  date      | "Date"      | 4            | "2026-03-14"
  place     | "Place"     | 5            | "Nest 4"
  remarks   | "Remarks"   | 6            | "Shy"
  code      | "Code"      | none         | "RY-GB"
  nest      | "Nest"      | none         | "Nest 4"
  blank     | ""          | none         | ""
}

test "a heading is accepted just if each name is over its own column" (ending: List<Title>) {
  in_order = [Title.bands, :ring, :species, :sex, each(Title.banded_on, :date), :place, :remarks]
  var titles = in_order[..each(0..=7)] + ending
  separator = each(",", "\t")
  heading = titles.map(title => " {title.word} ").join(separator)
  row = titles.map(title => title.value).join(separator)
  lines = read("\n{each(copy heading, heading.upper_ascii())}\n{row}")

  while titles.last() == :blank { _ = titles.pop() }
  if titles.is_empty() {
    expect lines.is_empty()
  } else if titles.map(title => title.column) == List.filled_by(titles.size, at => some(at)) {
    expect lines.map(line => (line.number, line.reading is :bird(_))) == [(3, true)]
  } else {
    expect lines[0].number == 2
      and lines[0].reading is :problem(why)
      and why.contains("Bands, Ring, Species, Sex, Banded on (or Date), Place, Remarks")
  }
}

test "only the first line that isn't blank can be a heading" {
  lines = read(each("Bands\nBands, Ring", "RY-GB\nBands, Ring"))
  expect lines.last() is some(line) and line.number == 2 and line.reading is :problem(_)
}

test "no way of writing a second bird's code passes as a ring" (second: Combination) {
  code = second.code().replace("-", each("-", "", " ", "/", " - ", "–", "\u{2011}", "\u{a0}"))
  expect problem_in("RY-GB, {each(copy code, code.lower_ascii())}").contains("combination")
  expect read("RY-GB, {code}1")[0].reading is :bird(_)
}
