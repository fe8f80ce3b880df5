// Reads a list of birds that's typed, or pasted from a spreadsheet.
import csv
import time
import unicode
import ./combinations { Combination }
import ./records { Place, Record, Remarks, Ring, Sex, Species }

// The most that can be entered at once.
pub const max_birds = 500

pub data NewBird { combination: Combination, record: Record }

pub type Reading = bird(NewBird) | problem(Text)

// Lines are numbered from 1, as in the text.
pub data Line { key number: Int, reading: Reading }

type Unreadable { why: Text }

// Each line has a code, and may go on with a ring, species, sex, date, place and remarks. Tabs or
// commas go between them. Blank lines are skipped, and so is a heading that names those columns.
pub fn read(text: Str) -> List<Line> {
  // No line is lost, or read twice.
  claim every at in 0..text.lines().size {
    result.count(it => it.number == at + 1) == if is_skipped(text, at) { 0 } else { 1 }
  }

  separator = separator_of(text)
  var lines = List<Line>(), has_heading = false
  for at, line in text.lines() {
    invariant every it in lines { it.number <= at }
    invariant (lines.is_empty() and not has_heading)
      == every above in 0..at { is_blank_line(text, above) }
    invariant every above in 0..at {
      lines.count(it => it.number == above + 1) == if is_skipped(text, above) { 0 } else { 1 }
    }

    cells = cells_of(line, separator) else {
      why = "A cell can't run over several lines. Check this line's quotation marks."
      lines.push(Line { number: at + 1, reading: :problem(why) })
      continue
    }

    if are_blank(cells) { continue }
    is_first = lines.is_empty() and not has_heading
    if is_first and is_heading(cells) {
      has_heading = true
      continue
    }

    reading = if is_first { read_first_row(cells) } else { read_row(cells) }
    lines.push(Line { number: at + 1, reading })
  }

  lines
}

spec fn is_skipped(text: Str, at: Int) -> Bool {
  is_blank_line(text, at)
    or ((every above in 0..at { is_blank_line(text, above) })
      and cells_of(text.lines()[at], separator_of(text)) is some(cells)
      and is_heading(cells))
}

spec fn is_blank_line(text: Str, at: Int) -> Bool {
  cells_of(text.lines()[at], separator_of(text)) is some(cells) and are_blank(cells)
}

fn separator_of(text: Str) -> csv.Separator {
  if text.has('\t') { '\t' } else { ',' }
}

// What else ends a line in text that's pasted from a word processor or a database.
const other_line_breaks: [Str] = ["\r", "\u{b}", "\u{c}", "\u{85}", "\u{2028}", "\u{2029}"]

// Each line is split by itself, since two stray quotation marks, such as ditto marks, would make
// one cell of the lines between them. It's none unless its marks pair up and its cells are on one
// line.
fn cells_of(line: Str, separator: csv.Separator) -> List<Text>? {
  rows = csv.rows(line, separator) catch _ { return none }
  cells = rows.first() else return []
  if cells.any(cell => other_line_breaks.any(it => unicode.trim(cell).contains(it))) { return none }
  copy cells
}

// A tab is only in a cell if there are quotation marks around it, as two ditto marks would be.
fn are_blank(cells: [Text]) -> Bool { cells.all(cell => cell.is_blank() and not cell.has('\t')) }

table column_named(name: Str) -> Int? {
  "bands"               => 0
  "ring"                => 1
  "species"             => 2
  "sex"                 => 3
  "banded on" or "date" => 4
  "place"               => 5
  "remarks"             => 6
  else                  => none
}

// Cells are read by their position, so a heading in any other order could make a place public.
fn is_heading(cells: [Text]) -> Bool {
  for column, cell in cells {
    if column_named(unicode.trim(cell).lower_ascii()) != column {
      return are_blank(cells[column..])
    }
  }

  true
}

const heading_rule = "A heading has to name these columns, or the first few, in this order: Bands, Ring, Species, Sex, Banded on (or Date), Place, Remarks."

// Without a code, it may have been meant as a heading.
fn read_first_row(cells: [Text]) -> Reading {
  code = cell_at(cells, 0)
  if combinations.parse(code) is not none { return read_row(cells) }
  if column_named(code.lower_ascii()) is not none { return :problem(heading_rule) }
  :problem("{not_a_code(code)} {heading_rule}")
}

fn not_a_code(cell: Str) -> Text { "“{cell}” isn't four color letters, such as RY-GB." }

fn read_row(cells: [Text]) -> Reading {
  :bird(read_bird(cells) catch unreadable { return :problem(unreadable.why) })
}

fn read_bird(cells: [Text]) -> NewBird {
  if cells.size > 7 and not are_blank(cells[7..]) {
    fail Unreadable { why: "This line has more than seven columns." }
  }

  code = cell_at(cells, 0)
  combination = combinations.parse(code) else fail Unreadable { why: not_a_code(code) }

  record = Record {
    ring: read_ring(cell_at(cells, 1)),
    species: read_species(cell_at(cells, 2)),
    sex: read_sex(cell_at(cells, 3)),
    banded_on: read_date(cell_at(cells, 4)),
    place: Place.of(cell_at(cells, 5)) else fail Unreadable { why: "The place is too long." },
    remarks: Remarks.of(cell_at(cells, 6))
      else fail Unreadable { why: "The remarks are too long." },
  }

  NewBird { combination, record }
}

fn cell_at(cells: [Text], column: Int) -> Text { Text(unicode.trim(cells.get(column) else "")) }

fn read_ring(cell: Str) -> Ring? {
  if cell.is_empty() { return none }
  if combinations.parse(with_plain_marks(cell)) is not none {
    fail Unreadable {
      why: "“{cell}” reads as a combination, and not as a ring. Give each bird its own line.",
    }
  }

  some(Ring.of(Text(cell)) else fail Unreadable { why: "The ring number is too long." })
}

// A word processor may have turned a code's hyphen into a dash, or its space into a no-break one.
fn with_plain_marks(cell: Str) -> Text {
  var plain = ""
  for character in cell.chars {
    is_dash = character is '\u{2010}'..='\u{2015}' | '\u{2212}'
    plain.push_char(if is_dash { '-' } else if character.is_space() { ' ' } else { character })
  }

  plain
}

fn read_species(cell: Str) -> Species {
  if cell.is_empty() { return :unknown }
  typed = cell.words().list().join(" ")
  Species.all.first_where(
    species => names_of(species).any(name => name.equals_no_case_ascii(typed))
  ) else fail Unreadable { why: "“{cell}” isn't a species that's known here." }
}

// Its English name, its scientific one, and short forms such as "G. fortis" or "fortis".
fn names_of(species: Species) -> List<Text> {
  (genus, some(epithet)) = species.scientific.cut(' ') else return [species.label]
  initial = genus.first_bytes(1)
  [species.label, species.scientific, "{initial}. {epithet}", "{initial} {epithet}", epithet]
}

fn read_sex(cell: Str) -> Sex {
  match cell.lower_ascii() {
    "" | "?" | "u" | "unknown" => :unknown
    "f" | "female" => :female
    "m" | "male" => :male
    else => fail Unreadable { why: "“{cell}” isn't a sex. Write F, M or nothing." }
  }
}

// No other form is guessed at, since 03/04 is March to some of a team and April to the rest.
fn read_date(cell: Str) -> time.Date? {
  if cell.is_empty() { return none }
  some(time.Date.parse(cell)
    else fail Unreadable { why: "“{cell}” isn't a date such as 2026-03-14." })
}
