// Reads a list of birds that's typed, or pasted from a spreadsheet.
import csv
import time
import unicode
import ./combinations { Combination }
import ./records { Place, Record, Remarks, Ring, Sex, Species }

// The most that can be entered at once.
pub const max_birds = 500

pub data NewBird { combination: Combination, record: Record }

pub type Reading = bird(NewBird) | problem(Text)

// Lines are numbered from 1, as in the text.
pub data Line { key number: Int, reading: Reading }

type Unreadable { why: Text }

// In their order on a line, with what a heading may call each.
table Column | title: Str  | other_title: Str? {
  bands      | "Bands"     | none
  ring       | "Ring"      | none
  species    | "Species"   | none
  sex        | "Sex"       | none
  banded_on  | "Banded on" | "Date"
  place      | "Place"     | none
  remarks    | "Remarks"   | none
}

// Each line has a code, and may go on with the other columns. Tabs or commas go between them. Blank
// lines are skipped, and so is a heading.
pub fn read(text: Str) -> List<Line> {
  // No line is lost, or read twice.
  claim every at in 0..text.lines().size {
    result.count(it => it.number == at + 1) == if is_skipped(text, at) { 0 } else { 1 }
  }

  separator = separator_of(text)
  var lines = List<Line>(), is_first = true
  for at, line in text.lines() {
    invariant every it in lines { it.number <= at }
    invariant is_first == every above in 0..at { is_blank_line(text, above) }
    invariant every above in 0..at {
      lines.count(it => it.number == above + 1) == if is_skipped(text, above) { 0 } else { 1 }
    }

    row = cells_of(line, separator)
    if row is some(cells) and are_blank(cells) { continue }
    if read_row(row, is_first) is some(reading) { lines.push(Line { number: at + 1, reading }) }
    is_first = false
  }

  lines
}

spec fn is_skipped(text: Str, at: Int) -> Bool {
  is_blank_line(text, at)
    or ((every above in 0..at { is_blank_line(text, above) })
      and cells_of(text.lines()[at], separator_of(text)) is some(cells)
      and is_heading(cells))
}

spec fn is_blank_line(text: Str, at: Int) -> Bool {
  cells_of(text.lines()[at], separator_of(text)) is some(cells) and are_blank(cells)
}

// ## Lines

fn separator_of(text: Str) -> csv.Separator {
  if text.has('\t') { '\t' } else { ',' }
}

// What else ends a line in text that's pasted from a word processor or a database.
const other_line_breaks: [Str] = ["\r", "\u{b}", "\u{c}", "\u{85}", "\u{2028}", "\u{2029}"]

// Each line is split by itself, since two stray quotation marks, such as ditto marks, would make
// one cell of the lines between them. It's none unless its marks pair up and its cells are on one
// line.
fn cells_of(line: Str, separator: csv.Separator) -> List<Text>? {
  rows = csv.rows(line, separator) catch _ { return none }
  cells = rows.first() else return []
  if cells.any(cell => other_line_breaks.any(it => unicode.trim(cell).contains(it))) { return none }
  copy cells
}

// A tab is only in a cell if there are quotation marks around it, as two ditto marks would be.
fn are_blank(cells: [Text]) -> Bool { cells.all(cell => cell.is_blank() and not cell.has('\t')) }

// Reads a line that isn't blank. It's none for a heading, which only the first can be.
fn read_row(row: List<Text>?, is_first: Bool) -> Reading? {
  claim (result is none) == (is_first and row is some(cells) and is_heading(cells))

  cells = row
    else return :problem("A cell can't run over several lines. Check this line's quotation marks.")

  if is_first and is_heading(cells) { return none }
  :bird(read_bird(cells, is_first) catch unreadable { return :problem(unreadable.why) })
}

// ## Headings

// Cells are read by their position, so a heading in any other order could make a place public.
fn is_heading(cells: [Text]) -> Bool {
  for at, cell in cells {
    is_in_place = column_named(unicode.trim(cell)) is some(column) and Int(column) == at
    if not is_in_place { return are_blank(cells[at..]) }
  }

  true
}

fn column_named(name: Str) -> Column? {
  Column.all.first_where(column => {
    column.title.equals_no_case_ascii(name)
      or column.other_title?.equals_no_case_ascii(name) == true
  })
}

// For a first line that has no code, since it may have been meant as a heading.
fn not_a_heading(first_cell: Str) -> Text {
  titles = Column.all.map(column => {
    if column.other_title is some(other) {
      "{column.title} (or {other})"
    } else {
      Text(column.title)
    }
  })

  rule =
    "A heading has to name these columns, or the first few, in this order: {titles.join(", ")}."
  if column_named(first_cell) is none { "{not_a_code(first_cell)} {rule}" } else { rule }
}

// ## Birds

fn read_bird(cells: [Text], is_first: Bool) -> NewBird {
  code = cell_in(cells, :bands)
  parsed = combinations.parse(code)
  if is_first and parsed is none { fail Unreadable { why: not_a_heading(code) } }
  if cells.size > Column.all.size and not are_blank(cells[Column.all.size..]) {
    fail Unreadable { why: "This line has more than seven columns." }
  }

  combination = parsed else fail Unreadable { why: not_a_code(code) }
  record = Record {
    ring: read_ring(cell_in(cells, :ring)),
    species: read_species(cell_in(cells, :species)),
    sex: read_sex(cell_in(cells, :sex)),
    banded_on: read_date(cell_in(cells, :banded_on)),
    place: Place.of(cell_in(cells, :place)) else fail Unreadable { why: "The place is too long." },
    remarks: Remarks.of(cell_in(cells, :remarks))
      else fail Unreadable { why: "The remarks are too long." },
  }

  NewBird { combination, record }
}

fn cell_in(cells: [Text], column: Column) -> Text {
  Text(unicode.trim(cells.get(Int(column)) else ""))
}

fn not_a_code(cell: Str) -> Text { "“{cell}” isn't four color letters, such as RY-GB." }

fn read_ring(cell: Str) -> Ring? {
  if cell.is_empty() { return none }
  if combinations.parse(with_plain_marks(cell)) is not none {
    fail Unreadable {
      why: "“{cell}” reads as a combination, and not as a ring. Give each bird its own line.",
    }
  }

  some(Ring.of(Text(cell)) else fail Unreadable { why: "The ring number is too long." })
}

// A word processor may have turned a code's hyphen into a dash, or its space into a no-break one.
fn with_plain_marks(cell: Str) -> Text {
  var plain = ""
  for character in cell.chars {
    is_dash = character is '\u{2010}'..='\u{2015}' | '\u{2212}'
    plain.push_char(if is_dash { '-' } else if character.is_space() { ' ' } else { character })
  }

  plain
}

fn read_species(cell: Str) -> Species {
  if cell.is_empty() { return :unknown }
  typed = cell.words().list().join(" ")
  Species.all.first_where(
    species => names_of(species).any(name => name.equals_no_case_ascii(typed))
  ) else fail Unreadable { why: "“{cell}” isn't a species that's known here." }
}

// Its English name, its scientific one, and short forms such as "G. fortis" or "fortis".
fn names_of(species: Species) -> List<Text> {
  (genus, some(epithet)) = species.scientific.cut(' ') else return [species.label]
  initial = genus.first_bytes(1)
  [species.label, species.scientific, "{initial}. {epithet}", "{initial} {epithet}", epithet]
}

fn read_sex(cell: Str) -> Sex {
  match cell.lower_ascii() {
    "" | "?" | "u" | "unknown" => :unknown
    "f" | "female" => :female
    "m" | "male" => :male
    else => fail Unreadable { why: "“{cell}” isn't a sex. Write F, M or nothing." }
  }
}

// No other form is guessed at, since 03/04 is March to some of a team and April to the rest.
fn read_date(cell: Str) -> time.Date? {
  if cell.is_empty() { return none }
  some(time.Date.parse(cell)
    else fail Unreadable { why: "“{cell}” isn't a date such as 2026-03-14." })
}
