// Reads the file of readings, a CSV with a row for each, and groups them by coin.
import csv
import unicode
import ./angle { Angle }
import ./arc { Readings }

pub data Coin { name: Text, readings: Readings }

pub type Problem =
  | not_utf8
  | no_readings
  | bad_header
  | bad_csv(csv.ParseError)
  | no_name(line: Size)
  | bad_reading(line: Size, cell: Text, reason: angle.ParseError)

pub fn Problem.message(self) -> Text {
  match self {
    :not_utf8 => "the input isn't UTF-8 text"
    :no_readings => "the input has no readings"
    :bad_header => "the first row has to name these two columns, once each: coin,degrees"
    :bad_csv(error) => "line {error.line}: {error.kind.message()}"
    :no_name(line) => "line {line}: the coin has no name"
    :bad_reading(line, cell, reason) => "line {line}: the reading \"{cell}\" {reason.message}"
  }
}

// The coins are sorted by name, so that the order of the rows doesn't show in the report.
pub fn parse(input: [u8]) -> List<Coin> {
  text = input.utf8() else fail Problem.not_utf8
  by_name = readings_by_name(text) catch csv.ParseError(error) { fail Problem.bad_csv(error) }
  if by_name.is_empty() { fail Problem.no_readings }

  var coins = by_name.map((name, readings) => Coin { name, readings })
  coins.sort_by(coin => coin.name[..])
  coins
}

fn readings_by_name(text: Str) -> Map<Text, List<Angle>> {
  var rows = csv.reader(text, ',')
  if not next_filled_row(edit rows) { fail Problem.no_readings }

  headings = rows.row.map(heading => unicode.trim(heading).lower_ascii())
  name_column = find_column(headings, "coin")
  degrees_column = find_column(headings, "degrees")

  var by_name = Map<Text, List<Angle>>()
  while next_filled_row(edit rows) {
    if rows.row.size != headings.size {
      fail csv.ParseError { line: rows.line, kind: :wrong_cell_count }
    }

    name = name_in(rows.row[name_column]) else fail Problem.no_name(rows.line)
    cell = unicode.trim(rows.row[degrees_column])
    reading = angle.parse(cell) catch reason { fail Problem.bad_reading(rows.line, cell, reason) }
    by_name.get_or_insert(name, []).push(reading)
  }

  by_name
}

// Names that are pasted from elsewhere bring these along: a soft hyphen, the marks of text
// direction, and spaces with no width. Joiners aren't among them, since they change a spelling.
const invisible: [Char] = [
  '\u{ad}', '\u{61c}', '\u{200b}', '\u{200e}', '\u{200f}', '\u{2060}', '\u{feff}',
]

// A difference that can't be seen mustn't split a coin in two, since each half would get an hour
// even if they point in opposite directions.
fn name_in(cell: Str) -> Text? {
  name = unicode.nfc(unicode.trim(without_invisible(cell)))
  if name.is_blank() { none } else { name }
}

fn without_invisible(text: Str) -> Text {
  if text.is_ascii() { return text }

  var visible = ""
  for char in text.chars {
    if not invisible.has(char) { visible.push_char(char) }
  }

  visible
}

// Skips blank rows, which may be a line of spaces, or of commas if a spreadsheet saved it.
fn next_filled_row(edit rows: csv.Reader) -> Bool {
  while rows.next() {
    if not rows.row.all(cell => cell.is_blank()) { return true }
  }

  false
}

fn find_column(headings: [Text], name: Str) -> Size {
  column = headings.find(name) else fail Problem.bad_header
  if headings[column + 1..].has(name) { fail Problem.bad_header }
  column
}
