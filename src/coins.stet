// Reads the file of readings, a CSV with a row for each, and groups them by coin.
import csv
import unicode
import ./angle { Angle }
import ./arc { Readings }

part layout, proofs/coins

pub data Coin { name: Text, readings: Readings }

pub type Problem =
  | not_utf8
  | no_readings
  | bad_header
  | bad_csv(csv.ParseError)
  | joined_lines(line: Size)
  | no_name(line: Size)
  | bad_reading(line: Size, cell: Text, reason: angle.ParseError)

pub fn Problem.message(self) -> Text {
  match self {
    :not_utf8 => "the input isn't UTF-8 text"
    :no_readings => "the input has no readings"
    :bad_header => "the first row has to name these two columns, once each: coin,degrees"
    :bad_csv(error) => "line {error.line}: {error.kind.message()}"
    :joined_lines(line) =>
      "line {line}: a quote isn't closed on this line, and each row has to be one line"
    :no_name(line) => "line {line}: the coin has no name"
    :bad_reading(line, cell, reason) => "line {line}: the reading \"{cell}\" {reason.message}"
  }
}

// The coins are sorted by name, so that the order of the rows doesn't show in the report.
pub fn parse(input: [u8]) -> List<Coin> {
  claim never panics
  claim succeeds == is_valid(input)
  claim if succeeds { are_grouped(result, entries_in(input)) }

  text = input.utf8() else fail Problem.not_utf8
  by_name = readings_by_name(text) catch csv.ParseError(error) { fail Problem.bad_csv(error) }
  if by_name.is_empty() { fail Problem.no_readings }

  var coins = by_name.map((name, readings) => Coin { name, readings })
  prove every entry in entries_in(input) {
    any coin in coins { coin.name == entry.name }
  }

  coins.sort_by(coin => coin.name[..])
  coins
}

// Reordering the rows of a valid file leaves it valid, and only reorders each coin's readings.
pub proof fn order_is_ignored(input: [u8], coins: [Coin], shuffled: [u8], others: [Coin]) {
  require is_valid(input), is_reordering(input, shuffled)
  claim is_valid(shuffled)
  claim if are_grouped(coins, entries_in(input)) and are_grouped(others, entries_in(shuffled)) {
    are_alike(coins, others)
  }

  header = rows_in(input)[0]
  entries_are_reordered(header, rows_in(input)[1..], rows_in(shuffled)[1..])
  if are_grouped(coins, entries_in(input)) and are_grouped(others, entries_in(shuffled)) {
    groups_are_reordered(coins, entries_in(input), others, entries_in(shuffled))
  }
}

fn readings_by_name(text: Str) -> Map<Text, List<Angle>> {
  claim (succeeds and not result.is_empty()) == is_valid(text)
  claim if succeeds { holds(result, entries_in(text)) }

  var rows = csv.reader(text, ',')
  if not next_filled_row(edit rows) { fail Problem.no_readings }

  spec header = cells(rows.row)
  spec body = filled_rows(rows.remaining())
  prove rows_in(text) == [header] + body
  prove rows_in(text)[0] == header and rows_in(text)[1..] == body
  columns = find_columns(rows.row, rows.line)

  var by_name = Map<Text, List<Angle>>()
  spec var done: List<List<List<u8>>> = []
  loop {
    invariant is_ready(rows)
    invariant is_csv(rows.remaining()) == is_csv(csv.without_bom(text, true))
    invariant body == done + filled_rows(rows.remaining())
    invariant every row in done { entry_in(header, row) is not none }
    invariant by_name.is_empty() == (done.size == 0)
    invariant holds(by_name, entries_below(header, done))

    if not next_filled_row(edit rows) { break }
    spec row = cells(rows.row)
    prove body[done.size] == row
    (name, reading) = read_row(rows.row, rows.line, columns)
    spec entry = Entry { name, reading }
    spec before = by_name
    by_name.get_or_insert(name, []).push(reading)
    proof one_more_entry(before, by_name, entries_below(header, done), entry)
    prove entries_below(header, done + [row]) == entries_below(header, done) + [entry]
    spec done = done + [row]
  }

  prove body == done
  by_name
}

// Where the two cells that matter are, in a row that's as long as the header.
type Columns { count: Size, name: Size, degrees: Size, header: ProofOnly<List<List<u8>>> }
  claim @count == @header.size
  claim column_of(@header, "coin") == @name and column_of(@header, "degrees") == @degrees

fn find_columns(header: [Text], line: Size) -> Columns {
  claim succeeds == is_header(cells(header))
  claim if succeeds { result.header == cells(header) }

  refuse_joined_lines(header, line)
  headings = header.map(heading => heading_in(heading))
  prove cells(headings) == cells(header).map(cell => heading_of(cell))
  Columns {
    count: header.size,
    name: find_column(headings, "coin"),
    degrees: find_column(headings, "degrees"),
    header: proof_only(cells(header)),
  }
}

fn heading_in(cell: Str) -> Text {
  // The claims about a file call this, and assume that it returns.
  claim never panics
  claim terminates

  as_seen(cell).lower_ascii()
}

fn read_row(row: [Text], line: Size, columns: Columns) -> (Text, Angle) {
  claim succeeds == (entry_in(columns.header, cells(row)) is not none)
  claim if succeeds {
    entry_in(columns.header, cells(row)) == Entry { name: result.0, reading: result.1 }
  }

  refuse_joined_lines(row, line)
  if row.size != columns.count { fail csv.ParseError { line, kind: :wrong_cell_count } }

  name = name_in(row[columns.name]) else fail Problem.no_name(line)
  cell = unicode.trim(row[columns.degrees])
  reading = angle.parse(cell) catch reason { fail Problem.bad_reading(line, cell, reason) }
  (name, reading)
}

// CSV makes one cell of all that's between two stray quotes, such as ditto marks, and the readings
// there would be lost. Nothing tells that from a note of several lines, so those are refused too.
fn refuse_joined_lines(row: [Text], line: Size) {
  claim fails == has_line_break(cells(row))

  if row.any(cell => cell.has('\n')) { fail Problem.joined_lines(line) }
}

// A difference that can't be seen mustn't split a coin in two, since each half would get an hour
// even if they point in opposite directions.
fn name_in(cell: Str) -> Text? {
  name = unicode.nfc(as_seen(cell))
  if name.is_empty() { none } else { name }
}

// Keeps the visible characters, with one plain space wherever there was whitespace between them.
fn as_seen(text: Str) -> Text {
  var visible = "", is_after_space = false
  for char in text.chars {
    if char.is_space() {
      is_after_space = true
    } else if not is_invisible(char) {
      if is_after_space and not visible.is_empty() { visible.push(' ') }
      visible.push_char(char)
      is_after_space = false
    }
  }

  visible
}

fn is_invisible(char: Char) -> Bool {
  unicode.is_default_ignorable(char) or unicode.category(char) is :control
}

// Skips blank rows, which may be a line of spaces, or of commas if a spreadsheet saved it.
fn next_filled_row(edit rows: csv.Reader) -> Bool {
  proved require is_ready(rows)
  claim if fails { not is_csv((old rows).remaining()) }
  claim if succeeds {
    is_ready(rows) and is_csv(rows.remaining()) == is_csv((old rows).remaining())
  }

  claim if succeeds and result {
    filled_rows((old rows).remaining()) == [cells(rows.row)] + filled_rows(rows.remaining())
  }

  claim if succeeds and not result {
    filled_rows((old rows).remaining()).size == 0 and rows.remaining() == ""
  }

  while rows.next() {
    invariant is_ready(rows)
    invariant is_csv(rows.remaining()) == is_csv((old rows).remaining())
    invariant filled_rows(rows.remaining()) == filled_rows((old rows).remaining())

    if not rows.row.all(cell => cell.is_blank()) { return true }
  }

  false
}

fn find_column(headings: [Text], name: Str) -> Size {
  column = headings.find(name) else fail Problem.bad_header
  if headings[column + 1..].has(name) { fail Problem.bad_header }
  column
}
