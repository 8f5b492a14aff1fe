// Reads the file of readings, a CSV with a row for each, and groups them by coin.
import csv
import unicode
import ./angle { Angle }
import ./catalog
import ./csv_rows
import ./file_format {
  Entry, cells, column_of, entries_below, entries_in, entry_in, filled_rows, is_csv, is_valid,
  rows_in,
}
import ./problems { Problem }
import ./spelling

part proofs/coins

// Each reading is an Angle, or a Measurement if the photographs were read.
pub data Coin<R> { name: Text, readings: List<R> } where readings.size > 0

// Each name has just one coin, with all of that name's readings and no others.
pub spec fn are_grouped<R: Reading>(coins: [Coin<R>], entries: [Entry<R>]) -> Bool {
  coins.strictly_sorted((a, b) => catalog.comes_before(a.name, b.name))
    and (every coin in coins { coin.readings == readings_of(coin.name, entries) })
    and every entry in entries {
      any coin in coins { coin.name == entry.name }
    }
}

pub spec fn readings_of<R: Reading>(name: [u8], entries: [Entry<R>]) -> [R] {
  entries.filter(entry => entry.name == name).map(entry => entry.reading)
}

pub data Measurement { photo: Text, angle: Angle }

pub Measurement is Ordered

// Ignores any column of photographs.
pub fn parse(input: [u8]) -> List<Coin<Angle>> {
  claim never panics
  claim succeeds == is_valid<Angle>(input)
  claim if succeeds { are_grouped(result, entries_in<Angle>(input)) }

  coins_in<Angle>(input)
}

pub fn parse_with_photos(input: [u8]) -> List<Coin<Measurement>> {
  claim never panics
  claim succeeds == is_valid<Measurement>(input)
  claim if succeeds { are_grouped(result, entries_in<Measurement>(input)) }

  coins_in<Measurement>(input)
}

// The coins are in the catalog's order, so that the order of the rows doesn't show in the report.
fn coins_in<R: Reading>(input: [u8]) -> List<Coin<R>> {
  claim succeeds == is_valid<R>(input)
  claim if succeeds { are_grouped(result, entries_in<R>(input)) }

  // A mistake above the first line that isn't UTF-8 has to be named first.
  text = leading_text(input)
  by_name = readings_by_name<R>(text)
  if text.size < input.size { fail Problem.not_utf8(text.count("\n") + 1) }
  if by_name.is_empty() { fail Problem.no_readings }

  var coins = by_name.map((name, readings) => Coin { name, readings })
  prove every entry in entries_in<R>(input) {
    any coin in coins { coin.name == entry.name }
  }

  prove have_different_names(coins)
  coins.sort_by(coin => catalog.sort_key(coin.name))

  // No two names tie, so the order is strict.
  prove have_different_names(coins)
  prove coins.strictly_sorted((a, b) => catalog.comes_before(a.name, b.name))
  coins
}

// These are the same coins in the same order, though each one's readings may be in another.
pub spec fn are_alike<R: Reading>(coins: [Coin<R>], others: [Coin<R>]) -> Bool {
  coins.size == others.size and every at, coin in coins {
    coin.name == others[at].name and is_permutation(coin.readings, others[at].readings)
  }
}

// Reordering the rows of a valid file leaves it valid, and only reorders each coin's readings.
pub proof fn order_is_ignored<R: Reading>(
  input: [u8],
  coins: [Coin<R>],
  shuffled: [u8],
  others: [Coin<R>],
) {
  require is_valid<R>(input), file_format.is_reordering(input, shuffled)
  claim is_valid<R>(shuffled)
  claim if are_grouped(coins, entries_in<R>(input))
      and are_grouped(others, entries_in<R>(shuffled)) {
    are_alike(coins, others)
  }

  header = rows_in(input)[0]
  entries_are_reordered<R>(header, rows_in(input)[1..], rows_in(shuffled)[1..])
  if are_grouped(coins, entries_in<R>(input)) and are_grouped(others, entries_in<R>(shuffled)) {
    groups_are_reordered(coins, entries_in<R>(input), others, entries_in<R>(shuffled))
  }
}

// The whole input, or else the lines above the first one that isn't UTF-8.
fn leading_text(input: [u8]) -> Str {
  claim if is_utf8(input) { result.bytes == input } else { result.size < input.size }

  end = match input.find_invalid_utf8() {
    none => input.size
    some(at) => input[..at].find_last('\n').map(line_end => line_end + 1) else 0
  }

  input[..end].utf8() else panic("text that's cut after an LF is still text")
}

fn readings_by_name<R: Reading>(text: Str) -> Map<Text, List<R>> {
  claim (succeeds and not result.is_empty()) == is_valid<R>(text)
  claim if succeeds { holds(result, entries_in<R>(text)) }

  var rows = csv.reader(text, ',')
  if not csv_rows.next(edit rows) { return Map() }

  spec header = cells(rows.row)
  spec body = filled_rows(rows.remaining())
  prove rows_in(text) == [header] + body
  prove rows_in(text)[0] == header and rows_in(text)[1..] == body
  prove if is_valid<R>(text) { entry_in<R>(header, body[0]) is not none }
  columns = find_columns<R>(rows.row)

  var by_name = Map<Text, List<R>>()
  spec var done: List<List<List<u8>>> = []
  loop {
    invariant csv_rows.is_ready(rows)
    invariant is_csv(rows.remaining()) == is_csv(csv.without_bom(text, true))
    invariant body == done + filled_rows(rows.remaining())
    invariant every row in done { entry_in<R>(header, row) is not none }
    invariant by_name.is_empty() == (done.size == 0)
    invariant holds(by_name, entries_below<R>(header, done))

    if not csv_rows.next(edit rows) { break }
    spec row = cells(rows.row)
    prove body[done.size] == row
    (name, reading) = read_row<R>(rows.row, rows.line, columns)
    spec entry = Entry { name, reading }
    spec before = by_name
    by_name.get_or_insert(name, []).push(reading)

    proof one_more_entry(before, by_name, entries_below<R>(header, done), entry)
    prove entries_below<R>(header, done + [row]) == entries_below<R>(header, done) + [entry]
    spec done = done + [row]
  }

  prove body == done
  by_name
}

// Where the cells that matter are, in a row that's as long as the header.
type Columns {
  count: Size,
  name: Size,
  degrees: Size,
  photo: Size?,
  header: ProofOnly<List<List<u8>>>,
}
  claim @count == @header.size
  claim column_of(@header, "coin") == @name and column_of(@header, "degrees") == @degrees
  claim column_of(@header, "photo") == @photo

fn find_columns<R: Reading>(header: [Text]) -> Columns {
  proved require not file_format.has_line_break(cells(header))
  claim succeeds
    == (file_format.is_header(cells(header))
      and (not R.needs_photo or column_of(cells(header), "photo") is not none))
  claim if succeeds { result.header == cells(header) }

  headings = header.map(heading => spelling.heading_in(heading))
  prove cells(headings) == cells(header).map(cell => file_format.heading_of(cell))
  name = find_column(headings, "coin") else fail Problem.bad_header
  degrees = find_column(headings, "degrees") else fail Problem.bad_header
  photo = find_column(headings, "photo")
  if R.needs_photo and photo is none { fail Problem.no_photo_column }
  Columns { count: header.size, name, degrees, photo, header: proof_only(cells(header)) }
}

fn read_row<R: Reading>(row: [Text], line: Size, columns: Columns) -> (Text, R) {
  proved require not file_format.has_line_break(cells(row))
  claim succeeds == (entry_in<R>(columns.header, cells(row)) is not none)
  claim if succeeds {
    identical(
      entry_in<R>(columns.header, cells(row)),
      some(Entry { name: result.0, reading: result.1 }),
    )
  }

  if row.size != columns.count {
    fail Problem.bad_csv(csv.ParseError { line, kind: :wrong_cell_count })
  }

  name = spelling.name_in(row[columns.name]) else fail Problem.no_name(line)
  if spelling.is_ditto(name) { fail Problem.ditto_name(line) }
  (name, R.from_row(row, line, columns))
}

// What's kept of a row, besides its coin's name. The type says whether the photographs were read,
// and a run that ignores them spends no memory on them.
pub trait Reading: Copy + Equal + Owned {
  const needs_photo: Bool

  from_row(row: [Text], line: Size, columns: Columns) -> Self fails Problem uses nothing
    proved require row.size == columns.count
    claim succeeds == (Self.written_in(columns.header, cells(row)) is not none)
    claim if succeeds {
      identical(Self.written_in(columns.header, cells(row)), some(result))
    }

  spec written_in(header: [List<u8>], row: [List<u8>]) -> Self?
}

pub Angle is Reading {
  needs_photo = false

  fn from_row(row: [Text], line: Size, columns: Columns) -> Angle {
    cell = unicode.trim(row[columns.degrees])
    angle.parse(cell) catch reason { fail Problem.bad_reading(line, cell, reason) }
  }

  spec fn written_in(header: [List<u8>], row: [List<u8>]) -> Angle? {
    file_format.angle_in(header, row)
  }
}

pub Measurement is Reading {
  needs_photo = true

  fn from_row(row: [Text], line: Size, columns: Columns) -> Measurement {
    direction = Angle.from_row(row, line, columns)
    column = columns.photo else fail Problem.no_photo_column
    photo = spelling.name_in(row[column]) else fail Problem.no_photo(line)
    if spelling.is_ditto(photo) { fail Problem.ditto_photo(line) }
    Measurement { photo, angle: direction }
  }

  spec fn written_in(header: [List<u8>], row: [List<u8>]) -> Measurement? {
    file_format.measurement_in(header, row)
  }
}

fn find_column(headings: [Text], name: Str) -> Size? {
  column = try headings.find(name)
  if headings[column + 1..].has(name) { none } else { column }
}
