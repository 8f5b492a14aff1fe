// Groups a file's readings by coin.
import csv
import ./angle { Angle }
import ./catalog
import ./csv_rows
import ./file_format {
  Entry, cells, entries_below, entries_in, entry_in, filled_rows, is_csv, is_valid, rows_in,
}
import ./problems { Problem }
import ./reading { Measurement, Reading, find_columns, read_row }

part proofs/coins

// Each reading is an Angle, or a Measurement if the photographs were read.
pub data Coin<R> { name: Text, readings: List<R> } where readings.size > 0

// Each name has just one coin, with all of that name's readings and no others.
pub spec fn are_grouped<R: Reading>(coins: [Coin<R>], entries: [Entry<R>]) -> Bool {
  coins.strictly_sorted((a, b) => catalog.comes_before(a.name, b.name))
    and (every coin in coins { coin.readings == readings_of(coin.name, entries) })
    and every entry in entries {
      any coin in coins { coin.name == entry.name }
    }
}

pub spec fn readings_of<R: Reading>(name: [u8], entries: [Entry<R>]) -> [R] {
  entries.filter(entry => entry.name == name).map(entry => entry.reading)
}

// Ignores any column of photographs.
pub fn parse(input: [u8]) -> List<Coin<Angle>> {
  claim never panics
  claim succeeds == is_valid<Angle>(input)
  claim if succeeds { are_grouped(result, entries_in<Angle>(input)) }

  coins_in<Angle>(input)
}

pub fn parse_with_photos(input: [u8]) -> List<Coin<Measurement>> {
  claim never panics
  claim succeeds == is_valid<Measurement>(input)
  claim if succeeds { are_grouped(result, entries_in<Measurement>(input)) }

  coins_in<Measurement>(input)
}

// The coins are in the catalog's order, so that the order of the rows doesn't show in the report.
fn coins_in<R: Reading>(input: [u8]) -> List<Coin<R>> {
  claim succeeds == is_valid<R>(input)
  claim if succeeds { are_grouped(result, entries_in<R>(input)) }

  // A mistake above the first line that isn't UTF-8 has to be named first.
  text = leading_text(input)
  by_name = readings_by_name<R>(text)
  if text.size < input.size { fail Problem.not_utf8(text.count("\n") + 1) }
  if by_name.is_empty() { fail Problem.no_readings }

  var coins = by_name.map((name, readings) => Coin { name, readings })
  prove every entry in entries_in<R>(input) {
    any coin in coins { coin.name == entry.name }
  }

  coins.sort_by(coin => catalog.sort_key(coin.name))

  // No two names tie, so the order is strict.
  prove have_different_names(coins)
  prove coins.strictly_sorted((a, b) => catalog.comes_before(a.name, b.name))
  coins
}

// The whole input, or else the lines above the first one that isn't UTF-8.
fn leading_text(input: [u8]) -> Str {
  claim if is_utf8(input) { result.bytes == input } else { result.size < input.size }

  end = match input.find_invalid_utf8() {
    none => input.size
    some(at) => input[..at].find_last('\n').map(line_end => line_end + 1) else 0
  }

  input[..end].utf8() else panic("text that's cut after an LF is still text")
}

fn readings_by_name<R: Reading>(text: Str) -> Map<Text, List<R>> {
  claim (succeeds and not result.is_empty()) == is_valid<R>(text)
  claim if succeeds { holds(result, entries_in<R>(text)) }

  var rows = csv.reader(text, ',')
  if not csv_rows.next(edit rows) { return Map() }

  spec header = cells(rows.row)
  spec body = filled_rows(rows.remaining())
  prove rows_in(text) == [header] + body
  prove rows_in(text)[0] == header and rows_in(text)[1..] == body
  prove if is_valid<R>(text) { entry_in<R>(header, body[0]) is not none }
  columns = find_columns<R>(rows.row)

  var by_name = Map<Text, List<R>>()
  spec var done: List<List<List<u8>>> = []
  loop {
    invariant csv_rows.is_ready(rows)
    invariant is_csv(rows.remaining()) == is_csv(csv.without_bom(text, true))
    invariant body == done + filled_rows(rows.remaining())
    invariant every row in done { entry_in<R>(header, row) is not none }
    invariant by_name.is_empty() == (done.size == 0)
    invariant holds(by_name, entries_below<R>(header, done))

    if not csv_rows.next(edit rows) { break }
    spec row = cells(rows.row)
    prove body[done.size] == row
    (name, reading) = read_row<R>(rows.row, rows.line, columns)
    spec entry = Entry { name, reading }
    spec before = by_name
    by_name.get_or_insert(name, []).push(reading)

    proof one_more_entry(before, by_name, entries_below<R>(header, done), entry)
    prove entries_below<R>(header, done + [row]) == entries_below<R>(header, done) + [entry]
    spec done = done + [row]
  }

  prove body == done
  by_name
}
