// Says which files are accepted and what they hold, for the claims about reading one. None of it is
// ever run.
import csv
import unicode
import ./angle { Angle }
import ./reading { Measurement, Reading }
import ./spelling

// What one row says.
pub spec data Entry<R> { name: List<u8>, reading: R }

// The file has a header and at least one more row, and every row can be read. R says what a row
// has to hold, so with Measurement the file needs the column photo too.
pub spec fn is_valid<R: Reading>(input: [u8]) -> Bool {
  rows = rows_in(input)
  is_utf8(input)
    and is_csv(csv.without_bom(input, true))
    and rows.size >= 2
    and is_header(rows[0])
    and every row in rows[1..] { entry_in<R>(rows[0], row) is not none }
}

// One entry for each row below the header of a valid file, in the file's order.
pub spec fn entries_in<R: Reading>(input: [u8]) -> [Entry<R>] {
  rows = rows_in(input)
  if rows.size == 0 { [] } else { entries_below<R>(rows[0], rows[1..]) }
}

// The second is a CSV file too, with the same header, and the same rows below it in any order.
pub spec fn is_reordering(input: [u8], shuffled: [u8]) -> Bool {
  rows = rows_in(input)
  others = rows_in(shuffled)
  is_utf8(shuffled)
    and is_csv(csv.without_bom(shuffled, true))
    and rows.size > 0
    and others.size > 0
    and rows[0] == others[0]
    and is_permutation(rows[1..], others[1..])
}

// The rows that aren't blank. Each is a list of cells, and each cell is its bytes.
pub spec fn rows_in(input: [u8]) -> [List<List<u8>>] { filled_rows(csv.without_bom(input, true)) }

pub spec fn cells(row: [Text]) -> [List<u8>] { row.map(cell => cell.bytes) }

pub spec fn is_csv(text: [u8]) -> Bool { csv.is_table(text, ',', Size.largest()) }

pub spec fn filled_rows(text: [u8]) -> [List<List<u8>>] {
  csv.table_of(text, ',').filter(row => not is_blank_row(row))
}

spec fn is_blank_row(row: [List<u8>]) -> Bool {
  every cell in row {
    every char in utf8_chars(cell) { is_blank_char(char) }
  }
}

pub spec fn is_header(row: [List<u8>]) -> Bool {
  column_of(row, "coin") is not none
    and column_of(row, "degrees") is not none
    and not has_line_break(row)
}

pub spec fn has_line_break(row: [List<u8>]) -> Bool {
  any cell in row { cell.has('\n') or cell.has('\r') }
}

// The column that has this heading, if just one does.
pub spec fn column_of(header: [List<u8>], heading: [u8]) -> Int? {
  claim if result is some(column) { 0 <= column < header.size }

  headings = header.map(cell => heading_of(cell))
  column = try headings.find_where(each => each == heading)
  if any other in column + 1..header.size { headings[other] == heading } { none } else { column }
}

pub spec fn entries_below<R: Reading>(header: [List<u8>], rows: [List<List<u8>>]) -> [Entry<R>] {
  rows.filter_map(row => entry_in<R>(header, row))
}

pub spec fn entry_in<R: Reading>(header: [List<u8>], row: [List<u8>]) -> Entry<R>? {
  if row.size != header.size or has_line_break(row) { return none }
  name = try name_of(try cell_under("coin", header, row))
  Entry { name, reading: try R.written_in(header, row) }
}

pub spec fn angle_in(header: [List<u8>], row: [List<u8>]) -> Angle? {
  angle_of(try cell_under("degrees", header, row))
}

pub spec fn measurement_in(header: [List<u8>], row: [List<u8>]) -> Measurement? {
  photo = try name_of(try cell_under("photo", header, row))
  Measurement { photo, angle: try angle_in(header, row) }
}

spec fn cell_under(heading: [u8], header: [List<u8>], row: [List<u8>]) -> List<u8>? {
  row.get(try column_of(header, heading))
}

// These three tidy a cell by the reader's own functions, which need it to be text.
spec fn is_text(cell: [u8]) -> Bool { is_utf8(cell) and cell.size <= Size.max_items() }

pub spec fn heading_of(cell: [u8]) -> [u8] {
  if is_text(cell) { spelling.heading_in(cell).bytes } else { [] }
}

spec fn name_of(cell: [u8]) -> Text? {
  if is_text(cell) and spelling.name_in(cell) is some(name) and names_something(name) {
    name
  } else {
    none
  }
}

// Ditto marks only point to another row, so a name needs more than those and spaces.
spec fn names_something(name: Str) -> Bool {
  any char in name.chars {
    char is not ' ' | '"' | '\'' | '\u{201c}' | '\u{201d}' | '\u{3003}'
  }
}

spec fn angle_of(cell: [u8]) -> Angle? {
  if is_text(cell) and angle.parse(unicode.trim(cell)) returns reading { reading } else { none }
}
