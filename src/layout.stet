// Says what a file of readings holds, for the claims in coins.stet. None of it is ever run.
part of coins

// What one row says. It has no measurement if the photographs are ignored.
pub spec data Entry { name: List<u8>, reading: Angle, measurement: Measurement? }

// The file has a header and at least one more row, and every row can be read.
pub spec fn is_valid(input: [u8], with_photos: Bool) -> Bool {
  rows = rows_in(input)
  is_utf8(input)
    and is_csv(csv.without_bom(input, true))
    and rows.size >= 2
    and is_header(rows[0], with_photos)
    and every row in rows[1..] { entry_in(rows[0], row, with_photos) is not none }
}

// One entry for each row below the header of a valid file, in the file's order.
pub spec fn entries_in(input: [u8], with_photos: Bool) -> [Entry] {
  rows = rows_in(input)
  if rows.size == 0 { [] } else { entries_below(rows[0], rows[1..], with_photos) }
}

// Each name has just one coin, with all of that name's readings and no others.
pub spec fn are_grouped(coins: [Coin], entries: [Entry]) -> Bool {
  coins.strictly_sorted((a, b) => catalog.comes_before(a.name, b.name))
    and (every coin in coins { coin.readings == readings_of(coin.name, entries) })
    and (every coin in coins { coin.measurements == measurements_of(coin.name, entries) })
    and every entry in entries {
      any coin in coins { coin.name == entry.name }
    }
}

pub spec fn readings_of(name: [u8], entries: [Entry]) -> [Angle] {
  entries.filter(entry => entry.name == name).map(entry => entry.reading)
}

pub spec fn measurements_of(name: [u8], entries: [Entry]) -> [Measurement] {
  entries.filter(entry => entry.name == name).filter_map(entry => entry.measurement)
}

// The second is a CSV file too, with the same header, and the same rows below it in any order.
pub spec fn is_reordering(input: [u8], shuffled: [u8]) -> Bool {
  rows = rows_in(input)
  others = rows_in(shuffled)
  is_utf8(shuffled)
    and is_csv(csv.without_bom(shuffled, true))
    and rows.size > 0
    and others.size > 0
    and rows[0] == others[0]
    and is_permutation(rows[1..], others[1..])
}

// These are the same coins in the same order, though each one's readings may be in another.
pub spec fn are_alike(coins: [Coin], others: [Coin]) -> Bool {
  coins.size == others.size and every at, coin in coins {
    coin.name == others[at].name
      and is_permutation(coin.readings, others[at].readings)
      and is_permutation(coin.measurements, others[at].measurements)
  }
}

// The rows that aren't blank. Each is a list of cells, and each cell is its bytes.
pub spec fn rows_in(input: [u8]) -> [List<List<u8>>] { filled_rows(csv.without_bom(input, true)) }

spec fn is_csv(text: [u8]) -> Bool { csv.is_table(text, ',', Size.largest()) }

spec fn filled_rows(text: [u8]) -> [List<List<u8>>] {
  csv.table_of(text, ',').filter(row => not is_blank_row(row))
}

spec fn is_blank_row(row: [List<u8>]) -> Bool {
  every cell in row {
    every char in utf8_chars(cell) { is_blank_char(char) }
  }
}

spec fn is_header(row: [List<u8>], with_photos: Bool) -> Bool {
  column_of(row, "coin") is not none
    and column_of(row, "degrees") is not none
    and (not with_photos or column_of(row, "photo") is not none)
    and not has_line_break(row)
}

spec fn has_line_break(row: [List<u8>]) -> Bool {
  any cell in row { cell.has('\n') or cell.has('\r') }
}

// The column that has this heading, if just one does.
spec fn column_of(header: [List<u8>], heading: [u8]) -> Int? {
  claim if result is some(column) { 0 <= column < header.size }

  headings = header.map(cell => heading_of(cell))
  column = try headings.find_where(each => each == heading)
  if any other in column + 1..header.size { headings[other] == heading } { none } else { column }
}

spec fn entries_below(header: [List<u8>], rows: [List<List<u8>>], with_photos: Bool) -> [Entry] {
  rows.filter_map(row => entry_in(header, row, with_photos))
}

spec fn entry_in(header: [List<u8>], row: [List<u8>], with_photos: Bool) -> Entry? {
  if row.size != header.size or has_line_break(row) { return none }
  name = try name_of(row[try column_of(header, "coin")])
  reading = try reading_of(row[try column_of(header, "degrees")])
  if not with_photos { return Entry { name, reading, measurement: none } }
  photo = try name_of(row[try column_of(header, "photo")])
  Entry { name, reading, measurement: Measurement { photo, reading } }
}

// These three tidy a cell by the reader's own functions, which need it to be text.
spec fn is_text(cell: [u8]) -> Bool { is_utf8(cell) and cell.size <= Size.max_items() }

spec fn heading_of(cell: [u8]) -> [u8] {
  if is_text(cell) { heading_in(cell).bytes } else { [] }
}

spec fn name_of(cell: [u8]) -> Text? {
  if is_text(cell) and name_in(cell) is some(name) and names_something(name) { name } else { none }
}

// Ditto marks only point to another row, so a name needs more than those and spaces.
spec fn names_something(name: Str) -> Bool {
  any char in name.chars {
    char is not ' ' | '"' | '\'' | '\u{201c}' | '\u{201d}' | '\u{3003}'
  }
}

spec fn reading_of(cell: [u8]) -> Angle? {
  if is_text(cell) and angle.parse(unicode.trim(cell)) returns reading { reading } else { none }
}
