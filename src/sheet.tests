// Writes generated readings as a CSV file, in the many ways that people and spreadsheets do.
import ./model { degree }

// These are in the report's order. A coin may be typed in either way, and is printed in one.
pub table Name | printed: Str   | typed: Str     | retyped: Str {
  padded       | "02"           | "02"           | "0\u{200b}2"
  two          | "2"            | "2"            | "\u{feff}2"
  ten          | "10"           | "10"           | " 10 "
  upper        | "12A"          | "12A"          | "12A\t"
  lower        | "12a"          | "12a"          | "\u{a0}12a"
  accented     | "N\u{ee}mes"   | "N\u{ee}mes"   | "Ni\u{302}mes"
  quoted       | "RIC \"4\", 2" | "RIC \"4\", 2" | "RIC\u{200e} \"4\", 2 "
  spaced       | "a b"          | "a\tb"         | "a  b\t"
  heading      | "coin"         | "coin"         | "coin "
}

// What a column that's to be ignored may hold.
table Note | text: Str {
  empty    | ""
  number   | "180"
  commas   | "1,2,\"3\""
  row      | "10,180,180"
}

table Gap | lines: Str {
  no_gap  | ""
  empty   | "\n"
  spaces  | " \t\r\n"
  commas  | ",,\n,\"\", ,\n"
}

table Order         | columns: [Int; 3] {
  name_reading_note | [0, 1, 2]
  name_note_reading | [0, 2, 1]
  reading_name_note | [1, 0, 2]
  reading_note_name | [1, 2, 0]
  note_name_reading | [2, 0, 1]
  note_reading_name | [2, 1, 0]
}

// Generated numbers lean toward 0, so the steps spread a coin's readings round the circle.
type Step = Int where -71 <= it <= 71
type Fraction = i128 where -5 * degree <= it <= 5 * degree

pub data Row {
  name: Name,
  step: Step,
  fraction: Fraction,
  note: Note,
  gap_above: Gap,
  is_retyped: Bool,
  is_quoted: Bool,
}

pub fn Row.reading(self) -> i128 { degree * 5 * @step + @fraction }

pub data Sheet {
  order: Order,
  gap_above: Gap,
  has_byte_order_mark: Bool,
  has_capitals: Bool,
  has_crlf: Bool,
}

pub fn Sheet.header(self) -> Text {
  mark = if @has_byte_order_mark { "\u{feff}" } else { "" }
  cells = if @has_capitals {
    @line(" COIN", "Degrees ", "")
  } else {
    @line("coin", "degrees", "photo")
  }

  mark + @gap_above.lines + cells
}

pub fn Sheet.body(self, rows: [Row]) -> Text {
  var text = ""
  for row in rows {
    name = if row.is_retyped { row.name.retyped } else { row.name.typed }
    reading = if row.is_retyped {
      " {model.in_full(row.reading())} "
    } else {
      model.in_short(row.reading())
    }

    text.add(row.gap_above.lines + @line(name, reading, row.note.text, row.is_quoted))
  }

  text
}

pub fn Sheet.line(self, name: Str, reading: Str, note: Str, is_quoted: Bool = false) -> Text {
  cells = [name, reading, note].map(text => cell(text, is_quoted))
  @order.columns.map(column => cells[column]).join(",") + if @has_crlf { "\r\n" } else { "\n" }
}

pub fn cell(text: Str, is_quoted: Bool) -> Text {
  if not is_quoted and not text.chars.any(char => char is ',' | '"' | '\r' | '\n') { return text }
  "\"" + text.replace("\"", "\"\"") + "\""
}
