// Finds the columns that matter, and takes a coin's name and its reading from each row.
import csv
import unicode
import ./angle { Angle }
import ./file_format { Entry, cells, column_of, entry_in, has_line_break }
import ./problems { Problem }
import ./spelling

// An angle, and the photograph that it was measured in.
pub data Measurement { photo: Text, angle: Angle }

pub Measurement is Ordered

// What's kept of a row, besides its coin's name. That's an Angle if the photographs are ignored, so
// that a plain run spends no time or memory on them, and otherwise a Measurement.
pub trait Reading: Copy + Equal + Owned {
  const needs_photo: Bool

  from_row(row: [Text], line: Size, columns: Columns) -> Self fails Problem uses nothing
    proved require row.size == columns.count
    claim succeeds == (Self.written_in(columns.header, cells(row)) is not none)
    claim if succeeds {
      identical(Self.written_in(columns.header, cells(row)), some(result))
    }

  spec written_in(header: [List<u8>], row: [List<u8>]) -> Self?
}

pub Angle is Reading {
  needs_photo = false

  fn from_row(row: [Text], line: Size, columns: Columns) -> Angle {
    cell = unicode.trim(row[columns.degrees])
    angle.parse(cell) catch reason { fail Problem.bad_reading(line, cell, reason) }
  }

  spec fn written_in(header: [List<u8>], row: [List<u8>]) -> Angle? {
    file_format.angle_in(header, row)
  }
}

pub Measurement is Reading {
  needs_photo = true

  fn from_row(row: [Text], line: Size, columns: Columns) -> Measurement {
    direction = Angle.from_row(row, line, columns)
    column = columns.photo else fail Problem.no_photo_column
    photo = spelling.name_in(row[column]) else fail Problem.no_photo(line)
    if spelling.is_ditto(photo) { fail Problem.ditto_photo(line) }
    Measurement { photo, angle: direction }
  }

  spec fn written_in(header: [List<u8>], row: [List<u8>]) -> Measurement? {
    file_format.measurement_in(header, row)
  }
}

// Where the cells that matter are, in a row that's as long as the header.
pub type Columns {
  count: Size,
  name: Size,
  degrees: Size,
  photo: Size?,
  header: ProofOnly<List<List<u8>>>,
}
  claim @count == @header.size
  claim column_of(@header, "coin") == @name and column_of(@header, "degrees") == @degrees
  claim column_of(@header, "photo") == @photo

pub fn find_columns<R: Reading>(header: [Text]) -> Columns {
  proved require not has_line_break(cells(header))
  claim succeeds
    == (file_format.is_header(cells(header))
      and (not R.needs_photo or column_of(cells(header), "photo") is not none))
  claim if succeeds { result.header == cells(header) }

  headings = header.map(heading => spelling.heading_in(heading))
  prove cells(headings) == cells(header).map(cell => file_format.heading_of(cell))
  name = find_column(headings, "coin") else fail Problem.bad_header
  degrees = find_column(headings, "degrees") else fail Problem.bad_header
  photo = find_column(headings, "photo")
  if R.needs_photo and photo is none { fail Problem.no_photo_column }
  Columns { count: header.size, name, degrees, photo, header: proof_only(cells(header)) }
}

fn find_column(headings: [Text], name: Str) -> Size? {
  column = try headings.find(name)
  if headings[column + 1..].has(name) { none } else { column }
}

pub fn read_row<R: Reading>(row: [Text], line: Size, columns: Columns) -> (Text, R) {
  proved require not has_line_break(cells(row))
  claim succeeds == (entry_in<R>(columns.header, cells(row)) is not none)
  claim if succeeds {
    identical(
      entry_in<R>(columns.header, cells(row)),
      some(Entry { name: result.0, reading: result.1 }),
    )
  }

  if row.size != columns.count {
    fail Problem.bad_csv(csv.ParseError { line, kind: :wrong_cell_count })
  }

  name = spelling.name_in(row[columns.name]) else fail Problem.no_name(line)
  if spelling.is_ditto(name) { fail Problem.ditto_name(line) }
  (name, R.from_row(row, line, columns))
}
