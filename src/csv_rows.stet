// Steps through the rows of a CSV file. It skips the blank ones, and refuses a quote that's left
// open.
import csv
import ./file_format { cells, filled_rows, has_line_break, is_csv }
import ./problems { Problem }

// The reader is as `csv.reader` made it, apart from how far it has read.
pub spec fn is_ready(rows: csv.Reader) -> Bool {
  rows.separator_byte() == ','
    and not rows.is_exact()
    and not rows.has_failed()
    and rows.names.size == 0
    and rows.max_cells == Size.largest()
}

// Moves to the next row that isn't blank, and returns false if there's none.
pub fn next(edit rows: csv.Reader) -> Bool {
  proved require is_ready(rows)
  spec ahead = filled_rows((old rows).remaining())
  claim if fails {
    not is_csv((old rows).remaining()) or (ahead.size > 0 and has_line_break(ahead[0]))
  }

  claim if succeeds {
    is_ready(rows) and is_csv(rows.remaining()) == is_csv((old rows).remaining())
  }

  claim if succeeds and result {
    ahead == [cells(rows.row)] + filled_rows(rows.remaining())
      and not has_line_break(cells(rows.row))
  }

  claim if succeeds and not result { ahead.size == 0 and rows.remaining() == "" }

  while next_row(edit rows) {
    invariant is_ready(rows)
    invariant is_csv(rows.remaining()) == is_csv((old rows).remaining())
    invariant filled_rows(rows.remaining()) == filled_rows((old rows).remaining())

    if not is_blank(rows.row) { return true }
  }

  false
}

// CSV makes one cell of all that's between two stray quotes, such as ditto marks, and the readings
// there would be lost. So a quote has to be closed on its own line, even in a note of several
// lines, which looks just the same. Only a blank row is let off, since it can't hold a reading.
fn next_row(edit rows: csv.Reader) -> Bool {
  has_row = rows.next() catch error {
    // csv blames whichever later line has the next quote. The cells that it had read by then show
    // whether it had left the row's own line.
    //
    // csv doesn't promise what `line` and `row` hold after a failure. These tests pin that:
    // - "a refusal names the first line with a mistake, whatever the later lines hold"
    // - "a quote that's left open in the header is named, whatever the later lines hold"
    // - "a stray quote is blamed on its own line, and not on a later row's quote"
    if error.kind is :unclosed_quote or spans_lines(rows.row) { fail Problem.open_quote(rows.line) }
    fail Problem.bad_csv(error)
  }

  if has_row and spans_lines(rows.row) and not is_blank(rows.row) {
    fail Problem.open_quote(rows.line)
  }

  has_row
}

fn spans_lines(row: [Text]) -> Bool {
  claim result == has_line_break(cells(row))

  row.any(cell => cell.has('\n') or cell.has('\r'))
}

// A blank row may be a line of spaces, or of commas if a spreadsheet saved it.
fn is_blank(row: [Text]) -> Bool { row.all(cell => cell.is_blank()) }
