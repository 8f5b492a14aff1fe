import ./coins { coin, parse }

test "a line of spaces is blank" { expect parse("coin,degrees\na,1\n  \n") == [coin("a", [1])] }

test "a row is blank even if there are line breaks among its spaces" {
  end = each("\n", "\r\n", "\r")
  expect parse("coin,degrees\na,1\n\" {end}\",\na,2") == [coin("a", [1, 2])]
}

test "a cell may have a comma, but not a line break, even in the header" {
  expect parse("coin,degrees,note\n\"a,b\",1,\"worn, retaken\"") == [coin("a,b", [1])]
  expect parse("coin,degrees,note\n\"a,b\",1,\"worn\nretaken\"") fails :open_quote(2)
  expect parse("coin,degrees,note\na,1,\"worn,\nretaken\"") fails :open_quote(2)
  expect parse("\ncoin,degrees,\"note\na,180,x\"\na,0,x") fails :open_quote(2)
}

test "stray quotes can't join lines where they meet, with no comma between them" {
  expect parse("coin,degrees,\"note\n\",1,x\na,2,\"\na\",3,x\n") fails :open_quote(1)
  expect parse("coin,degrees,note\n\"a,1\",\"\n7\",\"180,x\"\n") fails :open_quote(2)
}

// How a cell might be typed by hand. Only the first two are quoted correctly.
table Typing | pattern: Str {
  plain      | `_`
  quoted     | `"_"`
  ditto      | `"`
  unclosed   | `"_`
  unopened   | `_"`
}

table LineEnd | text: Str {
  lf          | "\n"
  crlf        | "\r\n"
  cr          | "\r"
}

// A slip in one column of a line, which has a name, a reading and a note.
type Column = Int where 0 <= it < 3
type Typings = List<Typing> where 2 <= it.size <= 6

test "each line's reading is counted or the file is refused, wherever quotes stray" (
  typings: Typings,
  column: Column,
  other_column: Column,
  is_moved: [Bool; 6],
  ends: [LineEnd; 6],
) {
  var input = ""
  for at, typing in typings {
    var cells: List<Text> = if at == 0 { ["coin", "degrees", "note"] } else { ["a", "{at}", "x"] }
    edit cell = cells[if is_moved[at] { other_column } else { column }]
    cell = typing.pattern.replace("_", cell)
    input.add(cells.join(",") + ends[at].text)
  }

  measured = parse(input) catch _ {
    expect typings.any(typing => typing is not :plain | :quoted) or ends[..typings.size].has(:cr)
    return
  }

  expect measured == [coin("a", List.filled_by(typings.size - 1, at => at + 1))]
}
