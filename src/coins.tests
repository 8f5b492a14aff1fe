import tasks
import ./angle { degree }
import ./problems { unclosed }
import ./sheet

fn coin(name: Str, degrees: [Int]) -> Coin<Angle> {
  Coin { name, readings: degrees.map(whole => Angle(degree * whole)) }
}

fn problem_with(input: [u8]) -> Text? {
  _ = parse(input) catch problem { return problem.message() }
  none
}

fn problem_with_photos(input: [u8]) -> Text? {
  _ = parse_with_photos(input) catch problem { return problem.message() }
  none
}

test "a coin's rows may be anywhere, and repeated readings all count" {
  expect parse("coin,degrees\nb,10\na,-1\nb,10\nb,12")
    == [coin("a", [359]), coin("b", [10, 10, 12])]
}

test "a spreadsheet's export is read" {
  expect parse("\u{feff}Photo, Degrees ,COIN\r\n1.jpg, 5 ,\"RIC 4, p. 2\"\r\n,,\r\n\r\n")
    == [coin("RIC 4, p. 2", [5])]
}

test "a line of spaces is blank" { expect parse("coin,degrees\na,1\n  \n") == [coin("a", [1])] }

test "a row is blank even if there are line breaks among its spaces" {
  end = each("\n", "\r\n", "\r")
  expect parse("coin,degrees\na,1\n\" {end}\",\na,2") == [coin("a", [1, 2])]
}

test "case tells names apart, but outer spaces and how an accent was typed don't" {
  expect parse("coin,degrees\n12a,1\n12A,2\n 12a\u{a0},3\nN\u{ee}mes,4\nNi\u{302}mes,5")
    == [coin("12A", [2]), coin("12a", [1, 3]), coin("Nîmes", [4, 5])]
}

test "an invisible character doesn't tell names apart, wherever it is" {
  mark = each("\u{ad}", "\u{61c}", "\u{200b}", "\u{200e}", "\u{200f}", "\u{2060}", "\u{feff}")
  expect parse("coin,degrees\nN\u{ee}mes,1\n{mark} Ni{mark}\u{302}mes {mark},2")
    == [coin("Nîmes", [1, 2])]
}

test "a no-break or a thin space in a name is a plain one" {
  space = each("\u{a0}", "\u{2009}", "\u{202f}", "\u{3000}")
  expect parse("coin,degrees\nRIC 4,1\nRIC{space}4,2") == [coin("RIC 4", [1, 2])]
}

test "a joiner doesn't tell names apart" {
  expect parse("coin,degrees\nab,1\na\u{200c}b,2") == [coin("ab", [1, 2])]
}

test "a name that can't be seen is no name" {
  name = each("\u{200b}", "\u{200e} ", "\u{200d}", "\u{fe0f}", "\u{3164}")
  expect parse("coin,degrees\n{name},1") fails :no_name(2)
}

test "a row that can't be read is named" {
  expect problem_with("coin,degrees\na,1\n\na,x")
    == `line 4: the reading "x" isn't a plain decimal number, such as 172.5`
  expect problem_with("coin,degrees\na,")
    == `line 2: the reading "" isn't a plain decimal number, such as 172.5`
  expect problem_with("coin,degrees\na,1800")
    == `line 2: the reading "1800" isn't between -360 and 360`
  expect problem_with("coin,degrees\na,1\n,2") == "line 3: the coin has no name"
  expect problem_with("coin,degrees\n\"a,1") == "line 2: {unclosed}"
}

test "a decimal comma or a missing cell isn't taken for a reading" {
  expect parse("coin,degrees\n" + each("a,12,5", "a")) fails :bad_csv(csv.ParseError {
    line: 2,
    kind: :wrong_cell_count,
  })
}

test "a cell may have a comma, but not a line break, even in the header" {
  expect parse("coin,degrees,note\n\"a,b\",1,\"worn, retaken\"") == [coin("a,b", [1])]
  expect parse("coin,degrees,note\n\"a,b\",1,\"worn\nretaken\"") fails :open_quote(2)
  expect parse("coin,degrees,note\na,1,\"worn,\nretaken\"") fails :open_quote(2)
  expect parse("\ncoin,degrees,\"note\na,180,x\"\na,0,x") fails :open_quote(2)
}

test "stray quotes can't join lines where they meet, with no comma between them" {
  expect parse("coin,degrees,\"note\n\",1,x\na,2,\"\na\",3,x\n") fails :open_quote(1)
  expect parse("coin,degrees,note\n\"a,1\",\"\n7\",\"180,x\"\n") fails :open_quote(2)
}

test "an invisible character in a heading doesn't hide its column" {
  expect parse("coin\u{200e},degrees\na,1") == [coin("a", [1])]
  expect parse("coin,degrees,degrees\u{200b}\na,0,180") fails :bad_header
}

test "a file that isn't a list of readings is refused" {
  expect parse(each("", " \n", "coin,degrees\n")) fails :no_readings
  expect parse(each("a,1\n", "coin,radians\na,1", "coin;degrees\na;1")) fails :bad_header
  expect parse("coin,degrees,Degrees\na,1,2") fails :bad_header
  expect parse([0xff]) fails :not_utf8(1)
}

test "each other refusal says what's wrong" {
  expect problem_with([0xff]) == "line 1: the input isn't UTF-8 text"
  expect problem_with("coin,degrees\n") == "the input has no readings"
  expect problem_with("a,1")
    == "the first row has to name these two columns, once each: coin,degrees"
  expect problem_with("coin,degrees\na,0.000000000000000000001")
    == `line 2: the reading "0.000000000000000000001" has more than 20 decimal places`
}

test "each reading keeps its photograph, whose name is tidied like a coin's" {
  measured = parse_with_photos("coin, Photo,degrees\na,tray  1,10\nb,x,20\na,\u{200e}Tray 1 ,30")
  expect measured.map(found => found.readings) == [
    [
      Measurement { photo: "tray 1", angle: 10 * degree },
      Measurement { photo: "Tray 1", angle: 30 * degree },
    ],
    [Measurement { photo: "x", angle: 20 * degree }],
  ]
}

test "the photographs need one column and a name in each row, but only if they're wanted" {
  (input, problem) = each(
    ("coin,degrees\na,1", "the first row has to name the column photo, once"),
    ("coin,photo,degrees,PHOTO\na,p,1,p", "the first row has to name the column photo, once"),
    ("coin,photo,degrees\na,,1", "line 2: the photograph has no name"),
    ("coin,photo,degrees\n\na, \u{200b},1", "line 3: the photograph has no name"),
  )

  expect problem_with_photos(input) == problem
  expect parse(input) == [coin("a", [1])]
}

table Piece      | text: Str  | is_mark: Bool {
  double_quote   | "\""       | true
  apostrophe     | "'"        | true
  opening_quote  | "\u{201c}" | true
  closing_quote  | "\u{201d}" | true
  ditto          | "\u{3003}" | true
  space          | " "        | false
  no_break_space | "\u{a0}"   | false
  joiner         | "\u{200d}" | false
}

type Pieces = List<Piece> where it.any(piece => piece.is_mark)

test "ditto marks alone are no name, but may be in a name or in another column" (pieces: Pieces) {
  marks = pieces.map(piece => piece.text).join("")
  header = "coin,photo,degrees,note\n"
  ditto = sheet.cell(marks, false)
  refusal = "line 2: a ditto mark isn't a name, so write out the"
  expect problem_with("{header}{ditto},p,1,") == "{refusal} coin's"
  expect problem_with_photos("{header}a,{ditto},1,") == "{refusal} photograph's"
  expect parse("{header}a,{ditto},1,{ditto}") == [coin("a", [1])]

  for other in ["2", "do.", "\u{2019}", "\u{2033}"] {
    name = sheet.cell(marks + other + marks, false)
    expect problem_with_photos("{header}{name},{name},1,{ditto}") is none
  }
}

// How a cell might be typed by hand. Only the first two are quoted correctly.
table Typing | pattern: Str {
  plain      | `_`
  quoted     | `"_"`
  ditto      | `"`
  unclosed   | `"_`
  unopened   | `_"`
}

table LineEnd | text: Str {
  lf          | "\n"
  crlf        | "\r\n"
  cr          | "\r"
}

// A slip in one column of a line, which has a name, a reading and a note.
type Column = Int where 0 <= it < 3
type Typings = List<Typing> where 2 <= it.size <= 6

test "each line's reading is counted or the file is refused, wherever quotes stray" (
  typings: Typings,
  column: Column,
  other_column: Column,
  is_moved: [Bool; 6],
  ends: [LineEnd; 6],
) {
  var input = ""
  for at, typing in typings {
    var cells: List<Text> = if at == 0 { ["coin", "degrees", "note"] } else { ["a", "{at}", "x"] }
    edit cell = cells[if is_moved[at] { other_column } else { column }]
    cell = typing.pattern.replace("_", cell)
    input.add(cells.join(",") + ends[at].text)
  }

  measured = parse(input) catch _ {
    expect typings.any(typing => typing is not :plain | :quoted) or ends[..typings.size].has(:cr)
    return
  }

  expect measured == [coin("a", List.filled_by(typings.size - 1, at => at + 1))]
}

// A line below the header, and what's wrong with it when it's read by itself.
table Line    | text: Str         | mistake: Str? {
  plain       | `a,1,`            | none
  quoted      | `"a, b",1,"x, y"` | none
  saved_ditto | `a,1,""""`        | none
  empty       | ""                | none
  ditto_name  | `",1,`            | unclosed
  ditto_note  | `a,1,"`           | unclosed
  open_note   | `"a",1,"2"" worn` | unclosed
  lone_cr     | "a,1,\"\rb,\"x\"" | unclosed
  after_quote | `a,1,"worn" x`    | "there's text after a cell's closing quote"
  bare_quote  | `a,1,2" tray`     | "an unquoted cell contains a quote"
  bare_cr     | "a,1,\rb,1,\""    | "a CR isn't followed by an LF"
  short       | "a,1"             | "a row has a different number of cells than the header"
  nameless    | ",1,"             | "the coin has no name"
  too_far     | "a,361,"          | `the reading "361" isn't between -360 and 360`
}

// The header and a good row come first, so the first of these lines is line 3.
fn file_of(lines: [Line], has_crlf: Bool) -> Text {
  end = if has_crlf { "\r\n" } else { "\n" }
  "coin,degrees,note{end}a,0," + lines.map(line => end + line.text).join("")
}

fn first_mistake(lines: [Line]) -> Text? {
  for at, line in lines {
    if line.mistake is some(mistake) { return "line {at + 3}: {mistake}" }
  }

  none
}

test "a refusal names the first line with a mistake, whatever the later lines hold" (
  lines: List<Line>,
  has_crlf: Bool,
) {
  // Each line gets its turn at the top, so that an early mistake doesn't leave the rest untried.
  for start in 0..=lines.size {
    expect problem_with(file_of(lines[start..], has_crlf)) == first_mistake(lines[start..])
  }
}

test "a quote that's left open in the header is named, whatever the later lines hold" (
  lines: List<Line>,
) {
  below = lines.map(line => "\n" + line.text).join("")
  expect problem_with("\ncoin,degrees,\"note" + below) == "line 2: {unclosed}"
}

// Each of these is wrong wherever it's put among ASCII characters.
table Garble | bytes: [u8] {
  latin_1    | [0xee]
  stray_tail | [0x80]
  cut_short  | [0xe2, 0x80]
  overlong   | [0xc0, 0x8a]
  surrogate  | [0xed, 0xa0, 0x80]
}

type FewLines = List<Line> where it.size <= 5

test "bytes that aren't UTF-8 are named by their line, unless an earlier one has a mistake" (
  lines: FewLines,
  has_crlf: Bool,
  garble: Garble,
  is_repeated: Bool,
) {
  file = file_of(lines, has_crlf)
  ending = if is_repeated { concat(["\n", garble.bytes]) } else { [] }
  for at in 0..=file.size {
    line = file[..at].count("\n") + 1
    expected =
      first_mistake(lines[..max(line - 3, 0)]) else "line {line}: the input isn't UTF-8 text"
    expect problem_with(concat([file[..at], garble.bytes, file[at..], ending])) == expected
  }
}

test "a wrong header is named before a later line's encoding, but a lack of readings isn't" {
  expect parse(concat(["coin,radians\n", [0xee]])) fails :bad_header
  expect parse_with_photos(concat(["coin,degrees\n", [0xee]])) fails :no_photo_column
  above = each("\n \n", "\u{feff}coin,degrees\r\n,\r\n", "coin,degrees\nN\u{ee}mes,1\n\u{ee}")
  expect problem_with(concat([above, [0xee]])) == "line 3: the input isn't UTF-8 text"
}

// Changes one byte of a valid input, or truncates the input there.
test "damaged input doesn't crash or hang the reader" (position: u16, new_byte: u8?) {
  var input = copy "coin,photo,degrees\r\n\"a,\"\"é\",1,-12.5\n,,\nb,2,360\n".bytes
  index = Int(position) % input.size
  if new_byte is some(byte) { input[index] = byte } else { input.truncate(index) }
  _ = tasks.isolated(
    limits: tasks.Limits { cpu: :total(1s), memory: 1 << 28 },
    () => (problem_with(input), problem_with_photos(input)),
  )
}
