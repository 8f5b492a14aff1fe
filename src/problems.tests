// What each refusal says, and which line it names.
import ./coins { parse, parse_with_photos, problem_with }

pub const unclosed = "a quote isn't closed on this line, and each row has to be one line"

test "a file that isn't a list of readings is refused" {
  expect parse(each("", " \n", "coin,degrees\n")) fails :no_readings
  expect parse(each("a,1\n", "coin,radians\na,1", "coin;degrees\na;1")) fails :bad_header
  expect parse("coin,degrees,Degrees\na,1,2") fails :bad_header
  expect parse([0xff]) fails :not_utf8(1)
}

test "a row that can't be read is named" {
  expect problem_with("coin,degrees\na,1\n\na,x")
    == `line 4: the reading "x" isn't a plain decimal number, such as 172.5`
  expect problem_with("coin,degrees\na,")
    == `line 2: the reading "" isn't a plain decimal number, such as 172.5`
  expect problem_with("coin,degrees\na,1800")
    == `line 2: the reading "1800" isn't between -360 and 360`
  expect problem_with("coin,degrees\na,1\n,2") == "line 3: the coin has no name"
  expect problem_with("coin,degrees\n\"a,1") == "line 2: {unclosed}"
}

test "each other refusal says what's wrong" {
  expect problem_with([0xff]) == "line 1: the input isn't UTF-8 text"
  expect problem_with("coin,degrees\n") == "the input has no readings"
  expect problem_with("a,1")
    == "the first row has to name these two columns, once each: coin,degrees"
  expect problem_with("coin,degrees\na,0.000000000000000000001")
    == `line 2: the reading "0.000000000000000000001" has more than 20 decimal places`
}

// A line below the header, and what's wrong with it when it's read by itself.
table Line    | text: Str         | mistake: Str? {
  plain       | `a,1,`            | none
  quoted      | `"a, b",1,"x, y"` | none
  saved_ditto | `a,1,""""`        | none
  empty       | ""                | none
  ditto_name  | `",1,`            | unclosed
  ditto_note  | `a,1,"`           | unclosed
  open_note   | `"a",1,"2"" worn` | unclosed
  lone_cr     | "a,1,\"\rb,\"x\"" | unclosed
  after_quote | `a,1,"worn" x`    | "there's text after a cell's closing quote"
  bare_quote  | `a,1,2" tray`     | "an unquoted cell contains a quote"
  bare_cr     | "a,1,\rb,1,\""    | "a CR isn't followed by an LF"
  short       | "a,1"             | "a row has a different number of cells than the header"
  nameless    | ",1,"             | "the coin has no name"
  too_far     | "a,361,"          | `the reading "361" isn't between -360 and 360`
}

// The header and a good row come first, so the first of these lines is line 3.
fn file_of(lines: [Line], has_crlf: Bool) -> Text {
  end = if has_crlf { "\r\n" } else { "\n" }
  "coin,degrees,note{end}a,0," + lines.map(line => end + line.text).join("")
}

fn first_mistake(lines: [Line]) -> Text? {
  for at, line in lines {
    if line.mistake is some(mistake) { return "line {at + 3}: {mistake}" }
  }

  none
}

test "a refusal names the first line with a mistake, whatever the later lines hold" (
  lines: List<Line>,
  has_crlf: Bool,
) {
  // Each line gets its turn at the top, so that an early mistake doesn't leave the rest untried.
  for start in 0..=lines.size {
    expect problem_with(file_of(lines[start..], has_crlf)) == first_mistake(lines[start..])
  }
}

test "a quote that's left open in the header is named, whatever the later lines hold" (
  lines: List<Line>,
) {
  below = lines.map(line => "\n" + line.text).join("")
  expect problem_with("\ncoin,degrees,\"note" + below) == "line 2: {unclosed}"
}

// Each of these is wrong wherever it's put among ASCII characters.
table Garble | bytes: [u8] {
  latin_1    | [0xee]
  stray_tail | [0x80]
  cut_short  | [0xe2, 0x80]
  overlong   | [0xc0, 0x8a]
  surrogate  | [0xed, 0xa0, 0x80]
}

type FewLines = List<Line> where it.size <= 5

test "bytes that aren't UTF-8 are named by their line, unless an earlier one has a mistake" (
  lines: FewLines,
  has_crlf: Bool,
  garble: Garble,
  is_repeated: Bool,
) {
  file = file_of(lines, has_crlf)
  ending = if is_repeated { concat(["\n", garble.bytes]) } else { [] }
  for at in 0..=file.size {
    line = file[..at].count("\n") + 1
    expected =
      first_mistake(lines[..max(line - 3, 0)]) else "line {line}: the input isn't UTF-8 text"
    expect problem_with(concat([file[..at], garble.bytes, file[at..], ending])) == expected
  }
}

test "a wrong header is named before a later line's encoding, but a lack of readings isn't" {
  expect parse(concat(["coin,radians\n", [0xee]])) fails :bad_header
  expect parse_with_photos(concat(["coin,degrees\n", [0xee]])) fails :no_photo_column
  above = each("\n \n", "\u{feff}coin,degrees\r\n,\r\n", "coin,degrees\nN\u{ee}mes,1\n\u{ee}")
  expect problem_with(concat([above, [0xee]])) == "line 3: the input isn't UTF-8 text"
}
