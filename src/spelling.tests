import ./coins { coin, parse, problem_with, problem_with_photos }
import ./sheet

test "case tells names apart, but outer spaces and how an accent was typed don't" {
  expect parse("coin,degrees\n12a,1\n12A,2\n 12a\u{a0},3\nN\u{ee}mes,4\nNi\u{302}mes,5")
    == [coin("12A", [2]), coin("12a", [1, 3]), coin("Nîmes", [4, 5])]
}

test "an invisible character doesn't tell names apart, wherever it is" {
  mark = each("\u{ad}", "\u{61c}", "\u{200b}", "\u{200e}", "\u{200f}", "\u{2060}", "\u{feff}")
  expect parse("coin,degrees\nN\u{ee}mes,1\n{mark} Ni{mark}\u{302}mes {mark},2")
    == [coin("Nîmes", [1, 2])]
}

test "a no-break or a thin space in a name is a plain one" {
  space = each("\u{a0}", "\u{2009}", "\u{202f}", "\u{3000}")
  expect parse("coin,degrees\nRIC 4,1\nRIC{space}4,2") == [coin("RIC 4", [1, 2])]
}

test "a joiner doesn't tell names apart" {
  expect parse("coin,degrees\nab,1\na\u{200c}b,2") == [coin("ab", [1, 2])]
}

test "a name that can't be seen is no name" {
  name = each("\u{200b}", "\u{200e} ", "\u{200d}", "\u{fe0f}", "\u{3164}")
  expect parse("coin,degrees\n{name},1") fails :no_name(2)
}

// Unicode's own tables say what can be seen.
test "every character that can be seen tells names apart, and no other does" {
  set_time_limit(120s)
  for code in 0..=0x10ffff {
    char = Char.of(u32(code)) else continue
    if char.is_space() {
      expect name_in("{char}RIC{char}4 {char}a{char}") == "RIC 4 a"
      expect name_in("{char}") is none
    } else if unicode.is_default_ignorable(char) or unicode.category(char) is :control {
      expect name_in("{char} Ni{char}\u{302}mes {char} 4{char}") == "Nîmes 4"
      expect name_in("{char}") is none
    } else {
      expect name_in("4{char}4") == unicode.nfc("4{char}4")
    }
  }
}

table Piece      | text: Str  | is_mark: Bool {
  double_quote   | "\""       | true
  apostrophe     | "'"        | true
  opening_quote  | "\u{201c}" | true
  closing_quote  | "\u{201d}" | true
  ditto          | "\u{3003}" | true
  space          | " "        | false
  no_break_space | "\u{a0}"   | false
  joiner         | "\u{200d}" | false
}

type Pieces = List<Piece> where it.any(piece => piece.is_mark)

test "ditto marks alone are no name, but may be in a name or in another column" (pieces: Pieces) {
  marks = pieces.map(piece => piece.text).join("")
  header = "coin,photo,degrees,note\n"
  ditto = sheet.cell(marks, false)
  refusal = "line 2: a ditto mark isn't a name, so write out the"
  expect problem_with("{header}{ditto},p,1,") == "{refusal} coin's"
  expect problem_with_photos("{header}a,{ditto},1,") == "{refusal} photograph's"
  expect parse("{header}a,{ditto},1,{ditto}") == [coin("a", [1])]

  for other in ["2", "do.", "\u{2019}", "\u{2033}"] {
    name = sheet.cell(marks + other + marks, false)
    expect problem_with_photos("{header}{name},{name},1,{ditto}") is none
  }
}
