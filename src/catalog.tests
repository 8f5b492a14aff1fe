import ./model

// Every two of the names are compared, both ways round.
fn are_in_order(names: [Str]) -> Bool {
  for at, name in names {
    for other_at, other in names {
      if (sort_key(name) < sort_key(other)) != (at < other_at) { return false }
    }
  }

  true
}

test "numbers are compared whole, wherever they are" {
  expect are_in_order(["0", "1", "2", "9", "010", "11", "12", "12a", "13", "100"])
  expect are_in_order(["RRC 44", "RRC 44/5", "RRC 44/5a", "RRC 44/10", "RRC 340/1"])
}

test "a point, a comma or a dash is no part of a number" {
  expect are_in_order(["-2", "-10", "1,9", "1,000000010", "1.9", "1.10", "2", "H-2", "H-10"])
}

test "anything else goes character by character" {
  expect are_in_order(["#3", "/", "0", "99999999999", ":", "IX", "V", "Z", "a", "é"])
  expect are_in_order(["10", "\u{661}\u{660}", "\u{662}", "\u{ff11}\u{ff10}", "\u{ff12}"])
}

test "leading zeros only count if nothing else does" {
  expect are_in_order(["0", "00", "0a", "007", "07", "7", "7a", "07b", "8"])
  expect are_in_order(["07/01", "07/1", "7/01", "7/1", "07/2"])
}

test "a number may be of any length" {
  size = each(9, 18, 19, 38, 255, 256, 70_000)
  nines = "9".repeat(size)
  zeros = "0".repeat(size)
  expect are_in_order([zeros + "7", "8", nines + "8", nines + "9", "1" + zeros + "0"])
}

// Zeros are common, and the characters include those on either side of the digits.
table Piece | text: Str {
  zero      | "0"
  zeros     | "00"
  one       | "1"
  two       | "2"
  nine      | "9"
  huge      | "18446744073709551616"
  slash     | "/"
  colon     | ":"
  letter    | "a"
  arabic    | "\u{662}"
}

fn spelled(pieces: [Piece]) -> Text { pieces.map(piece => piece.text).join("") }

test "two names are in the model's order, whatever they both start with" (
  start: List<Piece>,
  one_end: List<Piece>,
  other_end: List<Piece>,
) {
  name = spelled(start + one_end)
  other = spelled(start + other_end)
  expect (sort_key(name) < sort_key(other)) == model.comes_before(name, other)
}

test "every two names of up to three pieces are in the model's order" {
  var names: List<Text> = [""]
  for _ in 0..3 {
    names = [""] + names.flat_map(name => Piece.all.map(piece => name + piece.text))
  }

  names.sort_by(name => sort_key(name))
  for at in 1..names.size {
    expect names[at - 1] == names[at] or model.comes_before(names[at - 1], names[at])
  }
}
