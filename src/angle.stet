// Angles as whole numbers of a tiny unit, so that adding and comparing them is exact.

// Twenty places hold every digit of a float that another program printed without an exponent, and
// leave room in an i128 for the sum of any list of angles.
pub const max_places = 20
pub const degree: i128 = 100_000_000_000_000_000_000
pub const half_turn: i128 = 180 * degree
pub const full_turn: i128 = 360 * degree

// Measured clockwise. As a direction, 0 is upright.
pub type Angle = i128 where 0 <= it < full_turn

pub table ParseError | message: Str {
  not_a_number       | "isn't a plain decimal number, such as 172.5"
  out_of_range       | "isn't between -360 and 360"
  too_precise        | "has more than 20 decimal places"
}

// How far to turn clockwise to get from one direction to the other.
pub fn clockwise(start: Angle, end: Angle) -> Angle {
  claim (start + result) % full_turn == end

  if end >= start { end - start } else { end - start + full_turn }
}

// How far to turn by the shorter way round, which is negative if that's counterclockwise.
pub spec fn offset(start: Int, end: Int) -> Int {
  turn = end - start
  if turn >= half_turn {
    turn - full_turn
  } else if turn < -half_turn {
    turn + full_turn
  } else {
    turn
  }
}

pub fn turned(start: Angle, amount: Angle) -> Angle {
  claim clockwise(start, result) == amount

  end = start + amount
  if end < full_turn { end } else { end - full_turn }
}

// Reads a number of degrees. It never rounds, since that could make or break a tie.
pub fn parse_degrees(text: Str) -> i128 {
  claim if succeeds { -full_turn <= result <= full_turn }

  unsigned = text.strip_prefix("-") else text.trim_prefix("+")
  (whole, after_point) = unsigned.cut('.')
  fraction = after_point else ""
  digits = whole + fraction
  if digits.is_empty() or not digits.bytes.all(byte => byte.is_digit()) {
    fail ParseError.not_a_number
  }

  if fraction.bytes.find_last_where(digit => digit != '0') is some(last) and last >= max_places {
    fail ParseError.too_precise
  }

  // These are all digits, so only overflow can make them fail.
  places = fraction.first_bytes(max_places).pad_end(max_places, '0')
  size = i128.parse(whole + places) catch _ { fail ParseError.out_of_range }
  if not (0 <= size <= full_turn) { fail ParseError.out_of_range }

  if text.starts_with("-") { -size } else { size }
}

// Reads a direction in degrees, where -10 is the same as 350, and 360 the same as 0.
pub fn parse(text: Str) -> Angle { parse_degrees(text).floor_mod(full_turn) }

// Writes an angle in degrees, with as many places as it takes.
pub fn format(amount: Angle) -> Text {
  places = "{amount % degree}".pad_start(max_places, '0')
  last = places.bytes.find_last_where(digit => digit != '0') else return "{amount / degree}"
  "{amount / degree}.{places.first_bytes(last + 1)}"
}
