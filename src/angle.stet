// Angles as whole numbers of a tiny unit, so that adding and comparing them is exact.

part proofs/angle

// Twenty places hold every digit of a float from 0.0001 up, as another program would print it, and
// leave room in an i128 for the sum of any list of angles.
pub const max_places = 20
pub const degree: i128 = 100_000_000_000_000_000_000
pub const half_turn: i128 = 180 * degree
pub const full_turn: i128 = 360 * degree

// Measured clockwise. As a direction, 0 is upright.
pub type Angle = i128 where 0 <= it < full_turn

pub type Places = Int where 0 <= it <= max_places

pub table ParseError | message: Str {
  not_a_number       | "isn't a plain decimal number, such as 172.5"
  out_of_range       | "isn't between -360 and 360"
  too_precise        | "has more than 20 decimal places"
}

// How far to turn clockwise to get from one direction to the other.
pub fn clockwise(start: Angle, end: Angle) -> Angle {
  claim (start + result) % full_turn == end

  if end >= start { end - start } else { end - start + full_turn }
}

// How far to turn by the shorter way round, which is negative if that's counterclockwise.
pub spec fn offset(start: Int, end: Int) -> Int {
  turn = end - start
  if turn >= half_turn {
    turn - full_turn
  } else if turn < -half_turn {
    turn + full_turn
  } else {
    turn
  }
}

pub fn turned(start: Angle, amount: Angle) -> Angle {
  claim clockwise(start, result) == amount

  end = start + amount
  if end < full_turn { end } else { end - full_turn }
}

// The text is a plain decimal, and its value in degrees is exactly this amount.
pub spec fn spells(text: [u8], amount: Int) -> Bool {
  is_negative = text.starts_with("-")
  unsigned = if is_negative or text.starts_with("+") { text[1..] } else { text }
  (whole, after_point) = unsigned.cut('.')
  fraction = after_point else []
  whole.size + fraction.size > 0
    and are_digits(whole + fraction)
    and has_value(whole, fraction, if is_negative { -amount } else { amount })
}

// A decimal is its digits, read as a whole number, and divided by ten for each place.
spec fn has_value(whole: [u8], fraction: [u8], amount: Int) -> Bool {
  opaque
  amount * Int(10).power(fraction.size) == value_of_digits(whole + fraction, 10) * degree
}

spec fn are_digits(text: [u8]) -> Bool {
  every byte in text { '0' <= byte <= '9' }
}

// Reads a number of degrees. It never rounds, since that could make or break a tie.
pub fn parse_degrees(text: Str) -> i128 {
  claim if succeeds {
    spells(text, result) and -360 * degree <= result <= 360 * degree
  }

  claim every amount: i128 {
    if spells(text, amount) and -360 * degree <= amount <= 360 * degree {
      succeeds and result == amount
    }
  }

  unsigned = text.strip_prefix("-") else text.trim_prefix("+")
  (whole, after_point) = unsigned.cut('.')
  fraction = after_point else ""
  digits = whole + fraction
  if digits.is_empty() or not digits.bytes.all(byte => byte.is_digit()) {
    fail ParseError.not_a_number
  }

  proof exact_size(whole, fraction)
  if fraction.bytes.find_last_where(digit => digit != '0') is some(last) and last >= max_places {
    prove not every at in 20..fraction.size { fraction[at] == '0' }
    fail ParseError.too_precise
  }

  prove every at in 20..fraction.size { fraction[at] == '0' }

  places = fraction.first_bytes(max_places).pad_end(max_places, '0')
  proof cut_or_padded(fraction)
  prove places == twenty_places(fraction)
  size = within_a_turn(whole + places) else fail ParseError.out_of_range

  if text.starts_with("-") { -size } else { size }
}

// Reads a count of units. `i128.parse` would do, but it has no claim about a number that overflows.
fn within_a_turn(digits: [u8]) -> i128? {
  proved require are_digits(digits)
  claim (result is none) == (value_of_digits(digits, 10) > full_turn)
  claim if result is some(size) { size == value_of_digits(digits, 10) }

  var size: i128 = 0
  for at, digit in digits {
    invariant size == value_of_digits(digits[..at], 10) and 0 <= size <= full_turn

    size = size * 10 + (digit - '0')
    proof valued_on(digits, 10, at + 1)
    if size > full_turn { return none }
  }

  size
}

// The text gives this direction, clockwise or counterclockwise, and within one turn.
pub spec fn points_to(text: [u8], direction: Angle) -> Bool {
  spells(text, direction)
    or spells(text, direction - 360 * degree)
    or (direction == 0 and spells(text, 360 * degree))
}

// Reads a direction in degrees, where -10 is the same as 350, and 360 the same as 0.
pub fn parse(text: Str) -> Angle {
  claim if succeeds { points_to(text, result) }
  claim every direction: Angle {
    if points_to(text, direction) { succeeds and result == direction }
  }

  parse_degrees(text).floor_mod(full_turn)
}

// Writes an angle in degrees, with as many places as it takes.
pub fn format(amount: Angle) -> Text {
  claim every printed: i128 { spells(result, printed) == (printed == amount) }

  format_down(amount, places_in(amount))
}

// Writes it with just this many places, rounded down.
pub fn format_down(amount: Angle, places: Places) -> Text {
  claim result == fixed_point_text(amount / pow10(max_places - places), places)
  claim every printed: i128 {
    spells(result, printed) == (printed == amount - amount % pow10(max_places - places))
  }

  proof rounded_reads_back(amount, places)
  match places {
    0 => "{amount / degree}"  // A whole number has no point.
    2 => format_hundredths(amount)
    else => format_with_point(amount, places)
  }
}

type Hundredths = Decimal(2)

// This is only here for speed. Nearly every angle in a report has two places, and a Decimal prints
// those faster than `format_with_point` does.
fn format_hundredths(amount: Angle) -> Text {
  Hundredths.units(Int(amount / (degree / 100))).text()
}

// A Decimal can't do this, since its places are fixed by its type, and stop at 18.
fn format_with_point(amount: Angle, places: Places) -> Text {
  proved require places > 0
  claim result == fixed_point_text(amount / pow10(max_places - places), places) by {
    split_at_point(amount, places)
    padded_digits(amount % degree / last_place(places), places)
  }

  fraction = "{amount % degree / last_place(places)}".pad_start(places, '0')
  "{amount / degree}.{fraction}"
}

// The fewest places that write an angle exactly.
pub fn places_in(amount: Angle) -> Places {
  claim every places: Places {
    (amount % pow10(max_places - places) == 0) == (places >= result)
  }

  for places in 0..max_places {
    if amount % last_place(places) == 0 { return places }
  }

  max_places
}

// What a 1 in the last of this many places is worth.
fn last_place(places: Places) -> i128 {
  claim result == pow10(max_places - places)

  var worth: i128 = 1
  for _ in places..max_places { worth *= 10 }
  worth
}
