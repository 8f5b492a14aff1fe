expect clockwise(359 * degree, 1 * degree) == 2 * degree
expect clockwise(1 * degree, 359 * degree) == 358 * degree
expect turned(359 * degree, 1 * degree) == 0

test "degrees are read exactly" {
  expect parse("172.5") == 1725 * degree / 10
  expect parse("+007") == 7 * degree
  expect parse(".5") == degree / 2
  expect parse("5.") == 5 * degree
  expect parse("14.99999999999999999999") == 15 * degree - 1
  expect parse("15.000000000000000000000000") == 15 * degree
}

test "a direction wraps around the circle" {
  expect parse(each("0", "-0", "360", "-360")) == 0
  expect parse("-0.5") == 3595 * degree / 10
}

test "what's written is what's read" (whole: u8, fraction: u16) {
  text = "{whole}.{Int(fraction).zero_pad(5)}"
  size = degree * whole + degree / 100_000 * fraction
  expect parse_degrees(text) == size
  expect parse_degrees("-{text}") == -size
}

type Digit = Int where 0 <= it <= 9
type Whole = Int where 0 <= it <= 400
type Digits = List<Digit> where it.size <= 20
type Zeros = Int where 0 <= it <= 45

test "every place counts, up to a full turn, and zeros at either end don't" (
  whole: Whole,
  places: Digits,
  leading: Zeros,
  trailing: Zeros,
) {
  var text = "0".repeat(leading) + "{whole}.", size: i128 = degree * whole, unit = degree
  for digit in places {
    text.add_int(digit)
    unit /= 10
    size += unit * digit
  }

  text.add("0".repeat(trailing))
  for (sign, amount) in [("", size), ("+", size), ("-", -size)] {
    if size <= 360 * degree {
      expect parse_degrees(sign + text) == amount
    } else {
      expect parse_degrees(sign + text) fails :out_of_range
    }
  }
}

test "each of the twenty places is read, and a digit past them is refused" {
  place = each(1..=45)
  text = "359." + "0".repeat(place - 1) + "7"
  if place <= 20 {
    expect parse(text) == 359 * degree + 7 * i128.parse("1" + "0".repeat(20 - place))
  } else {
    expect parse(text) fails :too_precise
  }
}

test "anything but a plain decimal is refused" {
  text = each("", ".", "-", "-+5", "--5", "1.2.3", "1.-2", "1e2", "nan", "inf", "12,5", "1_0", "9°")
  expect parse(text) fails :not_a_number
}

test "more than one turn is refused" {
  expect parse(each("360.00000000000000000001", "-361", "1800")) fails :out_of_range
  expect parse("9".repeat(60)) fails :out_of_range
}

test "a number is refused rather than rounded" {
  expect parse("14.999999999999999999999") fails :too_precise
}

expect format(150 * degree) == "150"
expect format(degree / 20) == "0.05"

test "a formatted angle reads back the same" (amount: Angle) {
  expect parse(format(amount)) == amount
}
