expect clockwise(359 * degree, 1 * degree) == 2 * degree
expect clockwise(1 * degree, 359 * degree) == 358 * degree
expect turned(359 * degree, 1 * degree) == 0

test "degrees are read exactly" {
  expect parse("172.5") == 1725 * degree / 10
  expect parse("+007") == 7 * degree
  expect parse(".5") == degree / 2
  expect parse("5.") == 5 * degree
  expect parse("14.99999999999999999999") == 15 * degree - 1
  expect parse("15.000000000000000000000000") == 15 * degree
}

test "a direction wraps around the circle" {
  expect parse(each("0", "-0", "360", "-360")) == 0
  expect parse("-0.5") == 3595 * degree / 10
}

test "what's written is what's read" (whole: u8, fraction: u16) {
  text = "{whole}.{Int(fraction).zero_pad(5)}"
  size = degree * whole + degree / 100_000 * fraction
  expect parse_degrees(text) == size
  expect parse_degrees("-{text}") == -size
}

test "anything but a plain decimal is refused" {
  text = each("", ".", "-", "-+5", "--5", "1.2.3", "1.-2", "1e2", "nan", "inf", "12,5", "1_0", "9°")
  expect parse(text) fails :not_a_number
}

test "more than one turn is refused" {
  expect parse(each("360.00000000000000000001", "-361", "1800")) fails :out_of_range
  expect parse("9".repeat(60)) fails :out_of_range
}

test "a number is refused rather than rounded" {
  expect parse("14.999999999999999999999") fails :too_precise
}

expect format(150 * degree) == "150"
expect format(degree / 20) == "0.05"

test "a formatted angle reads back the same" (amount: Angle) {
  expect parse(format(amount)) == amount
}
