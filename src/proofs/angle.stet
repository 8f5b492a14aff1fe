// Why cutting or padding a fraction to twenty places gives a number's exact value.
part of angle

spec fn twenty_places(fraction: [u8]) -> [u8] {
  if fraction.size >= 20 {
    fraction[..20]
  } else {
    fraction + repeated_byte('0', 20 - fraction.size)
  }
}

proof fn cut_or_padded(fraction: Str) {
  require are_digits(fraction)
  claim fraction.first_bytes(20).pad_end(20, '0') == twenty_places(fraction)

  kept = fraction[..min(20, fraction.size)]
  one_char_each(kept)
}

proof fn one_char_each(digits: [u8]) {
  require are_digits(digits)
  claim digits.char_count() == digits.size

  if digits.size > 0 { one_char_each(digits[..digits.size - 1]) }
}

// A decimal is a whole number of units just when it has only zeros past the twentieth place.
proof fn exact_size(whole: [u8], fraction: [u8]) {
  require are_digits(whole), are_digits(fraction)
  claim every size: i128 {
    has_value(whole, fraction, size)
      == (size == value_of_digits(whole + twenty_places(fraction), 10)
        and every at in 20..fraction.size { fraction[at] == '0' })
  }

  kept = whole + twenty_places(fraction)
  prove Int(10).power(20) == degree
  if fraction.size >= 20 {
    rest = fraction[20..]
    joined_digits(kept, rest)
    digits_range(rest)
    power_of_sum(10, 20, rest.size)

    // The rest is worth less than one unit, so it has to be worth nothing.
    prove (every at in 20..fraction.size { fraction[at] == '0' })
      == (value_of_digits(rest, 10) == 0)
  } else {
    zeros = repeated_byte('0', 20 - fraction.size)
    joined_digits(whole + fraction, zeros)
    digits_range(zeros)
    power_of_sum(10, fraction.size, zeros.size)

    // Each added zero multiplies both the digits and the divisor by ten.
    prove value_of_digits(kept, 10) * Int(10).power(fraction.size)
      == value_of_digits(whole + fraction, 10) * degree
  }
}

proof fn joined_digits(high: [u8], low: [u8]) {
  claim value_of_digits(high + low, 10)
    == value_of_digits(high, 10) * Int(10).power(low.size) + value_of_digits(low, 10)

  if low.size > 0 { joined_digits(high, low[..low.size - 1]) }
}

proof fn digits_range(digits: [u8]) {
  require are_digits(digits)
  claim value_of_digits(digits, 10) < Int(10).power(digits.size)
  claim (value_of_digits(digits, 10) == 0) == every digit in digits { digit == '0' }

  if digits.size > 0 { digits_range(digits[..digits.size - 1]) }
}

// An angle that's printed with some places spells itself, less the places that were cut off.
proof fn rounded_reads_back(amount: Angle, places: Places) {
  spec worth = pow10(max_places - places)
  claim every printed: i128 {
    spells(fixed_point_text(amount / worth, places), printed)
      == (printed == amount - amount % worth)
  }

  count = amount / worth
  count_reads_back(count, places)
  pow10_of_sum(max_places - places, places)
}

proof fn count_reads_back(count: Int, places: Places) {
  require count >= 0
  claim every printed: i128 {
    spells(fixed_point_text(count, places), printed) == (printed * pow10(places) == count * degree)
  }

  whole = decimal(count / pow10(places))
  same_power(places)
  if places > 0 {
    fraction = zero_padded(count % pow10(places), places)
    padded_digits(count % pow10(places), places)
    joined_digits(whole, fraction)
  }
}

proof fn same_power(places: Int) {
  claim pow10(places) == Int(10).power(places)

  if places > 0 { same_power(places - 1) }
}

proof fn padded_digits(number: Int, width: Int) {
  require width > 0, 0 <= number < pow10(width)

  spec digits = zero_padded(number, width)
  claim digits.size == width and are_digits(digits) and value_of_digits(digits, 10) == number
  claim digits == decimal(number).pad_start(width, '0')
}

// It doesn't matter whether the whole degrees are taken off before or after the last places are.
proof fn split_at_point(amount: Angle, places: Places) {
  spec worth = pow10(max_places - places)
  claim amount / worth / pow10(places) == amount / degree
  claim amount / worth % pow10(places) == amount % degree / worth

  prove amount / worth / pow10(places) == amount / degree by { cases places }
}
