// Why cutting or padding a fraction to twenty places gives a number's exact value.
part of angle

spec fn twenty_places(fraction: [u8]) -> [u8] {
  if fraction.size >= 20 {
    fraction[..20]
  } else {
    fraction + repeated_byte('0', 20 - fraction.size)
  }
}

proof fn cut_or_padded(fraction: Str) {
  require are_digits(fraction)
  claim fraction.first_bytes(20).pad_end(20, '0') == twenty_places(fraction)

  kept = fraction[..min(20, fraction.size)]
  one_char_each(kept)
}

proof fn one_char_each(digits: [u8]) {
  require are_digits(digits)
  claim digits.char_count() == digits.size

  if digits.size > 0 { one_char_each(digits[..digits.size - 1]) }
}

// A decimal is a whole number of units just when it has only zeros past the twentieth place.
proof fn exact_size(whole: [u8], fraction: [u8]) {
  require are_digits(whole), are_digits(fraction)
  claim every size: i128 {
    has_value(whole, fraction, size)
      == (size == value_of_digits(whole + twenty_places(fraction), 10)
        and every at in 20..fraction.size { fraction[at] == '0' })
  }

  kept = whole + twenty_places(fraction)
  prove Int(10).power(20) == degree
  if fraction.size >= 20 {
    rest = fraction[20..]
    joined_digits(kept, rest)
    digits_range(rest)
    power_of_sum(10, 20, rest.size)

    // The rest is worth less than one unit, so it has to be worth nothing.
    prove (every at in 20..fraction.size { fraction[at] == '0' })
      == (value_of_digits(rest, 10) == 0)
  } else {
    zeros = repeated_byte('0', 20 - fraction.size)
    joined_digits(whole + fraction, zeros)
    digits_range(zeros)
    power_of_sum(10, fraction.size, zeros.size)

    // Each added zero multiplies both the digits and the divisor by ten.
    prove value_of_digits(kept, 10) * Int(10).power(fraction.size)
      == value_of_digits(whole + fraction, 10) * degree
  }
}

proof fn joined_digits(high: [u8], low: [u8]) {
  claim value_of_digits(high + low, 10)
    == value_of_digits(high, 10) * Int(10).power(low.size) + value_of_digits(low, 10)

  if low.size > 0 { joined_digits(high, low[..low.size - 1]) }
}

proof fn digits_range(digits: [u8]) {
  require are_digits(digits)
  claim value_of_digits(digits, 10) < Int(10).power(digits.size)
  claim (value_of_digits(digits, 10) == 0) == every digit in digits { digit == '0' }

  if digits.size > 0 { digits_range(digits[..digits.size - 1]) }
}

// A number that's printed with two places spells that many hundredths, and no other amount.
pub proof fn hundredths_read_back(hundredths: Int) {
  require hundredths >= 0
  claim every amount: i128 {
    spells(fixed_point_text(hundredths, 2), amount) == (amount * 100 == hundredths * degree)
  }

  whole = decimal(hundredths / 100)
  fraction = zero_padded(hundredths % 100, 2)
  number_reads_back(hundredths % 100, 2)
  joined_digits(whole, fraction)
}
