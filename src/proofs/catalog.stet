// Why a smaller number comes first, and why sorting by the keys follows the catalog's rule.
part of catalog

// Of two names that differ only in one number, the one with the smaller number is listed first.
pub proof fn smaller_number_comes_first(start: [u8], smaller: [u8], larger: [u8], end: [u8]) {
  require is_number(smaller), is_number(larger)
  require value_of_digits(smaller, 10) < value_of_digits(larger, 10)

  // Those are whole runs of digits.
  require start.size == 0 or not is_digit(start[start.size - 1])
  require end.size == 0 or not is_digit(end[0])
  claim comes_before(start + smaller + end, start + larger + end)
  claim not comes_before(start + larger + end, start + smaller + end)

  run_ends(smaller, end)
  same_start_is_skipped(start, smaller + end, larger + end)
}

// Sorting by `sort_key` gives exactly that order.
pub proof fn keys_decide(a: [u8], b: [u8]) {
  about comes_before
  claim comes_before(a, b) == (key_of(a).less(key_of(b)) or (key_of(a) == key_of(b) and a.less(b)))

  keys_follow_the_rule(a, b)

  // The keys are equal just if the rule puts neither name first.
  keys_follow_the_rule(b, a)
}

pub spec fn key_of(name: [u8]) -> [u8] {
  opaque

  decreases name.size

  if name.size == 0 { return [] }
  if not is_digit(name[0]) { return [name[0]] + key_of(name[1..]) }
  end = name.skip(0, digits)
  key_of_number(significant(name[..end])) + key_of(name[end..])
}

spec fn key_of_number(number: [u8]) -> [u8] { repeated_byte('1', number.size) + ['0'] + number }

spec fn significant(run: [u8]) -> [u8] { run[run.skip(0, "0")..] }

// Zero has no significant digits.
spec fn is_significant(number: [u8]) -> Bool {
  are_digits(number) and (number.size == 0 or number[0] != '0')
}

spec fn is_smaller(a: [u8], b: [u8]) -> Bool { a.size < b.size or (a.size == b.size and a.less(b)) }

// One step of the loop that writes a key.
proof fn key_from(name: [u8], at: Int) {
  require 0 <= at < name.size

  spec start = name.skip(at, "0")
  spec end = name.skip(start, digits)
  claim if is_digit(name[at]) {
    at < end and key_of(name[at..]) == key_of_number(name[start..end]) + key_of(name[end..])
  } else {
    key_of(name[at..]) == [name[at]] + key_of(name[at + 1..])
  }

  if is_digit(name[at]) { prove name[at..].skip(0, digits) == end - at }
}

proof fn keys_follow_the_rule(a: [u8], b: [u8]) {
  decreases a.size
  claim key_of(a).less(key_of(b)) == precedes(a, b)

  if a.size > 0 and b.size > 0 {
    if is_digit(a[0]) and is_digit(b[0]) {
      a_end = a.skip(0, digits)
      b_end = b.skip(0, digits)
      zeros_add_nothing(a[..a_end])
      zeros_add_nothing(b[..b_end])
      a_number = significant(a[..a_end])
      b_number = significant(b[..b_end])
      digits_decide(a_number, b_number)
      numbers_decide(a_number, key_of(a[a_end..]), b_number, key_of(b[b_end..]))
      keys_follow_the_rule(a[a_end..], b[b_end..])
    } else if a[0] == b[0] {
      keys_follow_the_rule(a[1..], b[1..])
    }
  }
}

proof fn zeros_add_nothing(run: [u8]) {
  require are_digits(run)
  claim is_significant(significant(run))
  claim value_of_digits(significant(run), 10) == value_of_digits(run, 10)
}

// With no leading zeros, the shorter number is the smaller, and then the first digit that differs.
proof fn digits_decide(a: [u8], b: [u8]) {
  require is_significant(a), is_significant(b)
  decreases a.size + b.size
  claim (value_of_digits(a, 10) == value_of_digits(b, 10)) == (a == b)
  claim (value_of_digits(a, 10) < value_of_digits(b, 10)) == is_smaller(a, b)

  one_decimal(a)
  one_decimal(b)
  if a.size > 0 and b.size > 0 {
    a_start = a[..a.size - 1]
    b_start = b[..b.size - 1]
    digits_decide(a_start, b_start)
  }
}

// What follows two numbers in their keys only counts if they're equal.
proof fn numbers_decide(a: [u8], a_rest: [u8], b: [u8], b_rest: [u8]) {
  spec left = key_of_number(a) + a_rest
  spec right = key_of_number(b) + b_rest
  claim left.less(right) == if a == b { a_rest.less(b_rest) } else { is_smaller(a, b) }

  size = min(a.size, b.size)
  less_past(left, right, size)
}

proof fn run_ends(run: [u8], rest: [u8]) {
  require are_digits(run), rest.size == 0 or not is_digit(rest[0])
  claim (run + rest).skip(0, digits) == run.size and (run + rest)[..run.size] == run
}

proof fn same_start_is_skipped(start: [u8], a: [u8], b: [u8]) {
  require start.size == 0 or not is_digit(start[start.size - 1])
  decreases start.size
  claim precedes(start + a, start + b) == precedes(a, b)

  if start.size > 0 {
    end = if is_digit(start[0]) { start.skip(0, digits) } else { 1 }
    same_start_is_skipped(start[end..], a, b)
  }
}
