// The order in which a catalog lists names, with 2 before 10.
part proofs/catalog

const digits = ascii_set("0123456789")

// Names that the catalog's rule can't tell apart, such as 007 and 7, go character by character.
pub spec fn comes_before(a: [u8], b: [u8]) -> Bool {
  opaque
  precedes(a, b) or (not precedes(b, a) and a.less(b))
}

// The catalog's rule. The bytes of UTF-8 are in the same order as its characters.
spec fn precedes(a: [u8], b: [u8]) -> Bool {
  decreases a.size

  if a.size == 0 or b.size == 0 { return a.size < b.size }
  if not (is_digit(a[0]) and is_digit(b[0])) {
    return if a[0] != b[0] { a[0] < b[0] } else { precedes(a[1..], b[1..]) }
  }

  a_end = a.skip(0, digits)
  b_end = b.skip(0, digits)
  a_number = value_of_digits(a[..a_end], 10)
  b_number = value_of_digits(b[..b_end], 10)
  if a_number != b_number { a_number < b_number } else { precedes(a[a_end..], b[b_end..]) }
}

spec fn is_digit(byte: u8) -> Bool { '0' <= byte <= '9' }

spec fn are_digits(bytes: [u8]) -> Bool {
  every byte in bytes { is_digit(byte) }
}

spec fn is_number(bytes: [u8]) -> Bool { bytes.size > 0 and are_digits(bytes) }

// Sorting by this lists names in the catalog's order. The name itself settles a tie, as between 007
// and 7, which the order of the rows would otherwise do.
pub fn sort_key(name: Str) -> (List<u8>, Str) { (with_sortable_numbers(name), name) }

// Writes each number as a 1 for each of its significant digits, a 0, and then those digits, so 042
// becomes 11042. A longer number then sorts later, and each still starts with a digit, so it keeps
// its place among the other characters.
fn with_sortable_numbers(name: [u8]) -> List<u8> {
  claim never panics
  claim terminates
  claim result == key_of(name)

  var key = List<u8>(), at = 0
  key.reserve(2 * name.size + 1)
  while at < name.size {
    invariant key + key_of(name[at..]) == key_of(name)
    decreases name.size - at

    proof key_from(name, at)
    if digits.has(name[at]) {
      start = name.skip(at, "0")
      at = name.skip(start, digits)
      key.grow_by(at - start, '1')
      key.push('0')
      key.extend(name[start..at])
    } else {
      key.push(name[at])
      at += 1
    }
  }

  key
}
