// The order in which a catalog lists names, with 2 before 10.

const digits = ascii_set("0123456789")

// Sorting by this lists names in the catalog's order. The name itself settles a tie, as between 007
// and 7, which the order of the rows would otherwise do.
pub fn sort_key(name: Str) -> (List<u8>, Str) { (with_sortable_numbers(name), name) }

// Writes each number as a 1 for each of its significant digits, a 0, and then those digits, so 042
// becomes 11042. A longer number then sorts later, and each still starts with a digit, so it keeps
// its place among the other characters.
fn with_sortable_numbers(name: [u8]) -> List<u8> {
  var key = List<u8>(), at = 0
  key.reserve(2 * name.size + 1)
  while at < name.size {
    if digits.has(name[at]) {
      start = name.skip(at, "0")
      at = name.skip(start, digits)
      key.grow_by(at - start, '1')
      key.push('0')
      key.extend(name[start..at])
    } else {
      key.push(name[at])
      at += 1
    }
  }

  key
}
