// Why the order of the readings doesn't change their arc.
part of arc

pub proof fn order_is_ignored(readings: Readings, shuffled: Readings) {
  require is_permutation(readings, shuffled)
  claim shortest(readings) == shortest(shuffled)
}
