// Why the order of the readings doesn't change their estimate.
part of axis

pub proof fn order_is_ignored(readings: Readings, shuffled: Readings, threshold: Threshold) {
  require is_permutation(readings, shuffled)
  claim estimate(readings, threshold) == estimate(shuffled, threshold)

  arc.order_is_ignored(readings, shuffled)
  span = arc.shortest(readings)
  if span.width < threshold { mean.order_is_ignored(span, readings, shuffled) }
}
