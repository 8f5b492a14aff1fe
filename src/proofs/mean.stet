// Why the readings balance at their mean, whatever order they're in.
part of mean

pub proof fn order_is_ignored(span: Arc, readings: Readings, shuffled: Readings) {
  require is_permutation(readings, shuffled)
  require span.holds(readings), span.holds(shuffled), span.width < half_turn
  claim along(span, readings) == along(span, shuffled)

  first = along(span, readings).direction
  second = along(span, shuffled).direction
  pull_within_arc(span, readings, first)
  pull_within_arc(span, shuffled, second)
  prove clockwise(span.start, first) == clockwise(span.start, second)
}

// Within less than half a turn, the circle behaves like a straight line.
proof fn pull_within_arc(span: Arc, readings: [Angle], direction: Angle) {
  require span.holds(readings), clockwise(span.start, direction) <= span.width < half_turn
  claim pull(readings, direction)
    == readings.sum(reading => clockwise(span.start, reading))
      - readings.size * clockwise(span.start, direction)

  if readings.size > 0 {
    pull_within_arc(span, readings[..readings.size - 1], direction)
  }
}
