// Averages readings along the arc that holds them.
import ./angle { Angle, clockwise, half_turn, offset }
import ./arc { Arc, Readings }

part proofs/mean

// The true mean may fall between two units, and `direction` is then the one before it. Each hour
// begins on a whole unit, so both are always in the same hour.
pub data Mean { direction: Angle, is_exact: Bool }

// How far the readings pull clockwise from a direction, all told. It's 0 at their true mean.
pub spec fn pull(readings: [Angle], direction: Angle) -> Int {
  readings.sum(reading => offset(direction, reading))
}

pub fn along(span: Arc, readings: Readings) -> Mean {
  proved require span.holds(readings) and span.width < half_turn
  claim never panics
  claim clockwise(span.start, result.direction) <= span.width
  claim 0 <= pull(readings, result.direction) < readings.size
  claim result.is_exact == (pull(readings, result.direction) == 0)

  // This is a loop, and not a `sum`, so that it can say why the total never overflows.
  var total: i128 = 0
  for at, reading in readings {
    invariant total == readings[..at].sum(each => clockwise(span.start, each))
    invariant 0 <= total <= at * half_turn

    total += clockwise(span.start, reading)
  }

  direction = angle.turned(span.start, total / readings.size)
  proof pull_within_arc(span, readings, direction)
  Mean { direction, is_exact: total % readings.size == 0 }
}
