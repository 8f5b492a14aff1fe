// Decides one coin's die axis from its readings.
import ./angle { Angle, half_turn, offset }
import ./arc { Arc, Readings }
import ./hour { Hour }
import ./mean { pull }

part proofs/axis

// The spread at which a coin becomes ambiguous. It can't be set above half a turn, since exactly
// opposite readings have no average.
pub type Threshold = Angle where 0 < it <= half_turn

pub data Axis { average: Angle, hour: Hour, is_tie: Bool }

// The spread is the width of the shortest arc that holds the readings. An ambiguous coin has no
// axis.
pub data Estimate { spread: Angle, axis: Axis? }

pub fn estimate(readings: Readings, threshold: Threshold) -> Estimate {
  claim never panics
  claim terminates
  claim result.spread == arc.shortest(readings).width
  claim (result.axis is none) == (result.spread >= threshold)

  // One upside-down photograph is never outvoted.
  claim every a in readings {
    every b in readings {
      if offset(a, b).abs() >= threshold { result.axis is none }
    }
  }

  claim if result.axis is some(found) {
    is_average(found.average, readings)
      and hour.covers(found.hour, found.average)
      and found.is_tie == (pull(readings, found.average) == 0 and hour.is_halfway(found.average))
  }

  // A coin never gets another hour than the one that all of its readings are in.
  claim every agreed: Hour {
    if result.axis is some(found) and every reading in readings { hour.covers(agreed, reading) } {
      found.hour == agreed
    }
  }

  span = arc.shortest(readings)
  if span.width >= threshold { return Estimate { spread: span.width, axis: none } }

  average = mean.along(span, readings)
  Estimate {
    spread: span.width,
    axis: Axis {
      average: average.direction,
      hour: hour.nearest(average.direction),
      is_tie: average.is_exact and hour.is_halfway(average.direction),
    },
  }
}

// The readings balance here, to the unit. They also balance on the far side of the circle, but
// from there they'd seem to be more than half a turn apart.
spec fn is_average(direction: Angle, readings: [Angle]) -> Bool {
  0 <= pull(readings, direction) < readings.size and every a in readings {
    every b in readings { offset(direction, a) - offset(direction, b) < half_turn }
  }
}
