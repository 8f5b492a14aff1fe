// Finds the shortest stretch of the circle that holds a coin's readings.
import ./angle { Angle, clockwise }

part proofs/arc

pub type Readings = List<Angle> where it.size > 0

// Runs clockwise from `start`, and includes both of its ends.
pub data Arc { start: Angle, width: Angle }

pub spec fn Arc.holds(self, readings: [Angle]) -> Bool {
  every reading in readings { clockwise(@start, reading) <= @width }
}

pub fn shortest(readings: Readings) -> Arc {
  claim result.holds(readings) and readings.has(result.start)
  claim any last in readings { clockwise(result.start, last) == result.width }
  claim every other: Arc {
    if other.holds(readings) { result.width <= other.width }
  }

  shortest_of_sorted(readings.sorted())
}

// The shortest arc starts at a reading, and goes all the way round to the one before it.
fn shortest_of_sorted(readings: [Angle]) -> Arc {
  proved require readings.size > 0 and readings.is_sorted()
  claim result.holds(readings) and readings.has(result.start)
  claim any last in readings { clockwise(result.start, last) == result.width }
  claim every other: Arc {
    if other.holds(readings) { result.width <= other.width }
  }

  last = readings[readings.size - 1]
  var best = Arc { start: readings[0], width: last - readings[0] }
  for at in 1..readings.size {
    invariant every other: Arc {
      if other.holds(readings) and not (readings[at - 1] < other.start <= last) {
        best.width <= other.width
      }
    }

    start = readings[at]
    end = readings[at - 1]
    width = clockwise(start, end)
    if start != end and width < best.width { best = Arc { start, width } }
  }

  best
}
