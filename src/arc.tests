import ./angle { degree }

// Returns the start and the width, in whole degrees.
fn shortest_in_degrees(readings: [Int]) -> (i128, i128) {
  found = shortest(readings.map(reading => angle.parse("{reading}")))
  (found.start / degree, found.width / degree)
}

expect shortest_in_degrees([40]) == (40, 0)
expect shortest_in_degrees([40, 40, 50, 50]) == (40, 10)
expect shortest_in_degrees([1, 359, 0]) == (359, 2)
expect shortest_in_degrees([180, 0]) == (0, 180)
expect shortest_in_degrees([0, 120, 240]) == (0, 240)

test "it's as short as the best arc from any reading" (readings: Readings) {
  widths = readings.filter_map(start => readings.map(reading => clockwise(start, reading)).max())
  expect widths.min() == shortest(readings).width
}
