import ./angle { degree }

fn axis_of(degrees: Str, threshold: Str = "150") -> Axis? {
  estimate(degrees.words().map(word => angle.parse(word)), angle.parse(threshold)).axis
}

expect axis_of("359 1") == Axis { average: 0, hour: 12, is_tie: false }
expect axis_of("181") == Axis { average: 181 * degree, hour: 6, is_tie: false }

test "an exact tie goes clockwise, even where floats would miss it" {
  expect axis_of(each("15", "10 20", "0 30", "14.7 15.1 15.2", "359.9 0.2 44.9"))
    == Axis { average: 15 * degree, hour: 1, is_tie: true }
  expect axis_of("330 0") == Axis { average: 345 * degree, hour: 12, is_tie: true }
}

test "an average that's less than a unit from halfway isn't a tie" {
  expect axis_of("15 15 14.99999999999999999999")
    == Axis { average: 15 * degree - 1, hour: 12, is_tie: false }
  expect axis_of("15 15 15.00000000000000000001")
    == Axis { average: 15 * degree, hour: 1, is_tie: false }
}

test "opposite and scattered readings are ambiguous" {
  expect axis_of(each("0 180", "2 181 359", "90 265", "0 120 240", "0 90 180 270")) is none
  expect axis_of("1 ".repeat(1000) + "179") is none
}

test "a spread that reaches the threshold is ambiguous" {
  expect axis_of("300 90") is none
  expect axis_of("300 89.99999999999999999999")?.hour == 12
  expect axis_of("359 1", threshold: "2") is none
  expect axis_of("0 180", threshold: "180") is none
  expect axis_of("0 179.9", threshold: "180")?.hour == 3
}

// Steps of 5 degrees make ties common.
type Step = Int where 0 <= it <= 36
type Steps = List<Step> where it.size > 0

test "turning every reading by whole hours turns the hour with them" (steps: Steps, hours: Hour) {
  readings: Readings = steps.map(step => angle.parse("{step * 5}"))
  turn: Angle = degree * (hours % 12 * 30)
  before = estimate(readings, 150 * degree)
  after = estimate(readings.map(reading => angle.turned(reading, turn)), 150 * degree)

  expect after.spread == before.spread
  expect after.axis == before.axis.map(found => Axis {
    average: angle.turned(found.average, turn),
    hour: (found.hour + hours - 1) % 12 + 1,
    is_tie: found.is_tie,
  })
}

type Deviation = Int where -10 <= it <= 10
type Deviations = List<Deviation> where it.size > 0

test "close readings average to nearly the sum of their vectors" (center: u16, noise: Deviations) {
  degrees = noise.map(deviation => (Int(center) + deviation).floor_mod(360))
  found = axis_of(degrees.map(reading => "{reading}").join(" ")) else panic("these agree")

  average = F64(Int(found.average / (degree / 1_000_000))) / 1_000_000.0
  offsets = degrees.map(reading => (F64(reading) - average).to_radians())
  difference = offsets.sum(turn => turn.sin()).atan2(offsets.sum(turn => turn.cos()))
  expect difference.to_degrees().abs() < 0.05
}
