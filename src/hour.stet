// The clock face, on which twelve is upright.
import ./angle { Angle, degree, offset }

pub type Hour = Int where 1 <= it <= 12

const one_hour: i128 = 30 * degree
const half_hour: i128 = one_hour / 2

// How far a direction is clockwise of an hour's mark.
pub spec fn past(hour: Hour, direction: Angle) -> Int { offset(hour % 12 * 30 * degree, direction) }

// This is the tie rule: an hour has the halfway point before it, and not the one after it.
pub spec fn covers(hour: Hour, direction: Angle) -> Bool {
  -15 * degree <= past(hour, direction) < 15 * degree
}

pub fn nearest(direction: Angle) -> Hour {
  claim every hour: Hour { covers(hour, direction) == (hour == result) }

  hours = Int((direction + half_hour) / one_hour)
  if hours == 0 { 12 } else { hours }
}

pub fn is_halfway(direction: Angle) -> Bool {
  claim result == (past(nearest(direction), direction) == -15 * degree)

  direction % one_hour == half_hour
}
