expect nearest(0) == 12
expect nearest(90 * degree) == 3
expect nearest(180 * degree) == 6
expect nearest(angle.full_turn - 1) == 12

test "halfway goes to the clockwise hour, and the least bit before it doesn't" {
  hour = each(1..=12)
  halfway = degree * (30 * hour - 15)
  expect nearest(halfway) == hour
  expect nearest(halfway - 1) == if hour == 1 { 12 } else { hour - 1 }
  expect is_halfway(halfway)
  expect not is_halfway(halfway - 1) and not is_halfway(halfway + 1)
}
