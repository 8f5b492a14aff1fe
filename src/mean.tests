fn mean_of(degrees: Str) -> Mean {
  readings = degrees.words().map(word => angle.parse(word))
  span = arc.shortest(readings)
  expect span.width < half_turn
  along(span, readings)
}

fn exactly(degrees: Str) -> Mean { Mean { direction: angle.parse(degrees), is_exact: true } }

expect mean_of("77.7") == exactly("77.7")
expect mean_of("359 1") == exactly("0")
expect mean_of("350 355 0 3") == exactly("357")
expect mean_of("170 190") == exactly("180")
expect mean_of("0 0 90") == exactly("30")
expect mean_of("359.9 0.2 44.9") == exactly("15")

test "a mean between two units is marked as inexact" {
  expect mean_of("0 1 1")
    == Mean { direction: angle.parse("0.66666666666666666666"), is_exact: false }
}
