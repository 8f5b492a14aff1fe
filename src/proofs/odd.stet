// Why counting the ends of arcs gives the same answer as comparing every pair of photographs.
part of odd

// So a photograph's arc is all that's needed to compare it with another.
pub proof fn arcs_decide(readings: Readings, others: Readings, limit: Limit) {
  claim disagree(readings, others, limit)
    == not are_close(arc.shortest(readings), arc.shortest(others), limit)

  span = arc.shortest(readings)
  other = arc.shortest(others)
  if are_close(span, other, limit) { close_arcs_agree(readings, span, others, other, limit) }
}

spec fn starts_of(spans: [Arc], limit: Limit) -> [Int] {
  spans.filter(span => span.width < limit).map(span => span.start)
}

spec fn ends_of(spans: [Arc], limit: Limit) -> [Int] {
  spans.filter(span => span.width < limit).map(span => span.start + span.width)
}

spec fn below(values: [Int], bound: Int) -> Int { values.count(each => each < bound) }

// On a straight line, the arc and the stretch from `start` fit in less than the limit.
spec fn is_near(other: Arc, start: Int, width: Int, limit: Limit) -> Bool {
  other.width < limit
    and other.start + other.width < start + limit
    and other.start > start + width - limit
}

proof fn near_by_ends(spans: [Arc], start: Int, width: Int, limit: Limit) {
  require 0 <= width < limit
  claim spans.count(other => is_near(other, start, width, limit))
    == below(ends_of(spans, limit), start + limit)
      - below(starts_of(spans, limit), start + width - limit + 1)

  if spans.size > 0 { near_by_ends(spans[..spans.size - 1], start, width, limit) }
}

// An arc that's close on the circle is near in just one of three turns of the line.
proof fn near_once(spans: [Arc], span: Arc, limit: Limit) {
  require span.width < limit
  claim spans.size - spans.count(other => not are_close(span, other, limit))
    == spans.count(other => is_near(other, span.start - full_turn, span.width, limit))
      + spans.count(other => is_near(other, span.start, span.width, limit))
      + spans.count(other => is_near(other, span.start + full_turn, span.width, limit))

  if spans.size > 0 { near_once(spans[..spans.size - 1], span, limit) }
}

proof fn close_arcs_agree(readings: [Angle], span: Arc, others: [Angle], other: Arc, limit: Limit) {
  require span.holds(readings), other.holds(others), are_close(span, other, limit)
  claim not disagree(readings, others, limit)

  reach = max(span.width, clockwise(span.start, other.start) + other.width)
  both = if reach < limit {
    Arc { start: span.start, width: reach }
  } else {
    Arc {
      start: other.start,
      width: max(other.width, clockwise(other.start, span.start) + span.width),
    }
  }

  prove both.holds(readings) and both.holds(others)
}
