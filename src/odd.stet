// Finds which of a coin's photographs are odd, from the arc that each one's readings span.
import ./angle { Angle, degree, full_turn }
import ./arc { Arc }
import ./axis { Threshold }

// The spread at which photographs disagree.
pub type Limit = Threshold where it <= 30 * degree

pub fn limit_for(threshold: Threshold) -> Limit { min(threshold, 30 * degree) }

// Comparing every pair of photographs would take hours for a large file. So this keeps the ends of
// their arcs in order, and counts them by binary search. An arc that's as wide as the limit agrees
// with nothing, and is only in `count`. An end is past a full turn if its arc crosses twelve.
pub type Peers { limit: Limit, count: Size, starts: List<i128>, ends: List<i128> }

pub fn Peers.new(spans: [Arc], limit: Limit) -> Peers {
  narrow = spans.filter(span => span.width < limit)
  Peers {
    limit,
    count: spans.size,
    starts: narrow.map(span => i128(span.start)).sorted(),
    ends: narrow.map(span => span.start + span.width).sorted(),
  }
}

// The span is one of the peers' own, so it's counted as agreeing with itself.
pub fn Peers.is_odd(self, span: Arc) -> Bool {
  if span.width >= @limit { return true }

  agreeing = @near(span, -full_turn) + @near(span, 0) + @near(span, full_turn)
  2 * (@count - agreeing) > @count - 1
}

type Shift = i128 where -full_turn <= it <= full_turn

// Counts the arcs that agree with this one, once it's moved along the unrolled circle. They end
// less than the limit after its start, and start less than the limit before its end. An arc that
// starts too early is too narrow to end too late, so the second count is part of the first.
fn Peers.near(self, span: Arc, shift: Shift) -> Int {
  start = span.start + shift
  end = start + span.width
  count_below(@ends, start + @limit) - count_below(@starts, end - @limit + 1)
}

fn count_below(sorted: [i128], bound: i128) -> Size { sorted.partition_point(each => each < bound) }
