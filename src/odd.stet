// Finds which of a coin's photographs are odd, from the arc that each one's readings span.
import ./angle { Angle, clockwise, degree, full_turn }
import ./arc { Arc, Readings }
import ./axis { Threshold }

part proofs/odd

// The spread at which photographs disagree.
pub type Limit = Threshold where it <= 30 * degree

pub fn limit_for(threshold: Threshold) -> Limit { min(threshold, 30 * degree) }

// Together, the readings have a spread of the limit or more.
pub spec fn disagree(readings: [Angle], others: [Angle], limit: Limit) -> Bool {
  opaque
  every span: Arc {
    if span.holds(readings) and span.holds(others) { span.width >= limit }
  }
}

// Both arcs fit in less than the limit, from the start of one of them.
pub spec fn are_close(span: Arc, other: Arc, limit: Limit) -> Bool {
  max(span.width, clockwise(span.start, other.start) + other.width) < limit
    or max(other.width, clockwise(other.start, span.start) + span.width) < limit
}

// Comparing every pair of photographs would take hours for a large file. So this keeps the ends of
// their arcs in order, and counts them by binary search. An arc that's as wide as the limit agrees
// with nothing, and is only in `count`. An end is past a full turn if its arc crosses twelve.
pub type Peers {
  pub readonly limit: Limit,
  count: Size,
  starts: List<i128>,
  ends: List<i128>,
  pub readonly spans: ProofOnly<List<Arc>>,
}
  claim @count == @spans.size and @starts.is_sorted() and @ends.is_sorted()
  claim is_permutation(@starts, starts_of(@spans, @limit))
    and is_permutation(@ends, ends_of(@spans, @limit))

pub fn Peers.new(spans: [Arc], limit: Limit) -> Peers {
  claim result.spans == spans and result.limit == limit

  narrow = spans.filter(span => span.width < limit)
  Peers {
    limit,
    count: spans.size,
    starts: narrow.map(span => i128(span.start)).sorted(),
    ends: narrow.map(span => span.start + span.width).sorted(),
    spans: proof_only(spans),
  }
}

// The span is one of the peers' own, so it's counted as agreeing with itself.
pub fn Peers.is_odd(self, span: Arc) -> Bool {
  claim result
    == (span.width >= @limit
      or 2 * @spans.count(other => not are_close(span, other, @limit)) > @spans.size - 1)

  if span.width >= @limit { return true }

  proof near_once(@spans, span, @limit)
  agreeing = @near(span, -full_turn) + @near(span, 0) + @near(span, full_turn)
  2 * (@count - agreeing) > @count - 1
}

type Shift = i128 where -full_turn <= it <= full_turn

// Counts the arcs that agree with this one, once it's moved along the unrolled circle. They end
// less than the limit after its start, and start less than the limit before its end. An arc that
// starts too early is too narrow to end too late, so the second count is part of the first.
fn Peers.near(self, span: Arc, shift: Shift) -> Int {
  proved require span.width < @limit
  claim 0 <= result <= @count
  claim result == @spans.count(other => is_near(other, span.start + shift, span.width, @limit))

  start = span.start + shift
  end = start + span.width
  proof near_by_ends(@spans, start, span.width, @limit)
  count_below(@ends, start + @limit) - count_below(@starts, end - @limit + 1)
}

fn count_below(sorted: [i128], bound: i128) -> Size {
  proved require sorted.is_sorted()
  claim result == below(sorted, bound)

  sorted.partition_point(each => each < bound)
}
