// Why a review ignores the order of the readings, why sorting groups them by photograph, and why
// arcs are enough to judge those.
part of photos

pub proof fn each_coin_is_edited(name: [u8], entries: [Entry<Measurement>], chosen: Corrections) {
  claim coins.readings_of(name, edited_by_hand(entries, chosen))
    == by_hand(coins.readings_of(name, entries), chosen)

  if entries.size > 0 {
    each_coin_is_edited(name, entries[..entries.size - 1], chosen)
  }
}

pub proof fn order_is_ignored(
  coin: Coin<Measurement>,
  other: Coin<Measurement>,
  chosen: Corrections,
  threshold: Threshold,
) {
  require coin.name == other.name, is_permutation(coin.readings, other.readings)
  claim review(coin, chosen, threshold) == review(other, chosen, threshold)

  prove coin.readings.sorted() == other.readings.sorted()
}

spec fn are_runs_of(runs: [List<Measurement>], sorted: [Measurement]) -> Bool {
  (every run in runs { run.size > 0 and sorted.has(run[0]) })
    and (every at in 1..runs.size { runs[at - 1][0].photo < runs[at][0].photo })
    and (every run in runs { run == sorted.filter(each => each.photo == run[0].photo) })
    and every each in sorted {
      any run in runs { run[0].photo == each.photo }
    }
}

proof fn runs_are_groups(sorted: [Measurement]) {
  require sorted.is_sorted()
  decreases sorted.size
  claim are_runs_of(sorted.chunks_by(each => each.photo), sorted)

  if sorted.size > 0 {
    runs = sorted.chunks_by(each => each.photo)
    first = sorted[..runs[0].size]
    rest = sorted[runs[0].size..]
    later = rest.chunks_by(each => each.photo)
    runs_are_groups(rest)
    one_more_run(first, rest, later)
  }
}

proof fn one_more_run(first: [Measurement], rest: [Measurement], later: [List<Measurement>]) {
  require first.size > 0, are_runs_of(later, rest)
  require every each in first { each.photo == first[0].photo }
  require every each in rest { first[0].photo < each.photo }
  claim are_runs_of([first] + later, first + rest)
}

proof fn runs_make_photos(
  runs: [List<Measurement>],
  photos: [Photo],
  sorted: [Measurement],
  chosen: Corrections,
) {
  require are_runs_of(runs, sorted), photos.size == runs.size
  require every at in 0..runs.size {
    photos[at].name == runs[at][0].photo
      and photos[at].correction == chosen.for_photo(photos[at].name)
      and photos[at].readings == runs[at].map(each => retyped(each, chosen))
  }

  claim photos.strictly_sorted((a, b) => a.name < b.name) and hold_just(photos, sorted, chosen)
}

proof fn groups_are_reordered(
  photos: [Photo],
  measurements: [Measurement],
  shuffled: [Measurement],
  chosen: Corrections,
) {
  require are_grouped(photos, measurements, chosen), is_permutation(measurements, shuffled)
  claim are_grouped(photos, shuffled, chosen)

  prove every photo in photos {
    is_permutation(photo.readings, readings_in(photo.name, shuffled, chosen))
  } by {
    prove is_permutation(
      readings_in(photo.name, measurements, chosen),
      readings_in(photo.name, shuffled, chosen),
    )
  }
}

// They differ in nothing but which are odd.
spec fn are_the_same(photos: [Photo], others: [Photo]) -> Bool {
  photos.size == others.size and every at, photo in photos {
    photo.name == others[at].name
      and photo.readings == others[at].readings
      and photo.correction == others[at].correction
  }
}

spec fn spans_of(photos: [Photo]) -> [Arc] {
  photos.filter(photo => photo.correction != :set_aside).map(photo => arc.shortest(photo.readings))
}

spec fn is_odd_by_arcs(spans: [Arc], photo: Photo, limit: Limit) -> Bool {
  span = arc.shortest(photo.readings)
  photo.correction != :set_aside
    and (span.width >= limit
      or 2 * spans.count(other => not odd.are_close(span, other, limit)) > spans.size - 1)
}

proof fn same_spans(photos: [Photo], others: [Photo]) {
  require are_the_same(photos, others)
  claim spans_of(photos) == spans_of(others)

  if photos.size > 0 {
    same_spans(photos[..photos.size - 1], others[..photos.size - 1])
  }
}

proof fn arcs_decide(photos: [Photo], at: Int, limit: Limit) {
  require are_in_order(photos), 0 <= at < photos.size
  claim is_odd_by_arcs(spans_of(photos), photos[at], limit)
    == is_odd_among(photos, photos[at], limit)

  photo = photos[at]
  odd.arcs_decide(photo.readings, photo.readings, limit)
  if photo.correction != :set_aside and arc.shortest(photo.readings).width < limit {
    counts_agree(photos, at, photos.size, limit)
  }
}

// Among the first so many, the arcs differ from the other photographs just by the photograph's own.
proof fn counts_agree(photos: [Photo], at: Int, count: Int, limit: Limit) {
  require are_in_order(photos), 0 <= at < photos.size, 0 <= count <= photos.size
  require photos[at].correction != :set_aside, arc.shortest(photos[at].readings).width < limit
  decreases count

  spec photo = photos[at]
  spec spans = spans_of(photos[..count])
  spec others =
    photos[..count].filter(other => other.name != photo.name and other.correction != :set_aside)
  claim spans.size == others.size + Int(at < count)
  claim spans.count(other => not odd.are_close(arc.shortest(photo.readings), other, limit))
    == others.count(other => odd.disagree(photo.readings, other.readings, limit))

  if count > 0 {
    counts_agree(photos, at, count - 1, limit)
    odd.arcs_decide(photo.readings, photos[count - 1].readings, limit)
    prove (photos[count - 1].name == photo.name) == (at == count - 1)
  }
}
