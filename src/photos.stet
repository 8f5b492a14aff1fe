// Sorts a coin's readings into its photographs, corrects them, and judges each one.
import ./angle { Angle, degree, half_turn }
import ./arc { Arc, Readings }
import ./axis { Threshold }
import ./catalog
import ./coins { Coin }
import ./corrections { Correction, Corrections }
import ./file_format { Entry }
import ./odd { Limit, Peers }
import ./reading { Measurement }

part proofs/photos

// What one photograph shows of one coin, after any turn.
pub data Photo { name: Text, readings: Readings, correction: Correction, is_odd: Bool = false }

// The readings are those in use, after the corrections. The photographs are in the catalog's order,
// and include any that are set aside.
pub data Review { name: Text, readings: List<Angle>, photos: List<Photo> }

// What's left after deleting the rows that are set aside, and adding 180 to those that are turned.
pub spec fn by_hand(measurements: [Measurement], chosen: Corrections) -> [Angle] {
  measurements
    .filter(each => chosen.for_photo(each.photo) != :set_aside)
    .map(each => retyped(each, chosen))
}

// The same for a whole file's rows, which then need no photographs.
pub spec fn edited_by_hand(entries: [Entry<Measurement>], chosen: Corrections) -> [Entry<Angle>] {
  entries
    .filter(entry => chosen.for_photo(entry.reading.photo) != :set_aside)
    .map(entry => Entry<Angle> { name: entry.name, reading: retyped(entry.reading, chosen) })
}

spec fn retyped(measured: Measurement, chosen: Corrections) -> Angle {
  turn = if chosen.for_photo(measured.photo) == :turned { 180 * degree } else { 0 }
  (measured.angle + turn) % (360 * degree)
}

// Each name has just one photograph, with its own correction and readings, and no others.
pub spec fn are_grouped(photos: [Photo], measurements: [Measurement], chosen: Corrections) -> Bool {
  are_in_order(photos) and hold_just(photos, measurements, chosen)
}

spec fn are_in_order(photos: [Photo]) -> Bool {
  photos.strictly_sorted((a, b) => catalog.comes_before(a.name, b.name))
}

spec fn hold_just(photos: [Photo], measurements: [Measurement], chosen: Corrections) -> Bool {
  (every photo in photos {
    photo.correction == chosen.for_photo(photo.name)
      and is_permutation(photo.readings, readings_in(photo.name, measurements, chosen))
  })
    and every each in measurements {
      any photo in photos { photo.name == each.photo }
    }
}

spec fn readings_in(name: [u8], measurements: [Measurement], chosen: Corrections) -> [Angle] {
  measurements.filter(each => each.photo == name).map(each => retyped(each, chosen))
}

// It disagrees with itself, or with more than half of the others that are in use.
pub spec fn is_odd_among(photos: [Photo], photo: Photo, limit: Limit) -> Bool {
  opaque
  others = photos.filter(other => other.name != photo.name and other.correction != :set_aside)
  disagreeing = others.count(other => odd.disagree(photo.readings, other.readings, limit))
  photo.correction != :set_aside
    and (odd.disagree(photo.readings, photo.readings, limit) or 2 * disagreeing > others.size)
}

pub fn review_all(
  measured: [Coin<Measurement>],
  chosen: Corrections,
  threshold: Threshold,
) -> List<Review> {
  claim result.size == measured.size
  claim every at, coin in measured { result[at] == review(coin, chosen, threshold) }

  measured.map(coin => review(coin, chosen, threshold))
}

pub fn review(coin: Coin<Measurement>, chosen: Corrections, threshold: Threshold) -> Review {
  claim result.name == coin.name
  claim is_permutation(result.readings, by_hand(coin.readings, chosen))
  claim are_grouped(result.photos, coin.readings, chosen)
  claim every photo in result.photos {
    photo.is_odd == is_odd_among(result.photos, photo, min(threshold, 30 * degree))
  }

  // No correction goes unmarked, and no other coin is marked.
  claim result.is_corrected() == any each in coin.readings { chosen.for_photo(each.photo) != :kept }

  sorted = coin.readings.sorted()
  found = review_sorted(coin.name, sorted, chosen, threshold)
  proof groups_are_reordered(found.photos, sorted, coin.readings, chosen)
  found
}

fn review_sorted(
  name: Str,
  sorted: [Measurement],
  chosen: Corrections,
  threshold: Threshold,
) -> Review {
  proved require sorted.is_sorted()
  claim result.name == name and result.readings == by_hand(sorted, chosen)
  claim are_grouped(result.photos, sorted, chosen)
  claim every photo in result.photos {
    photo.is_odd == is_odd_among(result.photos, photo, min(threshold, 30 * degree))
  }

  Review {
    name,
    readings: sorted
      .filter(each => chosen.for_photo(each.photo) != :set_aside)
      .map(each => after_any_turn(each, chosen)),
    photos: judged(grouped(sorted, chosen), odd.limit_for(threshold)),
  }
}

pub fn Review.is_corrected(self) -> Bool { @photos.any(photo => photo.correction != :kept) }

// The coin is ambiguous, or has a photograph that's corrected or odd.
pub spec fn Review.is_listed(self, threshold: Threshold) -> Bool {
  opaque
  (@readings.size > 0 and arc.shortest(@readings).width >= threshold)
    or any photo in @photos { photo.correction != :kept or photo.is_odd }
}

pub fn Review.needs_a_look(self, threshold: Threshold) -> Bool {
  claim result == @is_listed(threshold)

  @is_corrected()
    or @photos.any(photo => photo.is_odd)
    or (@readings.size > 0 and axis.estimate(@readings, threshold).axis is none)
}

fn after_any_turn(measured: Measurement, chosen: Corrections) -> Angle {
  claim result == retyped(measured, chosen)

  if chosen.for_photo(measured.photo) == :turned {
    angle.turned(measured.angle, half_turn)
  } else {
    measured.angle
  }
}

fn grouped(sorted: [Measurement], chosen: Corrections) -> List<Photo> {
  proved require sorted.is_sorted()
  claim are_grouped(result, sorted, chosen)

  runs = sorted.chunks_by(each => each.photo)
  var photos = runs.map(run => Photo {
    name: run[0].photo,
    readings: run.map(each => after_any_turn(each, chosen)),
    correction: chosen.for_photo(run[0].photo),
  })

  proof runs_are_groups(sorted)
  prove every at in 0..runs.size {
    photos[at].name == runs[at][0].photo
      and photos[at].correction == chosen.for_photo(photos[at].name)
      and photos[at].readings == runs[at].map(each => retyped(each, chosen))
  }

  proof runs_make_photos(runs, photos, sorted, chosen)
  photos.sort_by(photo => catalog.sort_key(photo.name))
  photos
}

fn judged(take photos: List<Photo>, limit: Limit) -> List<Photo> {
  proved require are_in_order(photos)
  claim are_the_same(result, old photos)
  claim every photo in result { photo.is_odd == is_odd_among(result, photo, limit) }

  spans = photos
    .filter(photo => photo.correction != :set_aside)
    .map(photo => arc.shortest(photo.readings))
  peers = Peers(spans, limit)
  spec before = photos
  for at, edit photo in photos {
    invariant every done in 0..at {
      photos[done].is_odd == is_odd_by_arcs(spans, before[done], limit)
    }

    photo.is_odd = photo.correction != :set_aside and peers.is_odd(arc.shortest(photo.readings))
  }

  prove spans == spans_of(photos) by { same_spans(photos, before) }
  prove every at in 0..photos.size {
    photos[at].is_odd == is_odd_among(photos, photos[at], limit)
  } by {
    arcs_decide(photos, at, limit)
  }

  photos
}
