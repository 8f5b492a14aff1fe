// Sorts a coin's readings into its photographs, corrects them, and judges each one.
import ./angle { Angle, half_turn }
import ./arc { Readings }
import ./axis { Threshold }
import ./coins { Coin, Measurement }
import ./corrections { Correction, Corrections }
import ./odd { Peers }

// What one photograph shows of one coin, after any turn.
pub data Photo { name: Text, readings: Readings, correction: Correction, is_odd: Bool = false }

// The readings are those in use, after the corrections. The photographs are sorted by name, and
// include any that are set aside.
pub data Review { name: Text, readings: List<Angle>, photos: List<Photo> }

pub fn review(coin: Coin, chosen: Corrections, threshold: Threshold) -> Review {
  sorted = coin.measurements.sorted()
  Review {
    name: coin.name,
    readings: sorted
      .filter(each => chosen.for_photo(each.photo) != :set_aside)
      .map(each => after_any_turn(each, chosen)),
    photos: judged(grouped(sorted, chosen), odd.limit_for(threshold)),
  }
}

pub fn Review.is_corrected(self) -> Bool { @photos.any(photo => photo.correction != :kept) }

pub fn Review.needs_a_look(self, threshold: Threshold) -> Bool {
  @is_corrected()
    or @photos.any(photo => photo.is_odd)
    or (@readings.size > 0 and axis.estimate(@readings, threshold).axis is none)
}

fn after_any_turn(measured: Measurement, chosen: Corrections) -> Angle {
  if chosen.for_photo(measured.photo) == :turned {
    angle.turned(measured.reading, half_turn)
  } else {
    measured.reading
  }
}

fn grouped(sorted: [Measurement], chosen: Corrections) -> List<Photo> {
  sorted.chunks_by(each => each.photo[..]).map(run => Photo {
    name: run[0].photo,
    readings: run.map(each => after_any_turn(each, chosen)),
    correction: chosen.for_photo(run[0].photo),
  })
}

fn judged(take photos: List<Photo>, limit: odd.Limit) -> List<Photo> {
  spans = photos
    .filter(photo => photo.correction != :set_aside)
    .map(photo => arc.shortest(photo.readings))
  peers = Peers(spans, limit)
  for edit photo in photos {
    photo.is_odd = photo.correction != :set_aside and peers.is_odd(arc.shortest(photo.readings))
  }

  photos
}
