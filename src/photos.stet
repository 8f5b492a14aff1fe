// Sorts a coin's readings into its photographs, and judges each one.
import ./arc { Readings }
import ./axis { Threshold }
import ./coins { Coin, Measurement }
import ./odd { Peers }

// What one photograph shows of one coin.
pub data Photo { name: Text, readings: Readings, is_odd: Bool = false }

// The photographs are sorted by name.
pub data Review { name: Text, readings: Readings, photos: List<Photo> }

pub fn review(coin: Coin, threshold: Threshold) -> Review {
  photos = judged(grouped(coin.measurements.sorted()), odd.limit_for(threshold))
  Review { name: coin.name, readings: coin.readings, photos }
}

pub fn Review.needs_a_look(self, threshold: Threshold) -> Bool {
  @photos.any(photo => photo.is_odd) or axis.estimate(@readings, threshold).axis is none
}

fn grouped(sorted: [Measurement]) -> List<Photo> {
  sorted
    .chunks_by(each => each.photo[..])
    .map(run => Photo { name: run[0].photo, readings: run.map(each => each.reading) })
}

fn judged(take photos: List<Photo>, limit: odd.Limit) -> List<Photo> {
  peers = Peers(photos.map(photo => arc.shortest(photo.readings)), limit)
  for edit photo in photos { photo.is_odd = peers.is_odd(arc.shortest(photo.readings)) }
  photos
}
