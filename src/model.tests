// Works out a coin's line of the report by trying everything, with none of the program's code.

// An angle is a count of the twentieth decimal place.
pub const degree: i128 = 100_000_000_000_000_000_000
const turn: i128 = 360 * degree

// The line has single spaces between its cells.
pub fn line(name: Str, readings: [i128], threshold: i128) -> Text {
  // Cut the circle at every reading, and keep the cut that leaves them closest together.
  var straight = List<i128>(), spread = turn
  for cut in readings.map(reading => reading.floor_mod(turn)) {
    unrolled = readings.map(reading => cut + (reading - cut).floor_mod(turn)).sorted()
    width = unrolled[unrolled.size - 1] - unrolled[0]
    if width < spread {
      spread = width
      straight = unrolled
    }
  }

  count = readings.size
  if spread >= threshold { return "{name} {count} - {two_places(spread)} ambiguous" }

  // The readings may reach into a second turn, so try the hour marks of two.
  total: i128 = straight.sum()
  distances = List.filled_by(25, mark => (degree * 30 * mark * count - total).abs())
  least = distances.min() else panic("there are marks")
  mark = distances.find_last_where(distance => distance == least) else panic("one is nearest")
  tie = if distances.count(distance => distance == least) == 2 { " (tie)" } else { "" }
  average = total / count % turn
  "{name} {count} {two_places(average)} {two_places(spread)} {(mark + 11) % 12 + 1}{tie}"
}

pub fn is_odd(photos: [List<i128>], at: Size, threshold: i128) -> Bool {
  limit = min(30 * degree, threshold)
  others = photos[..at] + photos[at + 1..]
  disagreeing = others.count(other => spread_of(photos[at] + other) >= limit)
  spread_of(photos[at]) >= limit or disagreeing > others.size / 2
}

fn spread_of(readings: [i128]) -> i128 {
  widths = readings.filter_map(cut => readings.map(each => (each - cut).floor_mod(turn)).max())
  widths.min() else panic("there are readings")
}

// Writes an amount in degrees, with all twenty places.
pub fn in_full(amount: i128) -> Text {
  digits = "{amount.abs()}".pad_start(21, '0')
  sign = if amount < 0 { "-" } else { "" }
  "{sign}{digits.first_bytes(digits.size - 20)}.{digits.last_bytes(20)}"
}

// Writes it with no more places than it takes.
pub fn in_short(amount: i128) -> Text {
  var text = in_full(amount)
  while text.ends_with("0") { _ = text.pop() }
  text.trim_suffix(".")
}

fn two_places(amount: i128) -> Text {
  text = in_full(amount)
  text.first_bytes(text.size - 18)
}
