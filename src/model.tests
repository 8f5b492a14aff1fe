// Works out the lines of the report by trying everything, with none of the program's code.

// An angle is a count of the twentieth decimal place.
pub const degree: i128 = 100_000_000_000_000_000_000
const turn: i128 = 360 * degree

// The line has single spaces between its cells.
pub fn line(name: Str, readings: [i128], threshold: i128) -> Text {
  // Cut the circle at every reading, and keep the cut that leaves them closest together.
  var straight = List<i128>(), spread = turn
  for cut in readings.map(reading => reading.floor_mod(turn)) {
    unrolled = readings.map(reading => cut + (reading - cut).floor_mod(turn)).sorted()
    width = unrolled[unrolled.size - 1] - unrolled[0]
    if width < spread {
      spread = width
      straight = unrolled
    }
  }

  count = readings.size
  (_, fraction) = in_short(threshold).cut('.')
  shown = cut_to(spread, max(2, (fraction else "").size))
  if spread >= threshold { return "{name} {count} - {shown} ambiguous" }

  // The readings may reach into a second turn, so try the hour marks of two.
  total: i128 = straight.sum()
  distances = List.filled_by(25, mark => (degree * 30 * mark * count - total).abs())
  least = distances.min() else panic("there are marks")
  mark = distances.find_last_where(distance => distance == least) else panic("one is nearest")
  tie = if distances.count(distance => distance == least) == 2 { " (tie)" } else { "" }
  average = total / count % turn
  "{name} {count} {cut_to(average, 2)} {shown} {(mark + 11) % 12 + 1}{tie}"
}

// Whether a catalog lists the first name before the second.
pub fn comes_before(name: Str, other: Str) -> Bool {
  var left = name.char_list(), right = other.char_list()
  while not left.is_empty() and not right.is_empty() {
    if left[0] is '0'..='9' and right[0] is '0'..='9' {
      // Numbers that are padded to one width compare as their digits do.
      width = max(left.size, right.size)
      a = take_digits(edit left).pad_start(width, '0')
      b = take_digits(edit right).pad_start(width, '0')
      if a != b { return a < b }
    } else {
      a = left.remove(0)
      b = right.remove(0)
      if a != b { return a < b }
    }
  }

  if left.is_empty() and right.is_empty() { name < other } else { left.is_empty() }
}

// Each name is listed once.
fn in_catalog_order(names: [Text]) -> List<Text> {
  var distinct = Set.of(names).keys()
  distinct.sort_with((a, b) => comes_before(a, b))
  distinct
}

fn take_digits(edit chars: List<Char>) -> Text {
  var digits = ""
  while chars.first() is some('0'..='9') { digits.push_char(chars.remove(0)) }
  digits
}

pub data Row { coin: Text, photo: Text, reading: i128 }

// What the user would do to the file, in place of giving the options.
pub fn corrected_by_hand(rows: [Row], turned: [Text], set_aside: [Text]) -> List<Row> {
  var edited = rows.filter(row => not set_aside.has(row.photo))
  for edit row in edited {
    if turned.has(row.photo) { row.reading = (row.reading + 180 * degree).floor_mod(turn) }
  }

  edited
}

// The lines of both tables, and the blank one between them.
pub fn tables(rows: [Row], turned: [Text], set_aside: [Text], threshold: i128) -> List<Text> {
  var coin_lines: List<Text> = ["coin readings average spread hour"], listed = List<Text>()
  for coin in in_catalog_order(rows.map(row => row.coin)) {
    measured = rows.filter(row => row.coin == coin)
    in_use = corrected_by_hand(measured, turned, set_aside).map(row => row.reading)
    result = if in_use.is_empty() { "{coin} 0 - - none" } else { line(coin, in_use, threshold) }
    is_corrected = measured.any(row => turned.has(row.photo) or set_aside.has(row.photo))
    coin_lines.push(if is_corrected { "{result} (corrected)" } else { result })

    lines = photo_lines(measured, turned, set_aside, threshold)
    if is_corrected or result.ends_with("ambiguous") or lines.any(each => each.ends_with("odd")) {
      listed.append(lines.map(each => "{coin} {each}"))
    }
  }

  heading = if listed.is_empty() {
    "No photograph is odd."
  } else {
    "coin photo readings average spread note"
  }

  coin_lines + ["", heading] + listed
}

// One coin's lines in the table of photographs, without the coin's name.
fn photo_lines(rows: [Row], turned: [Text], set_aside: [Text], threshold: i128) -> List<Text> {
  names = in_catalog_order(rows.map(row => row.photo))
  judged = names.filter(name => not set_aside.has(name))
  after_turns = corrected_by_hand(rows, turned, [])
  readings = judged.map(name => readings_in(name, after_turns))

  names.map(name => {
    var notes = List<Text>()
    if set_aside.has(name) { notes.push("set aside") }
    if turned.has(name) { notes.push("turned") }
    if judged.find(name) is some(at) and is_odd(readings, at, threshold) { notes.push("odd") }

    numbers = line("-", readings_in(name, after_turns), threshold).words().list()[1..4].join(" ")
    "{name} {numbers} {if notes.is_empty() { "-" } else { notes.join(", ") }}"
  })
}

fn readings_in(photo: Str, rows: [Row]) -> List<i128> {
  rows.filter(row => row.photo == photo).map(row => row.reading)
}

pub fn is_odd(photos: [List<i128>], at: Size, threshold: i128) -> Bool {
  limit = min(30 * degree, threshold)
  others = photos[..at] + photos[at + 1..]
  disagreeing = others.count(other => spread_of(photos[at] + other) >= limit)
  spread_of(photos[at]) >= limit or disagreeing > others.size / 2
}

fn spread_of(readings: [i128]) -> i128 {
  widths = readings.filter_map(cut => readings.map(each => (each - cut).floor_mod(turn)).max())
  widths.min() else panic("there are readings")
}

// Writes an amount in degrees, with all twenty places.
pub fn in_full(amount: i128) -> Text {
  digits = "{amount.abs()}".pad_start(21, '0')
  sign = if amount < 0 { "-" } else { "" }
  "{sign}{digits.first_bytes(digits.size - 20)}.{digits.last_bytes(20)}"
}

// Writes it with no more places than it takes.
pub fn in_short(amount: i128) -> Text {
  var text = in_full(amount)
  while text.ends_with("0") { _ = text.pop() }
  text.trim_suffix(".")
}

fn cut_to(amount: i128, places: Int) -> Text {
  text = in_full(amount)
  text.first_bytes(text.size - 20 + places)
}
