// Writes the tables of results, and the rules that they follow.
import unicode
import ./angle { Angle }
import ./arc { Readings }
import ./axis { Threshold }
import ./coins { Coin }
import ./corrections { Correction, Corrections }
import ./file_format
import ./hour
import ./odd
import ./photos { Photo, Review }
import ./reading { Measurement }

part proofs/report

// Every average has this many decimal places, and a spread has at least as many.
const usual_places = 2

const coin_headings: List<Text> = ["coin", "readings", "average", "spread", "hour"]
const coin_alignments: [unicode.Align] = [:left, :right, :right, :right, :left]
const photo_headings: List<Text> = ["coin", "photo", "readings", "average", "spread", "note"]
const photo_alignments: [unicode.Align] = [:left, :left, :right, :right, :right, :left]

// A table with a longer name than this is too wide for a screen, even if it's lined up.
const max_aligned_chars = 200

pub fn write(measured: [Coin<Angle>], threshold: Threshold) -> Text {
  // The report is the whole table, and then the rules.
  claim any laid_out(cells, _) returned lines {
    cells == coin_rows(measured, threshold) and result == lines + "\n" + legend(threshold)
  }

  laid_out(coin_rows(measured, threshold), coin_alignments) + "\n" + legend(threshold)
}

pub fn write_with_photos(reviews: [Review], threshold: Threshold) -> Text {
  // The report is both whole tables, and then the rules.
  spec listed_rows = photo_rows(reviews, threshold)
  claim result
    == laid_out(reviewed_rows(reviews, threshold), coin_alignments)
      + "\n"
      + (if listed_rows == [photo_headings] {
        "No photograph is odd.\n"
      } else {
        laid_out(listed_rows, photo_alignments)
      })
      + "\n"
      + legend(threshold)
      + odd_rule(threshold)

  coin_table = laid_out(reviewed_rows(reviews, threshold), coin_alignments)
  lines = photo_rows(reviews, threshold)
  photo_table = if lines.size > 1 {
    laid_out(lines, photo_alignments)
  } else {
    "No photograph is odd.\n"
  }

  coin_table + "\n" + photo_table + "\n" + legend(threshold) + odd_rule(threshold)
}

// Padding every row to one very long name would take far more memory than the file does.
fn laid_out(cells: [List<Text>], alignments: [unicode.Align]) -> Text {
  // Either way, every row is printed, once and in order.
  claim result == unicode.format_table(cells, alignments)
    or result == cells.map(line => unicode.format_table([line], alignments)).join("")

  if cells.all(line => line.all(cell => cell.char_count() <= max_aligned_chars)) {
    unicode.format_table(cells, alignments)
  } else {
    cells.map(line => unicode.format_table([line], alignments)).join("")
  }
}

// What's printed of a set of readings, whether they're a coin's or one photograph's. The verdict is
// the hour, or why there isn't one.
data Summary { count: Text, average: Text, spread: Text, verdict: Text }

fn summarize(readings: Readings, threshold: Threshold) -> Summary {
  claim shows_numbers(result.count, result.average, result.spread, readings, threshold)
  claim result.verdict == verdict_text(readings, threshold)

  estimate = axis.estimate(readings, threshold)

  // An average is rounded down, since the nearest would print 14.999 as 15.00 beside twelve
  // o'clock, against the tie rule.
  average = estimate.axis.map(found => angle.format_down(found.average, usual_places)) else "-"

  // With fewer places than the threshold, a spread that reaches it could be printed below it.
  spread = angle.format_down(estimate.spread, max(usual_places, angle.places_in(threshold)))
  verdict = match estimate.axis {
    none => "ambiguous"
    some(found) if found.is_tie => "{found.hour} (tie)"
    some(found) => "{found.hour}"
  }

  Summary { count: "{readings.size}", average, spread, verdict }
}

spec fn shows_numbers(
  count: [u8],
  average: [u8],
  spread: [u8],
  readings: Readings,
  threshold: Threshold,
) -> Bool {
  estimate = axis.estimate(readings, threshold)
  count == signed_decimal(readings.size)
    and average
      == (if estimate.axis is some(found) { two_places(found.average) } else { "-".bytes })
    and spread == spread_text(estimate.spread, threshold)
}

spec fn two_places(amount: Angle) -> [u8] { fixed_point_text(amount * 100 / angle.degree, 2) }

spec fn spread_text(spread: Angle, threshold: Threshold) -> [u8] {
  places = max(2, angle.places_in(threshold))
  fixed_point_text(spread / pow10(angle.max_places - places), places)
}

spec fn verdict_text(readings: Readings, threshold: Threshold) -> [u8] {
  match axis.estimate(readings, threshold).axis {
    none => "ambiguous".bytes
    some(found) => signed_decimal(found.hour) + if found.is_tie { " (tie)".bytes } else { [] }
  }
}

fn coin_rows(measured: [Coin<Angle>], threshold: Threshold) -> List<List<Text>> {
  claim result.size == measured.size + 1
  claim result[0] == coin_headings
  claim every at, coin in measured { shows_coin(result[at + 1], coin, threshold) }

  var all: List<List<Text>> = [coin_headings]
  for coin in measured { all.push(coin_row(coin, threshold)) }
  all
}

// The five cells are the coin's name, its numbers and its verdict.
spec fn shows_coin(cells: [Text], coin: Coin<Angle>, threshold: Threshold) -> Bool {
  opaque
  cells.size == 5
    and cells[0] == coin.name
    and shows_numbers(cells[1], cells[2], cells[3], coin.readings, threshold)
    and cells[4] == verdict_text(coin.readings, threshold)
}

fn coin_row(coin: Coin<Angle>, threshold: Threshold) -> List<Text> {
  claim shows_coin(result, coin, threshold)

  // A reader sees no hour beside two readings that are the threshold or more apart.
  claim every a in coin.readings {
    every b in coin.readings {
      if angle.offset(a, b).abs() >= threshold { result[4] == "ambiguous" }
    }
  }

  // Read back as a number, the printed average is in the printed hour, and a tie is printed as
  // exactly halfway.
  claim every printed: Angle {
    if angle.spells(result[2], printed) {
      result[4] == "{hour.nearest(printed)}"
        or (result[4] == "{hour.nearest(printed)} (tie)" and hour.is_halfway(printed))
    }
  }

  // Read back as a number, the printed spread reaches the threshold just if the coin is ambiguous.
  claim every printed: Angle {
    if angle.spells(result[3], printed) { (printed >= threshold) == (result[4] == "ambiguous") }
  }

  Summary { count, average, spread, verdict } = summarize(coin.readings, threshold)
  [coin.name, count, average, spread, verdict]
}

// The table of coins, after the corrections.
fn reviewed_rows(reviews: [Review], threshold: Threshold) -> List<List<Text>> {
  claim result.size == reviews.size + 1
  claim result[0] == coin_headings
  claim every at, review in reviews { result[at + 1] == reviewed_row(review, threshold) }

  var all: List<List<Text>> = [coin_headings]
  for review in reviews { all.push(reviewed_row(review, threshold)) }
  all
}

fn reviewed_row(review: Review, threshold: Threshold) -> List<Text> {
  spec mark = if review.is_corrected() { " (corrected)".bytes } else { [] }
  claim result.size == 5 and result[0] == review.name
  claim if review.readings.size == 0 {
    result[1..4] == ["0", "-", "-"] and result[4] == "none".bytes + mark
  } else {
    shows_numbers(result[1], result[2], result[3], review.readings, threshold)
      and result[4] == verdict_text(review.readings, threshold) + mark
  }

  Summary { count, average, spread, verdict } = if review.readings.is_empty() {
    Summary { count: "0", average: "-", spread: "-", verdict: "none" }
  } else {
    summarize(review.readings, threshold)
  }

  marked = if review.is_corrected() { "{verdict} (corrected)" } else { verdict }
  [review.name, count, average, spread, marked]
}

fn photo_rows(reviews: [Review], threshold: Threshold) -> List<List<Text>> {
  claim result.size > 0 and result[0] == photo_headings
  claim shows_photos(result[1..], listed(reviews, threshold), threshold)

  var all: List<List<Text>> = [photo_headings]
  for done, review in reviews {
    invariant shows_photos(all[1..], listed(reviews[..done], threshold), threshold)

    if review.needs_a_look(threshold) {
      all.append(review.photos.map(photo => photo_row(review.name, photo, threshold)))
    }
  }

  all
}

spec data Line { review: Review, photo: Photo }

// Every photograph of each coin that needs a look, in order.
spec fn listed(reviews: [Review], threshold: Threshold) -> [Line] {
  reviews.filter(review => review.is_listed(threshold)).flat_map(review => lines_of(review))
}

spec fn lines_of(review: Review) -> [Line] { review.photos.map(photo => Line { review, photo }) }

spec fn shows_photos(cells: [List<Text>], lines: [Line], threshold: Threshold) -> Bool {
  cells.size == lines.size and every at, line in lines {
    shows_photo(cells[at], line.review.name, line.photo, threshold)
  }
}

// The six cells are the two names, the photograph's own numbers, and its note.
spec fn shows_photo(cells: [Text], coin_name: [u8], photo: Photo, threshold: Threshold) -> Bool {
  opaque
  cells.size == 6
    and cells[0] == coin_name
    and cells[1] == photo.name
    and shows_numbers(cells[2], cells[3], cells[4], photo.readings, threshold)
    and match photo.correction {
      :kept => cells[5] == if photo.is_odd { "odd" } else { "-" }
      :turned => cells[5] == if photo.is_odd { "turned, odd" } else { "turned" }
      :set_aside => cells[5] == "set aside"
    }
}

fn photo_row(coin_name: Str, photo: Photo, threshold: Threshold) -> List<Text> {
  claim shows_photo(result, coin_name, photo, threshold)

  Summary { count, average, spread, .. } = summarize(photo.readings, threshold)
  [coin_name, photo.name, count, average, spread, note(photo.correction, photo.is_odd)]
}

table note(correction: Correction, is_odd: Bool) -> Str {
  :kept      | false => "-"
  :kept      | true  => "odd"
  :turned    | false => "turned"
  :turned    | true  => "turned, odd"
  :set_aside | _     => "set aside"
}

fn legend(threshold: Threshold) -> Text {
  """
    Angles are in clockwise degrees, and are printed rounded down.
    Spread: the shortest arc that holds all of a coin's readings.
    Ambiguous: a coin with a spread of {angle.format(threshold)} or more gets no hour.
    Tie rule: an average exactly halfway takes the clockwise hour (15 is 1, 345 is 12).

    """
}

fn odd_rule(threshold: Threshold) -> Text {
  limit = angle.format(odd.limit_for(threshold))
  "Odd: a photograph that disagrees, by {limit} or more, with itself or with most of the coin's others.\n"
}
