// The lemmas behind the claims about a report on photographs.
part of report

proof fn one_more_review(reviews: [Review], at: Int, threshold: Threshold) {
  require 0 <= at < reviews.size
  claim listed(reviews[..at + 1], threshold)
    == listed(reviews[..at], threshold)
      + if reviews[at].is_listed(threshold) { lines_of(reviews[at]) } else { [] }
}

proof fn more_photos(
  cells: [List<Text>],
  lines: [Line],
  added: [List<Text>],
  more: [Line],
  threshold: Threshold,
) {
  require shows_photos(cells, lines, threshold), shows_photos(added, more, threshold)
  claim shows_photos(cells + added, lines + more, threshold)
}

proof fn alike_reviews(
  measured: [Coin],
  others: [Coin],
  chosen: Corrections,
  threshold: Threshold,
) {
  require coins.are_alike(measured, others)
  claim photos.review_all(measured, chosen, threshold)
    == photos.review_all(others, chosen, threshold)

  left = photos.review_all(measured, chosen, threshold)
  right = photos.review_all(others, chosen, threshold)
  prove every at in 0..measured.size { left[at] == right[at] } by {
    photos.order_is_ignored(measured[at], others[at], chosen, threshold)
  }
}

proof fn alike_photo_names(measured: [Coin], others: [Coin], chosen: Corrections) {
  require coins.are_alike(measured, others)
  claim chosen.are_all_in(measured) == chosen.are_all_in(others)
}

proof fn coin_has_readings(name: [u8], measured: [Coin], entries: [coins.Entry]) {
  require coins.are_grouped(measured, entries)
  claim (coins.readings_of(name, entries).size > 0) == any coin in measured { coin.name == name }
}
