// The lemmas behind the claims about a report on photographs.
part of report

proof fn alike_reviews(
  measured: [Coin<Measurement>],
  others: [Coin<Measurement>],
  chosen: Corrections,
  threshold: Threshold,
) {
  require coins.are_alike(measured, others)
  claim photos.review_all(measured, chosen, threshold)
    == photos.review_all(others, chosen, threshold)

  left = photos.review_all(measured, chosen, threshold)
  right = photos.review_all(others, chosen, threshold)
  prove every at in 0..measured.size { left[at] == right[at] } by {
    photos.order_is_ignored(measured[at], others[at], chosen, threshold)
  }
}

proof fn alike_photo_names(
  measured: [Coin<Measurement>],
  others: [Coin<Measurement>],
  chosen: Corrections,
) {
  require coins.are_alike(measured, others)
  claim chosen.are_all_in(measured) == chosen.are_all_in(others)
}

proof fn coin_has_readings(
  name: [u8],
  measured: [Coin<Angle>],
  entries: [file_format.Entry<Angle>],
) {
  require coins.are_grouped(measured, entries)
  claim (coins.readings_of(name, entries).size > 0) == any coin in measured { coin.name == name }
}
