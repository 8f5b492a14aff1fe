// Why the order of the rows doesn't change a report, and why a correction is as good as one by
// hand.
part of report

// If a file is accepted, so is any reordering of its rows, and the report is the same.
pub proof fn order_is_ignored(input: [u8], shuffled: [u8], threshold: Threshold) {
  require file_format.is_valid<Angle>(input), file_format.is_reordering(input, shuffled)
  claim write(coins.parse(input), threshold) == write(coins.parse(shuffled), threshold)

  coins.order_is_ignored<Angle>(input, [], shuffled, [])
  measured = coins.parse(input)
  others = coins.parse(shuffled)
  coins.order_is_ignored<Angle>(input, measured, shuffled, others)
  alike_coin_rows(measured, others, threshold)
}

// That goes for a report on photographs too, whatever is corrected.
pub proof fn order_is_ignored_with_photos(
  input: [u8],
  shuffled: [u8],
  chosen: Corrections,
  threshold: Threshold,
) {
  require file_format.is_valid<Measurement>(input), file_format.is_reordering(input, shuffled)
  claim chosen.are_all_in(coins.parse_with_photos(input))
    == chosen.are_all_in(coins.parse_with_photos(shuffled))
  claim write_with_photos(
    photos.review_all(coins.parse_with_photos(input), chosen, threshold),
    threshold,
  )
    == write_with_photos(
      photos.review_all(coins.parse_with_photos(shuffled), chosen, threshold),
      threshold,
    )

  measured = coins.parse_with_photos(input)
  others = coins.parse_with_photos(shuffled)
  coins.order_is_ignored<Measurement>(input, measured, shuffled, others)
  alike_reviews(measured, others, chosen, threshold)
  alike_photo_names(measured, others, chosen)
}

// A corrected coin gets the cells that it would from a file that was corrected by hand, apart from
// the mark. It has no readings just if that file has lost the coin.
pub proof fn same_as_by_hand(
  input: [u8],
  edited: [u8],
  coin: Coin<Measurement>,
  chosen: Corrections,
  threshold: Threshold,
) {
  require file_format.is_valid<Measurement>(input), file_format.is_valid<Angle>(edited)
  require file_format.entries_in<Angle>(edited)
    == photos.edited_by_hand(file_format.entries_in<Measurement>(input), chosen)
  require coins.parse_with_photos(input).has(coin)

  spec review = photos.review(coin, chosen, threshold)
  spec cells = reviewed_row(review, threshold)
  claim (review.readings.size > 0) == any other in coins.parse(edited) { other.name == coin.name }
  claim every other in coins.parse(edited) {
    if other.name == coin.name {
      plain = coin_row(other, threshold)
      cells[..4] == plain[..4]
        and (cells[4] == plain[4] or cells[4] == plain[4].bytes + " (corrected)".bytes)
    }
  }

  coin_has_readings(coin.name, coins.parse(edited), file_format.entries_in<Angle>(edited))
  photos.each_coin_is_edited(coin.name, file_format.entries_in<Measurement>(input), chosen)
  prove is_permutation(
    review.readings,
    coins.readings_of(coin.name, file_format.entries_in<Angle>(edited)),
  )
  prove every other in coins.parse(edited) {
    if other.name == coin.name {
      review.readings.size > 0
        and summarize(review.readings, threshold) == summarize(other.readings, threshold)
    }
  } by {
    axis.order_is_ignored(review.readings, other.readings, threshold)
  }
}

proof fn alike_coin_rows(measured: [Coin<Angle>], others: [Coin<Angle>], threshold: Threshold) {
  require coins.are_alike(measured, others)
  claim coin_rows(measured, threshold) == coin_rows(others, threshold)

  left = coin_rows(measured, threshold)
  right = coin_rows(others, threshold)
  prove every at in 0..measured.size { left[at + 1] == right[at + 1] } by {
    axis.order_is_ignored(measured[at].readings, others[at].readings, threshold)
  }
}

proof fn alike_reviews(
  measured: [Coin<Measurement>],
  others: [Coin<Measurement>],
  chosen: Corrections,
  threshold: Threshold,
) {
  require coins.are_alike(measured, others)
  claim photos.review_all(measured, chosen, threshold)
    == photos.review_all(others, chosen, threshold)

  left = photos.review_all(measured, chosen, threshold)
  right = photos.review_all(others, chosen, threshold)
  prove every at in 0..measured.size { left[at] == right[at] } by {
    photos.order_is_ignored(measured[at], others[at], chosen, threshold)
  }
}

proof fn alike_photo_names(
  measured: [Coin<Measurement>],
  others: [Coin<Measurement>],
  chosen: Corrections,
) {
  require coins.are_alike(measured, others)
  claim chosen.are_all_in(measured) == chosen.are_all_in(others)
}

proof fn coin_has_readings(
  name: [u8],
  measured: [Coin<Angle>],
  entries: [file_format.Entry<Angle>],
) {
  require coins.are_grouped(measured, entries)
  claim (coins.readings_of(name, entries).size > 0) == any coin in measured { coin.name == name }
}
