// What stays true as the table of photographs grows.
part of report

proof fn one_more_review(reviews: [Review], at: Int, threshold: Threshold) {
  require 0 <= at < reviews.size
  claim listed(reviews[..at + 1], threshold)
    == listed(reviews[..at], threshold)
      + if reviews[at].is_listed(threshold) { lines_of(reviews[at]) } else { [] }
}

proof fn more_photos(
  cells: [List<Text>],
  lines: [Line],
  added: [List<Text>],
  more: [Line],
  threshold: Threshold,
) {
  require shows_photos(cells, lines, threshold), shows_photos(added, more, threshold)
  claim shows_photos(cells + added, lines + more, threshold)
}
