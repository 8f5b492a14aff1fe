# Notes

## Open questions
- **Should a blank row that runs over several lines be refused?** A line with just `"`, and then
  another like it, is one row in CSV, whose only cell holds a line break. No reading can be in it, so
  it's skipped as blank. The other choice is to say that a quote isn't closed on the first of them.

## Rules that must always hold
1. The average lies among my readings on the circle: 359 and 1 give twelve o'clock, never six.
2. A coin with two nearly opposite readings gets no hour, however many of the others agree.
3. A coin whose readings agree gets the hour that's nearest to their average.
4. An average exactly halfway between two hours gets the clockwise one, and no rounding makes or
   breaks a tie.
5. Neither the order of the rows nor that of the options changes the report.
6. The printed average never contradicts the printed hour.
7. No reading is lost or guessed at: a row that can't be read stops the run, and is named, even if
   its photograph is set aside.
8. A corrected coin gets exactly the numbers and the hour that it would get if I made those
   corrections in the file by hand.
9. No reading is turned or left out unless I named its photograph, and the report shows every
   correction.
10. Being odd never changes a coin's result.
11. Of two names that differ only in one number, the one with the smaller number is listed first.
12. Where a coin or a photograph is listed never changes its cells. `7` and `007` are two names.
13. Stray quotes never lose a reading, whatever the line ends are.
14. A refusal that names a line names the first one with a mistake.
15. A coin's printed spread reaches the printed threshold exactly when it's ambiguous.

## Other rules
- The average is the ordinary mean along the shortest arc that holds the readings, and not the sum
  of their vectors. Four readings of 0 and one of 149 give 29.8 and one o'clock.
- A reading beyond one turn is a mistake, since 1800 is more likely 180.0 than five turns.
- An ambiguous coin shows no average.
- A note that runs over several lines is refused, even if it's quoted correctly. A lone CR counts as a
  line break there.
- Photographs' names, in the file and in the options, follow the same rules as coins' names.
- Both tables list names as a catalog does. From the left, two runs of the digits 0 to 9 are compared
  as whole numbers, however long, and anything else character by character. A name that runs out
  first comes first. Leading zeros only count if nothing else does, so `7a` comes before `07b`.
- Two different thresholds are a wrong option in every run. The same value twice counts once.
- Case matters in a coin's name, since `12a` and `12A` may be two catalog entries. Spaces around it,
  and whether an accent was typed as one character or two, don't.
- Control characters, and those that Unicode calls ignorable, are dropped from a name or a heading,
  since they can't be seen. They include soft hyphens, direction marks, variation selectors and
  joiners, so a Persian or Indic name is printed without its joiners. A name with nothing left is no
  name.
- A ditto mark is refused, and never filled in from the row above. Only the file's names are checked
  for that, so `--turn '"'` is refused as a photograph that's in no row.
- Any run of spaces or tabs in a name, including no-break and thin spaces, counts as one plain space.
- The headings may be in any case and any position, but each has to appear just once. `photo` is
  only looked for with `--photos`, `--turn` or `--set-aside`, and every row then needs a name there.
- Blank rows are skipped. Any other row needs a name, a reading and as many cells as the first.
- A negative reading is counterclockwise, and 360 is the same as 0.
- A reading with an exponent, a decimal comma, a degree sign or a nonzero digit past the 20th place
  is refused.
- The first mistake in the file stops the run, and no coin is reported. So does a file with no
  readings.
- Lines are numbered by their LFs, so a lone CR doesn't start a new number. A quote that's open at an
  LF, a CR or the end of the file gets one message, for its own line, whatever comes after it.
- A line that isn't UTF-8 is refused for that, whatever else is wrong with it. A wrong first row above
  it is refused first, but having no readings above it is no mistake.
- A coin with one reading gets an hour, and a spread of 0.
- Scattered readings, such as 0, 120 and 240, are ambiguous too, though no two are opposite.
- If a name in a table has over 200 characters, that table's columns aren't lined up, and its cells
  are two spaces apart.
- A photograph is judged for each coin alone, after the corrections. One that's set aside is never
  odd, and doesn't count among the others. One whose own spread reaches the limit does count, and
  disagrees with them all.
- Naming a photograph twice counts once, so two turns don't cancel out.
- A photograph that's both turned and set aside is refused before the file is read. One that's in no
  row is refused only if the file has no mistake. Either refusal lists every such name, as tidied,
  and character by character, so `10` comes before `2` there.
