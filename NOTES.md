# Notes

## Rules that must always hold
1. The average lies among the readings on the circle: 359 and 1 give twelve o'clock, never six.
2. A coin with two nearly opposite readings gets no hour, however many of the others agree.
3. A coin whose readings agree gets the hour that's nearest to their average, or the clockwise one at
   exactly halfway. No rounding makes or breaks a tie.
4. The printed numbers never contradict the verdict. An average is in the hour beside it, and a spread
   reaches the printed threshold exactly when the coin is ambiguous.
5. Neither the order of the rows nor that of the options changes the report.
6. No reading is lost or guessed at, even between stray quotes, whatever the line ends are. The first
   line with a mistake stops the run and is named, even if its photograph is set aside, and no coin
   is reported.
7. No reading is turned or left out unless the user named its photograph, however odd it is. The
   report shows every correction.
8. A corrected coin gets exactly the numbers and the hour that it would get if those corrections were
   made in the file by hand.
9. Of two names that differ only in one number, the one with the smaller number is listed first.

## Other rules
These are the ones that neither SPEC.md nor README.md gives.

### Rows
- A wholly blank row is skipped, even if it's quoted across lines. Any other row needs a name, a
  reading and as many cells as the first.
- The headings may be in any case and any position, but each that's used has to appear just once.
- A negative reading is counterclockwise, and 360 is the same as 0.
- A reading with an exponent, a decimal comma or a degree sign is refused. Zeros past the 20th place
  are accepted.
- A file with no readings is refused.

### Names
- Case matters in a name, since `12a` and `12A` may be two catalog entries. Spaces around it, and
  whether an accent was typed as one character or two, don't.
- Any run of spaces or tabs in a name, including no-break and thin spaces, counts as one plain space.
- Control characters, and those that Unicode calls ignorable, are dropped from a name or a heading,
  since they can't be seen. They include soft hyphens, direction marks, variation selectors and
  joiners, so a Persian or Indic name is printed without its joiners. A name with nothing left is no
  name.
- Photographs' names, in the file and in the options, follow the same rules as coins' names. But only
  the file is checked for ditto marks, so `--turn '"'` is refused as a photograph that's in no row.

### Refusals
- Lines are numbered by their LFs, so a lone CR doesn't start a new number. A quote that's open at an
  LF, a CR or the end of the file gets one message, for its own line, whatever comes after it.
- A line that isn't UTF-8 is refused for that, whatever else is wrong with it. A wrong first row above
  it is refused first, but having no readings above it is no mistake.
- A photograph that's both turned and set aside is refused before the file is read. One that's in no
  row is refused only if the file has no mistake. Either refusal lists every such name, as tidied,
  and character by character, so `10` comes before `2` there.

### The report
- A coin with one reading gets an hour, and a spread of 0.
- Scattered readings, such as 0, 120 and 240, are ambiguous too, though no two are opposite.
- A photograph is judged for each coin alone, after the corrections. One that's set aside is never
  odd. One whose own spread reaches the limit disagrees with all the others.
- Naming a photograph twice counts once, so two turns don't cancel out.
- If a name in a table has over 200 characters, that table's columns aren't lined up, and its cells
  are two spaces apart.
