# Notes

## Open questions
- **Which average is meant?** The spec only says that it must respect the circle. The program takes
  the ordinary mean along the shortest arc that holds the readings, because that can be worked out
  exactly, so a tie is really a tie. Statistics packages usually add unit vectors instead. The two
  nearly agree on close readings, and differ on scattered ones: 0, 0 and 90 give 30 here, and 26.57
  there. That can change the hour: four readings of 0 and one of 149 give 29.8 and one o'clock here,
  and 9.3 and twelve there.
- **Is a reading beyond one turn a mistake?** The program takes it for one, since 1800 is more
  likely 180.0 without its point than five turns. Readings from -360 to 360 are accepted.
- **Should an ambiguous coin show an average?** It shows none, since the average of opposite
  readings points where no photograph did.
- **Should names that only look alike be one coin?** Invisible characters and spaces are evened
  out, but a Greek `Α` and a Latin `A`, or `Denarius` and `denarius`, still make two coins. An
  upside-down photograph under the second name then gets an hour of its own. Merging them could
  mix up two real catalog entries. The other choice is to refuse a file that has both.
- **Should a note be allowed to run over several lines?** It's refused, even if it's quoted
  correctly, since it can't be told from a row that's lost between two ditto marks. Allowing it in
  the ignored columns would let ditto marks there drop a reading silently.

## Rules that must always hold
1. The average lies among my readings on the circle: 359 and 1 give twelve o'clock, never six.
2. A coin with two nearly opposite readings gets no hour, however many of the others agree.
3. A coin whose readings agree gets the hour that's nearest to their average.
4. An average exactly halfway between two hours gets the clockwise one, and no rounding makes or
   breaks a tie.
5. The order of my readings never changes the result.
6. The printed average never contradicts the printed hour.
7. No reading is dropped or guessed at: a row that can't be read stops the run, and is named.

## Other rules
- Coins are listed by name, character by character, so `Z` comes before `a`, and `10` before `2`.
- Case matters in a coin's name, since `12a` and `12A` may be two catalog entries. Spaces around it,
  and whether an accent was typed as one character or two, don't.
- Control characters, and those that Unicode calls ignorable, are dropped from a name or a heading,
  since they can't be seen. They include soft hyphens, direction marks, variation selectors and
  joiners, so a Persian or Indic name is printed without its joiners. A name with nothing left is no
  name.
- Any run of spaces or tabs in a name, including no-break and thin spaces, counts as one plain space.
- The two headings may be in any case and any position, but each has to appear just once.
- Blank rows are skipped. Any other row needs a name, a reading and as many cells as the first.
- A negative reading is counterclockwise, and 360 is the same as 0.
- A reading with an exponent, a decimal comma, a degree sign or a nonzero digit past the 20th place
  is refused.
- The first mistake in the file stops the run, and no coin is reported. So does a file with no
  readings.
- A coin with one reading gets an hour, and a spread of 0.
- Scattered readings, such as 0, 120 and 240, are ambiguous too, though no two are opposite.
- If a name has over 200 characters, the columns aren't lined up, and cells are two spaces apart.
