# Notes

## Open questions
- **Which average is meant?** The spec only says that it must respect the circle. The program takes
  the ordinary mean along the shortest arc that holds the readings, because that can be worked out
  exactly, so a tie is really a tie. Statistics packages usually add unit vectors instead. The two
  nearly agree on close readings, and differ on scattered ones: 0, 0 and 90 give 30 here, and 26.57
  there.
- **Is a reading beyond one turn a mistake?** The program takes it for one, since 1800 is more
  likely 180.0 without its point than five turns. Readings from -360 to 360 are accepted.
- **Should an ambiguous coin show an average?** It shows none, since the average of opposite
  readings points where no photograph did.

## Rules that must always hold
1. The average lies among my readings on the circle: 359 and 1 give twelve o'clock, never six.
2. A coin with two nearly opposite readings gets no hour, however many of the others agree.
3. A coin whose readings agree gets the hour that's nearest to their average.
4. An average exactly halfway between two hours gets the clockwise one, and no rounding makes or
   breaks a tie.
5. The order of my readings never changes the result.
6. The printed average never contradicts the printed hour.
7. No reading is dropped or guessed at: a row that can't be read stops the run, and is named.
