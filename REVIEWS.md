# Reviews

## 2027-01-06, of 812d47e

**No bug found.**

### What was tried, on the built program
- 3,000 generated files against a separate model in exact fractions, which compares every pair of
  photographs. They had ties and spreads that the 20th place decides, readings across twelve,
  corrections, shuffled rows and options, and names with long numbers, leading zeros, quotes and other
  scripts. Both tables, their order, and the printed threshold and limit matched every time.
- Odd files: byte-order marks, UTF-16, mixed line ends, stray quotes, invisible and control characters,
  numbers at and past the limits, a file twice over, one cut short, one behind a link, and the report
  piped back in.
- Odd options: repeated and different thresholds, and photographs named `x,y`, `-p`, `--photos`, nothing,
  or with bytes that aren't UTF-8. Closed input, and a full disk.
- Size: a million coins, photographs, columns or accents on one letter, a reading of 20 million digits,
  and 50,000 corrections. The worst took 2.3 s, and the largest 600 MB.

### For the owner to decide
Each of these exits with 0. Most follow a rule in README.md or NOTES.md, but could put a wrong hour in
a catalog. Rows are written as `coin,degrees`, unless it says otherwise.

1. **Should the report warn of names that are nearly the same?** `H-2,1` and `H‑2,181`, the second with
   a word processor's no-break hyphen (U+2011), look like one ambiguous coin. They're listed as two, at
   12 and 6 o'clock. So are `7` and `007`, and `12a` and `12A`. A ditto mark in the column `coin`, once
   a spreadsheet has saved it as `""""`, becomes a coin named `"`, and takes that row's reading.
2. **Should a plain report mark a coin whose readings are far apart?** `a,0` and `a,149` give 2 o'clock,
   which is 60 degrees or more from both. Four readings of 0 and one of 149 give 1 o'clock. Without
   `--photos`, only the spread shows it.
3. **Should a correction be able to name one coin?** If each coin's photographs are just numbered, as in
   the rows `a,1,0`, `a,2,180` and `c,2,30` under `coin,photo,degrees`, then `--photos` lists only a's.
   But `--turn 2` also moves c from 1 to 7 o'clock. The report does mark c as corrected.
4. **Should a last line with no line end get a warning?** If `a,95` and `a,100` are cut short at `a,10`,
   the hour is 2 and not 3. Many whole files end without one too, so it can't simply be refused.
5. **Should a quoted cell with a lone CR, the old Mac line end, be refused?** With
   `printf 'coin,degrees,note\na,1,"\ra,181,"\na,2,x\n'`, the two ditto marks swallow the 181, and the coin
   gets 12 o'clock from two readings. With an LF in place of that CR, the file is refused. This goes
   against the aim of rule 7 in NOTES.md. It isn't counted as a bug because it takes a file of mixed line
   ends with every lone CR between the two quotes: one anywhere outside quotes stops the run.
