# Reviews

## 2027-01-06, of 812d47e

**No bug found.**

### What was tried, on the built program
- 3,000 generated files against a separate model in exact fractions, which compares every pair of
  photographs. They had ties and spreads that the 20th place decides, readings across twelve,
  corrections, shuffled rows and options, and names with long numbers, leading zeros, quotes and other
  scripts. Both tables, their order, and the printed threshold and limit matched every time.
- Odd files: byte-order marks, UTF-16, mixed line ends, stray quotes, invisible and control characters,
  numbers at and past the limits, a file twice over, one cut short, one behind a link, and the report
  piped back in.
- Odd options: repeated and different thresholds, and photographs named `x,y`, `-p`, `--photos`, nothing,
  or with bytes that aren't UTF-8. Closed input, and a full disk.
- Size: a million coins, photographs, columns or accents on one letter, a reading of 20 million digits,
  and 50,000 corrections. The worst took 2.3 s, and the largest 600 MB.

### For the owner to decide
Each of these exits with 0. Most follow a rule in README.md or NOTES.md, but could put a wrong hour in
a catalog. Rows are written as `coin,degrees`, unless it says otherwise.

1. **Should the report warn of names that are nearly the same?** `H-2,1` and `H‑2,181`, the second with
   a word processor's no-break hyphen (U+2011), look like one ambiguous coin. They're listed as two, at
   12 and 6 o'clock. So are `7` and `007`, and `12a` and `12A`. A ditto mark in the column `coin`, once
   a spreadsheet has saved it as `""""`, becomes a coin named `"`, and takes that row's reading.
2. **Should a plain report mark a coin whose readings are far apart?** `a,0` and `a,149` give 2 o'clock,
   which is 60 degrees or more from both. Four readings of 0 and one of 149 give 1 o'clock. Without
   `--photos`, only the spread shows it.
3. **Should a correction be able to name one coin?** If each coin's photographs are just numbered, as in
   the rows `a,1,0`, `a,2,180` and `c,2,30` under `coin,photo,degrees`, then `--photos` lists only a's.
   But `--turn 2` also moves c from 1 to 7 o'clock. The report does mark c as corrected.
4. **Should a last line with no line end get a warning?** If `a,95` and `a,100` are cut short at `a,10`,
   the hour is 2 and not 3. Many whole files end without one too, so it can't simply be refused.
5. **Should a quoted cell with a lone CR, the old Mac line end, be refused?** With
   `printf 'coin,degrees,note\na,1,"\ra,181,"\na,2,x\n'`, the two ditto marks swallow the 181, and the coin
   gets 12 o'clock from two readings. With an LF in place of that CR, the file is refused. This goes
   against the aim of rule 7 in NOTES.md. It isn't counted as a bug because it takes a file of mixed line
   ends with every lone CR between the two quotes: one anywhere outside quotes stops the run.

## 2027-01-06, of 7fd2951

**One small bug found, in a refusal.** No wrong hour and no lost reading.

### The bug: a stray quote is blamed on a later row that has no mistake
```sh
printf 'coin,degrees,note\na,2,"\nb,90,\nc,180,"chipped, bent"\n' | tmp/main
```
Line 2 has a ditto mark as its note. Line 4 has a note with a comma, quoted as README.md allows.

- **The right answer** is exit 1, naming line 2. Each row is one line, and line 2 is the only one that
  can't be read: without its ditto mark, the file is accepted. NOTES.md says that such a row "is named"
  (rule 7), and that "the first mistake in the file stops the run".
- **The program** exits with 1, and says `line 4: there's text after a cell's closing quote`. Line 4 has
  no such text, and line 2 isn't mentioned. With the quoted note on line 5000, it names line 5000, so the
  user has no clue where to look. An unclosed note, such as `"worn`, does the same. It does name line 2
  if no other quote follows, or if the next one is another ditto mark.

### What was tried, on the built program
This review looked where the last one didn't. Apart from the bug, and the cases further down, all was right.
- Refusals: the line that's named after blank rows, CR LF and quotes, a file with two mistakes, escape
  codes in a bad reading, and a list of 40,000 unknown photographs.
- Names: 202,059 with accents or Hangul, each in three equivalent spellings, against Python's Unicode
  tables. Wide and combining characters in a column. Every character but NUL and LF in a name given to
  `--turn`. Only the 128 private-use ones from U+10FE80 to U+10FEFF can't be matched there (exit 2),
  which isn't counted, since no real name has them.
- Input and output: a terminal, a named pipe with a slow writer, non-blocking pipes, a slow reader, a
  folder, odd file names, a limit on the report's size, and a closed or full standard error.
- Options: joined, abbreviated and missing values, two files, and odd ways to write a threshold.
- Size: a name of a million letters at each end and in the middle of sorted and shuffled files, two million
  equal readings, five million blank rows, and 500,000 rows with long URLs as names. The worst took 5.8 s.

### For the owner to decide
These go on from the five above. All but the first exit with 0.

6. **Should a file that isn't UTF-8 be refused with a line number?** One `Nîmes` saved in a Windows
   encoding, as in `printf 'coin,degrees\na,1\nN\356mes,5\n'`, gives only `the input isn't UTF-8 text`, even
   if an earlier row has a mistake too. Rule 7 could be read as asking for the line. It isn't counted as a
   bug, since an encoding is fairly a mistake of the whole file.
7. **Should a reading with another program's rounding error count as a tie?** `a,10` and `a,20` give
   `1 (tie)`, but `a,10` and `a,19.999999999999996` give 12 o'clock. Readings are taken exactly as written,
   by rule 4. But SPEC.md's "tiny arithmetic errors" might include those of the measuring software.
8. **Should `--photos` list a coin whose photographs drift?** Three at 0, 25 and 50 are nearest to 12, 1 and
   2 o'clock, and the outer two disagree. The report gives 1 o'clock and `No photograph is odd.`, since
   none disagrees with more than half of the others.
9. **Is it acceptable that a decimal comma can pass for a note?** Under `coin,degrees,note`, the row
   `a,172,5` is read as 172 with the note `5`. NOTES.md says that a decimal comma is refused, but here a
   missing last cell hides it. The reading is off by less than a degree, which matters only near halfway
   between two hours, or near the threshold.
