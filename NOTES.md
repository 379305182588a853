# Notes

## Open questions
There are none.

## Rules that must always hold
1. Each setting is high in exactly half of the trials, and every pair of settings shows all four
   combinations equally often.
2. Effects that we named as important never share a mask. All settings and suspected pairs are
   important.
3. Every estimate lists all the other settings and pairs that it could be confused with, and no more.
4. An estimate is the mean result where its effect is high, less the mean where it's low, whatever
   order we ran the trials in.
5. We're never told that a study is impossible when some assignment would do.
6. A blank sheet, with a result typed at the end of each row, is accepted. Each row below its heading
   ends in a bare comma, whatever the levels.
7. A run sheet with a missing, repeated or altered trial is refused, and never ranked. `rank`
   describes the trials that the sheet says were run: it takes the masks from the `trial` column and
   the levels, and there's no check code. So swapped headings, or a whole column that follows another
   valid mask, aren't "altered".
8. Every extra column with anything in it is named, and is listed under a mask if and only if it
   follows that mask. It never changes an estimate, its rank, or the settings and pairs that it lists.
9. `advise` shows just the estimates above the line, each with the value, rank and list that `rank`
   gives it.
10. The levels that `advise` prints obey every `--keep`, the prediction is theirs, and no other such
    levels have a better one.
11. With `--height N`, the table has at most N lines below its heading. They're the first ones of the
    whole table, unchanged, and the output always says which ranks were left out.
12. The results are first rounded at the 14th digit of the largest, where an exact half may go either
    way. Every shown mean, estimate, worked-out line and prediction is its exact value, from those
    rounded results, rounded at the last shown digit. There a half goes away from zero.
13. A result is pointed out if and only if it's far, as README.md defines that, and pointing it out
    changes no other line.

## Other rules
### The study and its masks
- A study has from 2 to 65,536 trials. With more trials than combinations of settings, each
  combination is run equally often.
- A study's lines end in LF or CR LF. Any other line break inside one is refused, even in a comment.
- Names and levels match whatever their case and the spaces around them, in a study, a sheet or a
  `--keep`. A study and a `--keep` accept full-width spaces, `｜` and `＊`.
- A name can't have `|`, `*` or `×`, or be `run`, `trial` or `result`.
- A pair can be written with `×`. One that's named twice counts once.
- Among valid assignments, the planner prefers fewer cases of a setting sharing with a pair, then of a
  pair sharing with a suspected one, then of any two pairs sharing. It may miss the very best.
- The masks depend only on the study. `--seed` changes just the order of the runs.

### The sheet
- The sheet puts a `'` before a name or a level that a spreadsheet might run, or change as a number.
  It also marks dates and times such as `3-4`, `MAR12`, `8 am` and `1月2日`. It doesn't mark every
  Japanese date and amount: `¥100`, `R6.1.2` and `H30/4/1` get no `'`. Nor does `220 °C`, or a cell
  whose digits are full-width.
- The sheet starts with a byte-order mark unless it's all ASCII.
- A filled sheet's rows and columns can be in any order. It needn't have a `run` column, or an ending
  on its last line.
- A second `run`, `trial`, `result` or setting's column is refused even if it's blank.
- A row with only a note, such as "Checked by Sato" below the last run, is refused like any other row
  with no trial. The message gives its line.
- `rank` and `advise` read and refuse their files alike. They refuse a study that names a pair which
  shares an important effect's mask on that sheet.
- Extra columns are named in the sheet's order, and come last in an estimate's list, in that order.
  A cell with only spaces is blank.
- An extra column's heading is shown with each run of spaces, line breaks and control characters as
  one space, and none at its ends. Marks that change the direction of text count as control
  characters. If nothing is left, its position from 1 is shown, with no quotes.

### Typed numbers
- A result, or the NUMBER of `--want` or `--line`, is 0, or from 1e-60 to 1e60 in size. So `0e-400` is
  accepted, and `1e-400` is refused.
- In those and a study's `trials`, any digit, `+`, `-`, `.`, `e` or `E` can be in full width.
  Look-alikes, such as `−`, `ー` and `。`, are refused. The `trial` column and the other options'
  numbers are ASCII, and a level such as `２００` doesn't match `200`.
- The NUMBER of `--want` or `--line` isn't rounded. Comparisons and ties go by its exact value, and
  those of the rounded results.

### The ranking
- Every mask but 0 is ranked, even one with no setting or pair. Rank goes by the exact estimate, and
  ties are in order of mask. `rank` has no test of significance.
- There are enough decimals for three digits of the largest estimate, and two of the middle one that
  isn't 0. If every estimate is 0, there are enough for three digits of the mean, or for all it has.
- A number whose shown digits are all 0 has no sign.
- The N of `--height` has no commas, and may have a `+` or zeros before it. It's checked before the
  files are read. If rank 1 doesn't fit, the exit code is still 0.

### The advice
- To work out the line, `advise` drops the sizes above 3.75 times the median size of all estimates.
  The line is 3.5 times the median of the rest. An even count's median is the mean of its middle two.
- Of two tied choices, `advise` takes the one that's low at the study's first setting where they
  differ. So a setting in a used effect is chosen, and counts toward the 24, even if its effects cancel.
- A given line is shown as typed, without any spaces around it. A worked-out line and the prediction
  are shown as the mean is.
- `--want` takes `low` and `high` in lower case only.
- `--want`, `--line` and `--keep` take the next argument as their value, even if it starts with a dash.
- If `--want`, `--line` or `--height` is repeated, only the last is read.
- A `--keep` is refused by name if its setting or level is unknown, or if the setting is kept twice,
  even at the same level.
