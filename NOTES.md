# Notes

## Open questions
- Should a result that's exactly halfway at its 14th digit also go away from zero? Rule 15 starts from
  the rounded results, so their rounding was left as it was. It's done in floating point, and such a
  half can go either way: 2.62182643298145 goes down, and 2.92253198144885 goes up. It takes a result
  with digits past the 14th of the largest.

## Rules that must always hold
1. Each setting is high in exactly half of the trials.
2. Every pair of settings shows all four combinations equally often.
3. Effects that we named as important never share a mask. All settings and suspected pairs are
   important.
4. Every estimate lists all the other settings and pairs that it could be confused with, and no more.
5. An estimate is the mean result where its effect is high, less the mean where it's low, whatever
   order we ran the trials in.
6. We're never told that a study is impossible when some assignment would do.
7. A run sheet with a missing, repeated or altered trial is refused, and never ranked. `rank`
   describes the trials that the sheet says were run, and there's no check code. So swapped headings,
   or a whole column that follows another valid mask, aren't "altered".
8. An extra column never changes an estimate, its rank, or the settings and pairs that it lists.
9. Every extra column with anything in it is named, and is listed under a mask if and only if it
   follows that mask.
10. The levels that `advise` prints obey every `--keep`, the prediction is theirs, and no other such
    levels have a better one.
11. `advise` shows just the estimates above the line, each with the value, rank and list that `rank`
    gives it.
12. With `--height N`, the table never has more than N lines below its heading.
13. Those lines are the first ones of the whole table, unchanged.
14. The output always says which ranks were left out.
15. Every shown mean, estimate, worked-out line and prediction is its exact value, from the rounded
    results, rounded at the last shown digit. A half goes away from zero.
16. A result is pointed out if and only if it's far, as README.md defines that, and pointing it out
    changes no other line.
17. A blank sheet, with a result typed at the end of each row, is accepted. Each row below its heading
    ends in a bare comma, whatever the levels.

## Other rules
- The number of trials is a power of two, from 2 to 65,536.
- Among valid assignments, the planner prefers fewer cases of a setting sharing with a pair, then of a
  pair sharing with a suspected one, then of any two pairs sharing. It may miss the very best.
- The masks depend only on the study. `--seed` changes just the order of the runs.
- With more trials than combinations of settings, each combination is run equally often.
- Names and levels match whatever their case. A name can't have `|`, `*` or `×`, or be `run`, `trial`
  or `result`. A pair can be written with `×`, and full-width spaces, `｜` and `＊` are accepted.
- A study's lines end in LF or CR LF. Any other line break inside one is refused, even in a comment.
- A pair that's named twice counts once.
- The sheet puts a `'` before a name or a level that a spreadsheet might run, or change as a number
  or as an English or Japanese date or time, such as `007`, `MAR12` or `8 am`. A digit alone isn't
  enough, as in `220 °C`, and it can't mark one whose digits are full-width. It starts with a
  byte-order mark unless it's all ASCII.
- `rank` takes the masks from the sheet's `trial` column and levels, and doesn't search again. Rows
  and columns can be in any order.
- A sheet needn't have a `run` column. A second one is refused, as is a second `trial`, `result` or
  setting's column, whatever the heading's case and even if the column is blank.
- `rank` accepts a sheet whose last line has no ending.
- A row with only a note, such as "Checked by Sato" below the last run, is refused like any other row
  with no trial. The message gives its line.
- Extra columns are named in the sheet's order, and come last in an estimate's list, in that order.
  Spaces around a cell don't count, so a cell with only spaces is blank.
- An extra column's heading is shown with each run of spaces, line breaks and control characters as
  one space, and none at its ends. Marks that change the direction of text count as control
  characters. If nothing is left, its position from 1 is shown, with no quotes.
- `rank` refuses a study that names a pair which shares an important effect's mask on that sheet.
- A result is 0, or from 1e-60 to 1e60 in size. So `0e-400` is accepted, and `1e-400` is refused. All
  are rounded at the 14th digit of the largest.
- In a study's `trials`, a result, `--want` and `--line`, any digit, `+`, `-`, `.`, `e` or `E` can be in
  full width. Look-alikes, such as `−`, `ー` and `。`, are refused. The `trial` column and the other
  options' numbers are ASCII, and a level such as `２００` doesn't match `200`.
- Every mask but 0 is ranked, even one with no setting or pair. Ties are in order of mask. `rank` has
  no test of significance.
- There are enough decimals for three digits of the largest estimate, and two of the middle one that
  isn't 0. If every estimate is 0, there are enough for three digits of the mean, or for all it has.
- An estimate or a mean whose shown digits are all 0 has no sign. Rank goes by the unrounded estimate.
- `rank --height N` shows the most ranks, from the first on, whose whole lists fit in N lines. If
  rank 1 doesn't fit, the table is just its heading, all the ranks are left out, and it exits with 0.
- The N of `--height` is in ASCII digits with no commas, and may have a `+` or zeros before it. It's
  checked before the files are read. If it's repeated, only the last is read.
- `advise` reads and refuses its files as `rank` does.
- To work out the line, `advise` drops the sizes above 3.75 times the median size of all estimates.
  The line is 3.5 times the median of the rest. An even count's median is the mean of its middle two.
- Of two tied choices, `advise` takes the one that's low at the study's first setting where they
  differ. So a setting in a used effect is chosen, and counts toward the 24, even if its effects cancel.
- The NUMBER of `--want` or `--line` is written and limited like a result, but isn't rounded.
  Comparisons and ties go by its exact value, and those of the rounded results.
- `--want`, `--line` and `--keep` take the next argument as their value, even if it starts with a dash.
- A given line is shown as typed, without any spaces around it. A worked-out line and the prediction
  are shown as the mean is.
- `--want` takes `low` and `high` in lower case only. If it or `--line` is repeated, the last counts.
- A `--keep` is matched whatever its case and surrounding spaces, and accepts the full-width forms that
  a study does. It's refused by name if its setting or level is unknown, or if the setting is kept
  twice, even at the same level.
