# Notes

## Open questions
- Should an extra column that follows a mask be a warning, in place of a refusal? The rule catches a
  setting that was dropped from the study, unless one of its cells is blank or mistyped. But a note
  of Monday for the first half of the runs and Tuesday for the rest can follow a mask by chance. With
  8 trials, one such sheet in five is refused until that column is deleted.

## Rules that must always hold
1. Each setting is high in exactly half of the trials.
2. Every pair of settings shows all four combinations equally often.
3. Effects that we named as important never share a mask. All settings and suspected pairs are
   important.
4. Every estimate lists all the other settings and pairs that it could be confused with, and no more.
5. An estimate is the mean result where its effect is high, less the mean where it's low, whatever
   order we ran the trials in.
6. We're never told that a study is impossible when some assignment would do.
7. A run sheet with a missing, repeated or altered trial is refused, and never ranked. `rank`
   describes the trials that the sheet says were run, and there's no check code. So swapped headings,
   or a whole column that follows another valid mask, aren't "altered".

## Other rules
- The number of trials is a power of two, from 2 to 65,536.
- Among valid assignments, the planner prefers fewer cases of a setting sharing with a pair, then of a
  pair sharing with a suspected one, then of any two pairs sharing. It may miss the very best.
- The masks depend only on the study. `--seed` changes just the order of the runs.
- With more trials than combinations of settings, each combination is run equally often.
- Names and levels match whatever their case. A name can't have `|`, `*` or `×`, or be `run`, `trial`
  or `result`. A pair can be written with `×`, and full-width spaces, `｜` and `＊` are accepted.
- A study's lines end in LF or CR LF. Any other line break inside one is refused, even in a comment.
- A pair that's named twice counts once.
- The sheet puts a `'` before a name or a level that a spreadsheet might run, or change as a number
  or as an English or Japanese date or time, such as `007`, `MAR12` or `8 am`. A digit alone isn't
  enough, as in `220 °C`, and it can't mark one whose digits are full-width. It starts with a
  byte-order mark unless it's all ASCII.
- `rank` takes the masks from the sheet's `trial` column and levels, and doesn't search again. Rows
  and columns can be in any order.
- `rank` accepts a sheet whose last line has no ending.
- `rank` ignores extra columns, but refuses one whose two values follow a mask, as a setting's do.
- `rank` refuses a study that names a pair which shares an important effect's mask on that sheet.
- A result is 0, or from 1e-60 to 1e60 in size. All are rounded at the 14th digit of the largest.
- Every mask but 0 is ranked, even one with no setting or pair. Ties are in order of mask. There's no
  test of significance.
