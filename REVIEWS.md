# Reviews

## 2027-01-07, at 699592b
**No bug found.**

### What I tried, on the built tool
- About 28,000 small random studies, through `sheet`, `rank`, `rank --height` and `advise`, against a
  separate model in exact fractions. They had ties, keeps, moved columns, both line endings, and names
  and levels with quotes, commas, signs and Japanese. Every answer agreed. The only sound sheets that
  were refused had a name that begins with an invisible byte-order mark, moved to the first column.
  I don't count that, as it's hardly a real user's input.
- About 32,000 nearly full studies of 16 to 64 trials. Every sheet was balanced, with no collision. A
  separate exhaustive search confirmed 13,076 of the 13,091 that were called impossible, and didn't
  finish the other 15. The tool gave up on two, both of 64 trials.
- Stars, paths, rings and all pairs, in up to 65,536 trials. None took over 2 seconds to plan or give
  up. `advise` chose 24 settings with all their pairs, from 65,536 trials, in 1.1 seconds.
- Sheets that were doubled, cut short, piped, reached by a link, or replaced or overwritten during a
  run. Notes that held a whole sheet, stray quotes or 200,000 lines. A full disk.
- The edges of `--height`, `--want`, `--line` and the results. README.md's two noise figures hold: a
  simulation gave 3.0 in 100 with 32 trials, and 4.8 with 8.

### For the owner to decide
Each of these follows the written rules, but could hurt a user. The first two were settled by an
earlier ticket, and are here to show what they cost.
1. **A cut or relabeled sheet can change the answer, with no warning.** Cut the last 4 bytes off
   examples/lids-results.csv, so that `1.70` is `1`. `advise --want low` then finds 2 estimates in
   place of 4, and no longer chooses Hold pressure. If Heat and Time both use low and high, swapping
   their headings gives Heat's estimate to Time.
2. **One blank cell hides what a column could explain.** On the lids sheet, a column Day that matches
   Cooling time is listed under rank 1. With one blank cell, it's only named above the table.
3. **A second column headed `Run` is never mentioned.** Call that same Day column `Run`, as for a
   production run, and it's neither named nor listed, though the sheet has its own `run` too. A second
   `Result` is refused. Should a second `run` be refused as well, or be an extra column?
4. **Noise alone gets advice more often than "3 times in 100" suggests.** That figure is for each of
   31 estimates. On 1,000 lids sheets of pure noise, something stood out in 452, and a level was chosen
   in 341. Should README.md give that figure too?
5. **`--height` can show far fewer lines than were asked for,** as NOTES.md asks. Lids shows 2 lines
   at `--height 5`. With the Day column it shows none at `--height 1`, and exits with 0. It always said
   what was left out, and keeping each list whole agrees with SPEC.md.
6. **The search can give up on a large, full study that has an assignment.** One is 170 settings in 85
   separate pairs, in 256 trials. It exits with 4, even after 46 seconds at `--effort 20`.

## 2027-01-08, at df63b92
**No bug found.** This looks where the review above didn't, and its six points still stand.

### What I tried, on the built tool
- About 33,000 round trips from `sheet` to `rank`, with names and levels made of `'`, `;`, `,`, quotes,
  formula signs and invisible characters, often with two levels that differ just by a `'`. All held.
- 3,000 sheets of up to 4,096 trials and 129 settings, with mixed quoting and line endings, blank rows,
  and headings and notes of several lines. A file and a pipe gave the same answer, the notes changed no
  estimate, and each damaged sheet was refused with the right line number.
- 2,400 studies of 64 to 1,024 trials that were made from an assignment, many with settings that have
  the same partners. None was called impossible, and every sheet was balanced, with no collision.
- 1,433 studies that pair each of some settings with each of the others, as for control and noise
  factors, and 226 random ones of up to 65,536 trials. The slowest random one took 4 seconds.
- With enough trials for every combination, each was run equally often, at every size. With no pairs
  and at most half as many settings as trials, no setting shared with a pair, up to 512 trials.
- 200 studies under valgrind, which hides AVX-512. The sheets and rankings were the same, byte for byte.
- Pipes that stall for 200 seconds at either end, a piped sheet of 65,536 trials and 4,000 settings,
  closed outputs, odd file names, CR endings, semicolons, UTF-16, and the ends of `--seed` and `--effort`.

### For the owner to decide
I count none of these as a bug, but the first two could hurt a user.
1. **Once a pair is added, as step 5 suggests, `plan` and `sheet` no longer describe the trials that
   were run.** Add `pair Hold time * Gate` to lids. `rank` on the old sheet is still right, with Cooling
   time first, at mask 10000. But `plan` now gives 10000 to Hold time. `sheet --seed 7` prints the same
   run and trial numbers as before, with other levels in 30 of its 32 rows. If the results are copied
   onto that reprint, it's accepted, and Hold time gets Cooling time's -0.489. Each of the 60 pairs that
   could be added changes the sheet. Should README.md say that a seed only repeats a sheet if the study
   is unchanged, and to keep the first sheet?
2. **One slipped decimal point hides every effect.** In examples/lids-results.csv, type `16.7` for the
   first result, `1.67`. `advise --want low` then says that 0 of 31 stand out, in place of 4, leaves
   every setting at either level, and exits with 0. Any of the 32 results does the same. That follows
   the rule for the line, but nothing points to the odd result. Should the limits in step 5 name it?
3. **Some Japanese dates and amounts get no `'`.** `$5` and `令和6年1月2日` get one, but `¥100`, `R6.1.2` and
   `H30/4/1` don't, and nor does `8:00 p`. An earlier ticket settled which levels are marked, but NOTES.md
   reads as if these were. I had no spreadsheet to see if it changes them. A changed level is refused.
4. **Huge results are shown with digits that mean nothing.** With `e18` after each lids result, as for
   atoms per cm³, rank 1 is `-489374999999999936`, where the exact estimate is -489375000000000000.
5. **The search also gives up at 64 trials, on a plain study:** 16 control settings that are each paired
   with the same 2 noise settings. It exits with 4 after 3 seconds, and says that it may be possible.
   There's room for only 15, so its hint to raise `--effort` can't lead to a plan.
