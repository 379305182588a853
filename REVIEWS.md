# Reviews

## 2027-01-07, at 699592b
**No bug found.**

### What I tried, on the built tool
- About 28,000 small random studies, through `sheet`, `rank`, `rank --height` and `advise`, against a
  separate model in exact fractions. They had ties, keeps, moved columns, both line endings, and names
  and levels with quotes, commas, signs and Japanese. Every answer agreed. The only sound sheets that
  were refused had a name that begins with an invisible byte-order mark, moved to the first column.
  I don't count that, as it's hardly a real user's input.
- About 32,000 nearly full studies of 16 to 64 trials. Every sheet was balanced, with no collision. A
  separate exhaustive search confirmed 13,076 of the 13,091 that were called impossible, and didn't
  finish the other 15. The tool gave up on two, both of 64 trials.
- Stars, paths, rings and all pairs, in up to 65,536 trials. None took over 2 seconds to plan or give
  up. `advise` chose 24 settings with all their pairs, from 65,536 trials, in 1.1 seconds.
- Sheets that were doubled, cut short, piped, reached by a link, or replaced or overwritten during a
  run. Notes that held a whole sheet, stray quotes or 200,000 lines. A full disk.
- The edges of `--height`, `--want`, `--line` and the results. README.md's two noise figures hold: a
  simulation gave 3.0 in 100 with 32 trials, and 4.8 with 8.

### For the owner to decide
Each of these follows the written rules, but could hurt a user. The first two were settled by an
earlier ticket, and are here to show what they cost.
1. **A cut or relabeled sheet can change the answer, with no warning.** Cut the last 4 bytes off
   examples/lids-results.csv, so that `1.70` is `1`. `advise --want low` then finds 2 estimates in
   place of 4, and no longer chooses Hold pressure. If Heat and Time both use low and high, swapping
   their headings gives Heat's estimate to Time.
2. **One blank cell hides what a column could explain.** On the lids sheet, a column Day that matches
   Cooling time is listed under rank 1. With one blank cell, it's only named above the table.
3. **A second column headed `Run` is never mentioned.** Call that same Day column `Run`, as for a
   production run, and it's neither named nor listed, though the sheet has its own `run` too. A second
   `Result` is refused. Should a second `run` be refused as well, or be an extra column?
4. **Noise alone gets advice more often than "3 times in 100" suggests.** That figure is for each of
   31 estimates. On 1,000 lids sheets of pure noise, something stood out in 452, and a level was chosen
   in 341. Should README.md give that figure too?
5. **`--height` can show far fewer lines than were asked for,** as NOTES.md asks. Lids shows 2 lines
   at `--height 5`. With the Day column it shows none at `--height 1`, and exits with 0. It always said
   what was left out, and keeping each list whole agrees with SPEC.md.
6. **The search can give up on a large, full study that has an assignment.** One is 170 settings in 85
   separate pairs, in 256 trials. It exits with 4, even after 46 seconds at `--effort 20`.
