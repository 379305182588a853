// What `rank` prints. The advice begins and ends in the same way.
import ./design { Design }
import ./estimate_table { add_table }
import ./extra_column { ExtraColumn }
import ./figures { Figures }
import ./output { Output }
import ./page { Height }
import ./ranking { Ranking }
import ./report { footnote }

// Lists every estimate that fits, with all the settings, pairs and extra columns that it could
// belong to.
pub fn write_ranking<E>(
  design: Design,
  ranking: Ranking,
  extra_columns: [ExtraColumn],
  height: Height?,
  write: fn([u8]) fails E,
) {
  claim before add_table(count: shown) {
    match height {
      some(lines) => page.is_most_that_fit(shown, design, ranking.estimates, extra_columns, lines)
      none => shown == ranking.estimates.size
    }
  }

  count = match height {
    some(lines) => page.ranks_that_fit(design, ranking.estimates, extra_columns, lines)
    none => ranking.estimates.size
  }

  figures = Figures(ranking)
  var out = Output()
  add_summary(edit out, ranking, figures, extra_columns, write)
  add_table(edit out, design, ranking, figures, count, extra_columns, write)
  add_omitted_ranks(edit out, ranking, figures, count)
  add_footnotes(edit out)
  out.flush(write)
}

// Says which ranks come after the first `shown`, if any do.
fn add_omitted_ranks(edit out: Output, ranking: Ranking, figures: Figures, shown: Size) {
  next = ranking.estimates.get(shown) else return
  (first, last) = (shown + 1, ranking.estimates.size)
  ranks = if first == last { "Rank {last} is" } else { "Ranks {first} to {last} are" }
  out.add("{ranks} left out. The next estimate is {figures.of_estimate(next)}.\n")
}

pub fn add_summary<E>(
  edit out: Output,
  ranking: Ranking,
  figures: Figures,
  extra_columns: [ExtraColumn],
  write: fn([u8]) fails E,
) {
  mean = figures.of_units(ranking.mean)
  out.add("The mean of the {ranking.trials()} results is {mean}.\n")
  if ranking.far_trial is some(trial) {
    out.add("The result of trial {trial + 1} is far from all the others. Check it.\n")
  }

  for column in extra_columns {
    out.add("Column {column.name} isn't in the study. If it's a setting, add it to see its pairs.")
    out.end_line(write)
  }
}

pub fn add_footnotes(edit out: Output) { out.add("\n{estimate_footnote}{footnote}") }

const estimate_footnote: Str = """
  An estimate is the mean result where its effect is high, less the mean where it's low.
  A pair is high where its two settings are both high or both low.

  """
