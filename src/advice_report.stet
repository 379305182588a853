// What `advise` prints.
import ./advice { Advice }
import ./design { Design }
import ./estimate_table { add_table }
import ./extra_column { ExtraColumn }
import ./figures { Figures }
import ./output { Output }
import ./prediction { Level }
import ./ranking { Ranking }
import ./ranking_report { add_footnotes, add_summary }
import ./study { Setting }

// Lists the estimates that stand out, as the ranking does, and then the best levels.
pub fn write_advice<E>(
  design: Design,
  ranking: Ranking,
  advice: Advice,
  extra_columns: [ExtraColumn],
  write: fn([u8]) fails E,
) {
  (figures, count) = (Figures(ranking), advice.standing_out)
  line = match advice.line {
    :given(number) => number.typed
    :worked_out(units) => figures.of_units(units)
  }

  var out = Output()
  add_summary(edit out, ranking, figures, extra_columns, write)
  out.add("Estimates larger than {line} stand out: {count} of {ranking.estimates.size}.\n")
  if count > 0 {
    add_table(edit out, design, ranking, figures, count, extra_columns, write)
  }

  var has_unused = false
  for i, estimate in ranking.estimates[..count] {
    if design.important_effect(estimate.mask) is not none { continue }
    if not replace(edit has_unused, true) { out.add("\n") }
    out.add("Rank {i + 1} isn't used, as it has no setting or suspected pair.")
    out.end_line(write)
  }

  out.add("\nBest levels:\n")
  for i, setting in design.study.settings {
    out.add("  {setting.name}: {level_text(setting, advice.best.levels[i])}")
    out.end_line(write)
  }

  predicted = figures.of_units(advice.best.prediction)
  out.add("\nThe predicted result is {predicted}. Run these levels to confirm it.\n")
  add_footnotes(edit out)
  out.flush(write)
}

fn level_text(setting: Setting, level: Level) -> Text {
  match level {
    :chosen(is_high) => if is_high { setting.high } else { setting.low }
    :kept(is_high) => "{if is_high { setting.high } else { setting.low }} (kept)"
    :either => "{setting.low} or {setting.high}"
  }
}
