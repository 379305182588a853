// The tables that people read. A large study's have a line for each of its pairs, so they're
// written as they're made. Only the last column has names, so the others' widths are known
// beforehand.
import ./advice { Advice }
import ./design { Design, Effect }
import ./extra_column { ExtraColumn }
import ./figures { Figures }
import ./masks { Mask }
import ./output { Output, Snippet }
import ./page { Height }
import ./prediction { Level }
import ./ranking { Ranking }
import ./study { Setting }

const gap = 2  // This many spaces come between columns.

// Lists each mask that's in use, with all of its effects and the XOR that gives each pair.
pub fn write_plan<E>(design: Design, write: fn([u8]) fails E) {
  study = design.study
  suspected = study.pairs.map(pair => design.masks[pair.first] ^ design.masks[pair.second])
  others = List
    .filled_by(study.trials - 1, i => u16(i + 1))
    .filter(mask => design.important_effect(mask) is none)
  layout = PlanLayout(design)
  var out = Output()
  out.add("{study.trials} trials keep {study.summary()} apart.\n")
  layout.add_section(edit out, "Settings", design.masks, write)
  layout.add_section(edit out, "Suspected pairs", suspected, write)
  layout.add_section(edit out, "Other pairs", others, write)
  out.add("\n{footnote}")
  out.flush(write)
}

const footnote: Str = """
  The trials can't tell apart the effects that are joined by "or", as they share a mask.
  Interactions of three or more settings aren't listed.

  """

// The widths include the gap after the column.
type PlanLayout {
  design: read Design,
  names: List<Snippet>,
  masks: List<Snippet>,
  mask_width: Size,
  xor_width: Size,
  no_mask: Snippet,
  after_xor: Snippet,
}

fn PlanLayout.new(design: Design) -> PlanLayout {
  xor_size = if design.masks.size < 2 { 0 } else { 2 * mask_digits(design) + " ^ ".size }
  xor_width = max("XOR of".size, xor_size) + gap
  mask_width = mask_column_width(design)
  PlanLayout {
    design,
    names: names_of(design),
    masks: design.masks.map(mask => Snippet(binary(design, mask))),
    mask_width,
    xor_width,
    no_mask: spaces(mask_width),
    after_xor: spaces(xor_width - xor_size),
  }
}

fn PlanLayout.add_section<E>(
  self,
  edit out: Output,
  title: Str,
  masks: [Mask],
  write: fn([u8]) fails E,
) {
  var has_heading = false
  for mask in masks {
    effects = @design.effects_with(mask)
    if effects.is_empty() { continue }
    if not replace(edit has_heading, true) {
      out.add("\n{"Mask".pad_end(@mask_width)}{"XOR of".pad_end(@xor_width)}{title}\n")
    }

    add_left(edit out, binary(@design, mask), @mask_width)
    for i, effect in effects {
      if i > 0 { out.add_snippet(@no_mask) }
      if effect is :pair(pair) {
        out.add_snippet(@masks[pair.first])
        out.add(" ^ ")
        out.add_snippet(@masks[pair.second])
        out.add_snippet(@after_xor)
      } else {
        out.add_repeated(' ', @xor_width)
      }

      if i > 0 { out.add(or_else) }
      add_name(edit out, @names, effect)
      out.end_line(write)
    }
  }
}

const or_else: Str = "  or "

fn names_of(design: Design) -> List<Snippet> {
  design.study.settings.map(setting => Snippet(setting.name))
}

inline fn add_name(edit out: Output, names: [Snippet], effect: Effect) {
  match effect {
    :setting(i) => out.add_snippet(names[i])
    :pair(pair) => {
      out.add_snippet(names[pair.first])
      out.add(" × ")
      out.add_snippet(names[pair.second])
    }
  }
}

fn mask_digits(design: Design) -> Size { design.study.trials.trailing_zeros() }

fn mask_column_width(design: Design) -> Size { max("Mask".size, mask_digits(design)) + gap }

fn binary(design: Design, mask: Mask) -> Text { Int(mask).to_radix(2, mask_digits(design)) }

fn spaces(count: Size) -> Snippet { Snippet(" ".repeat(count)) }

fn add_left(edit out: Output, cell: Str, width: Size) {
  out.add(cell)
  out.add_repeated(' ', width - cell.size)
}

fn add_right(edit out: Output, cell: Str, width: Size) {
  out.add_repeated(' ', width - gap - cell.size)
  out.add(cell)
  out.add_repeated(' ', gap)
}

// Lists every estimate that fits, with all the settings, pairs and extra columns that it could
// belong to.
pub fn write_ranking<E>(
  design: Design,
  ranking: Ranking,
  extra_columns: [ExtraColumn],
  height: Height?,
  write: fn([u8]) fails E,
) {
  claim before add_table(count: shown) {
    match height {
      some(lines) => page.is_most_that_fit(shown, design, ranking.estimates, extra_columns, lines)
      none => shown == ranking.estimates.size
    }
  }

  count = match height {
    some(lines) => page.ranks_that_fit(design, ranking.estimates, extra_columns, lines)
    none => ranking.estimates.size
  }

  var out = Output()
  add_summary(edit out, ranking, extra_columns, write)
  add_table(edit out, design, ranking, count, extra_columns, write)
  add_omitted_ranks(edit out, ranking, count)
  out.add("\n{estimate_footnote}{footnote}")
  out.flush(write)
}

// Says which ranks come after the first `shown`, if any do.
fn add_omitted_ranks(edit out: Output, ranking: Ranking, shown: Size) {
  next = ranking.estimates.get(shown) else return
  (first, last) = (shown + 1, ranking.estimates.size)
  ranks = if first == last { "Rank {last} is" } else { "Ranks {first} to {last} are" }
  change = Figures(ranking).of_estimate(next)
  out.add("{ranks} left out. The next estimate is {change}.\n")
}

// Lists the estimates that stand out, as the ranking does, and then the best levels.
pub fn write_advice<E>(
  design: Design,
  ranking: Ranking,
  advice: Advice,
  extra_columns: [ExtraColumn],
  write: fn([u8]) fails E,
) {
  (figures, count) = (Figures(ranking), advice.standing_out)
  line = match advice.line {
    :given(number) => number.typed
    :worked_out(units) => figures.of_units(units)
  }

  var out = Output()
  add_summary(edit out, ranking, extra_columns, write)
  out.add("Estimates larger than {line} stand out: {count} of {ranking.estimates.size}.\n")
  if count > 0 {
    add_table(edit out, design, ranking, count, extra_columns, write)
  }

  var has_unused = false
  for i, estimate in ranking.estimates[..count] {
    if design.important_effect(estimate.mask) is not none { continue }
    if not replace(edit has_unused, true) { out.add("\n") }
    out.add("Rank {i + 1} isn't used, as it has no setting or suspected pair.")
    out.end_line(write)
  }

  out.add("\nBest levels:\n")
  for i, setting in design.study.settings {
    out.add("  {setting.name}: {level_text(setting, advice.best.levels[i])}")
    out.end_line(write)
  }

  predicted = figures.of_units(advice.best.prediction)
  out.add("\nThe predicted result is {predicted}. Run these levels to confirm it.\n")
  out.add("\n{estimate_footnote}{footnote}")
  out.flush(write)
}

fn level_text(setting: Setting, level: Level) -> Text {
  match level {
    :chosen(is_high) => if is_high { setting.high } else { setting.low }
    :kept(is_high) => "{if is_high { setting.high } else { setting.low }} (kept)"
    :either => "{setting.low} or {setting.high}"
  }
}

fn add_summary<E>(
  edit out: Output,
  ranking: Ranking,
  extra_columns: [ExtraColumn],
  write: fn([u8]) fails E,
) {
  mean = Figures(ranking).of_units(ranking.mean)
  out.add("The mean of the {ranking.trials()} results is {mean}.\n")
  if ranking.far_trial is some(trial) {
    out.add("The result of trial {trial + 1} is far from all the others. Check it.\n")
  }

  for column in extra_columns {
    out.add("Column {column.name} isn't in the study. If it's a setting, add it to see its pairs.")
    out.end_line(write)
  }
}

// Adds the first `count` estimates. A row is the same however many are shown.
fn add_table<E>(
  edit out: Output,
  design: Design,
  ranking: Ranking,
  count: Size,
  extra_columns: [ExtraColumn],
  write: fn([u8]) fails E,
) {
  // `--height` relies on this count. Each line below the heading has to end by `end_line`.
  claim if succeeds {
    Output.end_line.calls.size
      == page.table_lines(design, ranking.estimates[..count], extra_columns)
  }

  figures = Figures(ranking)
  widths: [Size; 4] = [
    max("Rank".size, "{ranking.estimates.size}".size) + gap,
    max("Estimate".size, figures.of_estimate(ranking.estimates[0]).size) + gap,
    max("Size".size, figures.bar(ranking.estimates[0]).size) + gap,
    mask_column_width(design),
  ]
  names = names_of(design)
  next_name = Snippet(" ".repeat(widths.sum()) + or_else)

  out.add("\n")
  add_cells(edit out, ["Rank", "Estimate", "Size", "Mask"], widths)
  out.add("Effect\n")
  for i, estimate in ranking.estimates[..count] {
    invariant Output.end_line.calls.size
      == page.table_lines(design, ranking.estimates[..i], extra_columns)

    mask = estimate.mask
    add_cells(
      edit out,
      ["{i + 1}", figures.of_estimate(estimate), figures.bar(estimate), binary(design, mask)],
      widths,
    )

    effects = design.effects_with(mask)
    if effects.first() is some(first) {
      add_name(edit out, names, first)
    } else {
      out.add("(noise, or three or more settings)")
    }

    if design.important_effect(mask) is some(:pair(_)) { out.add(" (suspected)") }
    out.end_line(write)
    spec with_first = Output.end_line.calls.size
    for at in 1..effects.size {
      invariant Output.end_line.calls.size == with_first + at - 1

      out.add_snippet(next_name)
      add_name(edit out, names, effects[at])
      out.end_line(write)
    }

    spec with_effects = Output.end_line.calls.size
    for at, column in extra_columns {
      invariant Output.end_line.calls.size
        == with_effects + extra_columns[..at].count(done => done.mask == mask)

      if column.mask != mask { continue }
      out.add_snippet(next_name)
      out.add("column {column.name}")
      out.end_line(write)
    }
  }
}

fn add_cells(edit out: Output, cells: [Text; 4], widths: [Size; 4]) {
  add_right(edit out, cells[0], widths[0])
  add_right(edit out, cells[1], widths[1])
  add_left(edit out, cells[2], widths[2])
  add_left(edit out, cells[3], widths[3])
}

const estimate_footnote: Str = """
  An estimate is the mean result where its effect is high, less the mean where it's low.
  A pair is high where its two settings are both high or both low.

  """
