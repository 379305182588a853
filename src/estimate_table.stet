// The table of estimates that `rank` and `advise` both show.
import ./design { Design, Effect }
import ./extra_column { ExtraColumn }
import ./figures { Figures }
import ./masks { Mask }
import ./output { Output, Snippet }
import ./page
import ./ranking { Ranking }
import ./report { add_left, add_name, add_right, binary, gap, mask_column_width, names_of, or_else }

// Adds the first `count` estimates. A row is the same however many are shown.
pub fn add_table<E>(
  edit out: Output,
  design: Design,
  ranking: Ranking,
  figures: Figures,
  count: Size,
  extra_columns: [ExtraColumn],
  write: fn([u8]) fails E,
) {
  // `--height` relies on this count. Each line below the heading has to end by `end_line`.
  claim if succeeds {
    Output.end_line.calls.size
      == page.table_lines(design, ranking.estimates[..count], extra_columns)
  }

  layout = TableLayout(design, ranking, figures)
  out.add("\n")
  layout.add_cells(edit out, rank: "Rank", estimate: "Estimate", size: "Size", mask: "Mask")
  out.add("Effect\n")
  for i, estimate in ranking.estimates[..count] {
    invariant Output.end_line.calls.size
      == page.table_lines(design, ranking.estimates[..i], extra_columns)

    mask = estimate.mask
    layout.add_cells(
      edit out,
      rank: "{i + 1}",
      estimate: figures.of_estimate(estimate),
      size: figures.bar(estimate),
      mask: binary(design, mask),
    )

    effects = design.effects_with(mask)
    layout.end_first_line(
      edit out,
      effects.first(),
      design.important_effect(mask) is some(:pair(_)),
      write,
    )
    layout.add_further_effects(edit out, effects, write)
    layout.add_columns_that_follow(edit out, mask, extra_columns, write)
  }
}

// The widths include the gap after the column.
type TableLayout {
  rank_width: Size,
  estimate_width: Size,
  size_width: Size,
  mask_width: Size,
  names: List<Snippet>,
  or_line_start: Snippet,
}

// The first estimate is the widest, and has the longest bar.
fn TableLayout.new(design: Design, ranking: Ranking, figures: Figures) -> TableLayout {
  first = ranking.estimates[0]
  rank_width = max("Rank".size, "{ranking.estimates.size}".size) + gap
  estimate_width = max("Estimate".size, figures.of_estimate(first).size) + gap
  size_width = max("Size".size, figures.bar(first).size) + gap
  mask_width = mask_column_width(design)
  indent = " ".repeat(rank_width + estimate_width + size_width + mask_width)
  TableLayout {
    rank_width,
    estimate_width,
    size_width,
    mask_width,
    names: names_of(design),
    or_line_start: Snippet(indent + or_else),
  }
}

// Adds the cells that come before a line's effect.
inline fn TableLayout.add_cells(
  self,
  edit out: Output,
  rank: Str,
  estimate: Str,
  size: Str,
  mask: Str,
) {
  add_right(edit out, rank, @rank_width)
  add_right(edit out, estimate, @estimate_width)
  add_left(edit out, size, @size_width)
  add_left(edit out, mask, @mask_width)
}

inline fn TableLayout.end_first_line<E>(
  self,
  edit out: Output,
  first: Effect?,
  is_suspected: Bool,
  write: fn([u8]) fails E,
) {
  claim if succeeds { Output.end_line.calls.size == 1 }

  match first {
    some(effect) => add_name(edit out, @names, effect)
    none => out.add("(noise, or three or more settings)")
  }

  if is_suspected { out.add(" (suspected)") }
  out.end_line(write)
}

// Adds an "or" line for each effect after the first.
inline fn TableLayout.add_further_effects<E>(
  self,
  edit out: Output,
  effects: [Effect],
  write: fn([u8]) fails E,
) {
  claim if succeeds { Output.end_line.calls.size == max(0, effects.size - 1) }

  for at in 1..effects.size {
    out.add_snippet(@or_line_start)
    add_name(edit out, @names, effects[at])
    out.end_line(write)
  }
}

inline fn TableLayout.add_columns_that_follow<E>(
  self,
  edit out: Output,
  mask: Mask,
  extra_columns: [ExtraColumn],
  write: fn([u8]) fails E,
) {
  claim if succeeds {
    Output.end_line.calls.size == extra_columns.count(column => column.mask == mask)
  }

  for column in extra_columns {
    if column.mask != mask { continue }
    out.add_snippet(@or_line_start)
    out.add("column {column.name}")
    out.end_line(write)
  }
}
