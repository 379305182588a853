// The table of estimates that `rank` and `advise` both show.
import ./design { Design }
import ./extra_column { ExtraColumn }
import ./figures { Figures }
import ./output { Output, Snippet }
import ./page
import ./ranking { Ranking }
import ./report { add_left, add_name, add_right, binary, gap, mask_column_width, names_of, or_else }

// Adds the first `count` estimates. A row is the same however many are shown.
pub fn add_table<E>(
  edit out: Output,
  design: Design,
  ranking: Ranking,
  count: Size,
  extra_columns: [ExtraColumn],
  write: fn([u8]) fails E,
) {
  // `--height` relies on this count. Each line below the heading has to end by `end_line`.
  claim if succeeds {
    Output.end_line.calls.size
      == page.table_lines(design, ranking.estimates[..count], extra_columns)
  }

  figures = Figures(ranking)
  widths: [Size; 4] = [
    max("Rank".size, "{ranking.estimates.size}".size) + gap,
    max("Estimate".size, figures.of_estimate(ranking.estimates[0]).size) + gap,
    max("Size".size, figures.bar(ranking.estimates[0]).size) + gap,
    mask_column_width(design),
  ]
  names = names_of(design)
  next_name = Snippet(" ".repeat(widths.sum()) + or_else)

  out.add("\n")
  add_cells(edit out, ["Rank", "Estimate", "Size", "Mask"], widths)
  out.add("Effect\n")
  for i, estimate in ranking.estimates[..count] {
    invariant Output.end_line.calls.size
      == page.table_lines(design, ranking.estimates[..i], extra_columns)

    mask = estimate.mask
    add_cells(
      edit out,
      ["{i + 1}", figures.of_estimate(estimate), figures.bar(estimate), binary(design, mask)],
      widths,
    )

    effects = design.effects_with(mask)
    if effects.first() is some(first) {
      add_name(edit out, names, first)
    } else {
      out.add("(noise, or three or more settings)")
    }

    if design.important_effect(mask) is some(:pair(_)) { out.add(" (suspected)") }
    out.end_line(write)
    spec with_first = Output.end_line.calls.size
    for at in 1..effects.size {
      invariant Output.end_line.calls.size == with_first + at - 1

      out.add_snippet(next_name)
      add_name(edit out, names, effects[at])
      out.end_line(write)
    }

    spec with_effects = Output.end_line.calls.size
    for at, column in extra_columns {
      invariant Output.end_line.calls.size
        == with_effects + extra_columns[..at].count(done => done.mask == mask)

      if column.mask != mask { continue }
      out.add_snippet(next_name)
      out.add("column {column.name}")
      out.end_line(write)
    }
  }
}

fn add_cells(edit out: Output, cells: [Text; 4], widths: [Size; 4]) {
  add_right(edit out, cells[0], widths[0])
  add_right(edit out, cells[1], widths[1])
  add_left(edit out, cells[2], widths[2])
  add_left(edit out, cells[3], widths[3])
}
