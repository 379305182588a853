// What the reports of `plan`, `rank` and `advise` share. A large study's tables have a line for
// each of its pairs, so they're written as they're made. Only the last column has names, so the
// others' widths are known beforehand.
import ./design { Design, Effect }
import ./masks { Mask }
import ./output { Output, Snippet }

pub const gap = 2  // This many spaces come between columns.

pub const footnote: Str = """
  The trials can't tell apart the effects that are joined by "or", as they share a mask.
  Interactions of three or more settings aren't listed.

  """

pub const or_else: Str = "  or "

pub fn names_of(design: Design) -> List<Snippet> {
  design.study.settings.map(setting => Snippet(setting.name))
}

pub inline fn add_name(edit out: Output, names: [Snippet], effect: Effect) {
  match effect {
    :setting(i) => out.add_snippet(names[i])
    :pair(pair) => {
      out.add_snippet(names[pair.first])
      out.add(" × ")
      out.add_snippet(names[pair.second])
    }
  }
}

pub fn mask_digits(design: Design) -> Size { design.study.trials.trailing_zeros() }

pub fn mask_column_width(design: Design) -> Size { max("Mask".size, mask_digits(design)) + gap }

pub fn binary(design: Design, mask: Mask) -> Text { Int(mask).to_radix(2, mask_digits(design)) }

pub fn add_left(edit out: Output, cell: Str, width: Size) {
  out.add(cell)
  out.add_repeated(' ', width - cell.size)
}

pub fn add_right(edit out: Output, cell: Str, width: Size) {
  out.add_repeated(' ', width - gap - cell.size)
  out.add(cell)
  out.add_repeated(' ', gap)
}
