// How much of a ranking's table fits on a page. It's only cut between ranks, since an estimate with
// part of its list would hide what it could be confused with.
import ./design { Design }
import ./extra_column { ExtraColumn }
import ./masks { Mask }
import ./ranking { Estimate }

// The most lines that the table may have below its heading.
pub type Height = Int where 1 <= it <= 1_000_000, "it has to be from 1 to 1000000"

pub fn ranks_that_fit(
  design: Design,
  estimates: [Estimate],
  extra_columns: [ExtraColumn],
  height: Height,
) -> Size {
  claim is_most_that_fit(result, design, estimates, extra_columns, height)

  var lines = 0
  for i, estimate in estimates {
    invariant lines == table_lines(design, estimates[..i], extra_columns)

    lines += lines_for(design, estimate.mask, extra_columns)
    if lines > height { return i }
  }

  estimates.size
}

// A mask with no setting or pair has a line that says so.
fn lines_for(design: Design, mask: Mask, extra_columns: [ExtraColumn]) -> Int {
  max(1, design.effects_with(mask).size) + extra_columns.count(column => column.mask == mask)
}

pub spec fn is_most_that_fit(
  count: Size,
  design: Design,
  estimates: [Estimate],
  extra_columns: [ExtraColumn],
  height: Height,
) -> Bool {
  count <= estimates.size
    and table_lines(design, estimates[..count], extra_columns) <= height
    and every more in count + 1..=estimates.size {
      table_lines(design, estimates[..more], extra_columns) > height
    }
}

// An estimate has a line of its own, and an "or" line for each further effect and each column.
pub spec fn table_lines(
  design: Design,
  estimates: [Estimate],
  extra_columns: [ExtraColumn],
) -> Int {
  estimates.sum(estimate => {
    further = max(0, design.effects_with(estimate.mask).size - 1)
    1 + further + extra_columns.count(column => column.mask == estimate.mask)
  })
}
