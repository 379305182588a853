// How much of a ranking's table fits on a page. It's only cut between ranks, since an estimate with
// part of its list would hide what it could be confused with.
import ./design { Design }
import ./extra_column { ExtraColumn }
import ./masks { Mask }
import ./ranking { Estimate }

// The most lines that the table may have below its heading.
pub type Height = Int where 1 <= it <= 1_000_000, "it has to be from 1 to 1000000"

pub fn ranks_that_fit(
  design: Design,
  estimates: [Estimate],
  extra_columns: [ExtraColumn],
  height: Height,
) -> Size {
  var lines = 0
  for i, estimate in estimates {
    lines += lines_for(design, estimate.mask, extra_columns)
    if lines > height { return i }
  }

  estimates.size
}

// A mask with no setting or pair has a line that says so.
fn lines_for(design: Design, mask: Mask, extra_columns: [ExtraColumn]) -> Int {
  max(1, design.effects_with(mask).size) + extra_columns.count(column => column.mask == mask)
}
