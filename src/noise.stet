// The line above which an estimate stands out from the noise. A line is in quarters of the
// ranking's unit, so that it's a whole number.
import ./ranking { Estimate, Ranking, is_largest_first }

pub const min_trials = 8

pub type CannotJudge = too_few_trials | no_noise

// This is after Lenth, and takes most of the estimates to be noise.
pub fn work_out_line(ranking: Ranking) -> i128 {
  if ranking.trials() < min_trials { fail CannotJudge.too_few_trials }
  sizes = ranking.estimates.map(size_in_quarters)
  cutoff = median(sizes) * 15 / 4
  line = median(sizes.filter(size => size <= cutoff)) * 7 / 2
  if line == 0 { fail CannotJudge.no_noise }
  line
}

// An estimate is twice its contrast, and has four quarters to a unit.
pub spec fn is_above(estimate: Estimate, line: Int) -> Bool {
  4 * (2 * estimate.contrast).abs() > line
}

// The estimates that stand out are the first ones.
pub fn count_above(ranking: Ranking, line: i128) -> Size {
  proved require is_largest_first(ranking.estimates)
  claim result <= ranking.estimates.size
  claim every i, estimate in ranking.estimates { (i < result) == is_above(estimate, line) }

  ranking.estimates.partition_point(estimate => size_in_quarters(estimate) > line)
}

// It's a multiple of 8, so none of this module's divisions has a remainder.
fn size_in_quarters(estimate: Estimate) -> i128 { 8 * i128(estimate.contrast).abs() }

fn median(sorted: [i128]) -> i128 {
  (sorted[(sorted.size - 1) / 2] + sorted[sorted.size / 2]) / 2
}
