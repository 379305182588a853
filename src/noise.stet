// The line above which an estimate stands out from the noise.
import ./ranking { Estimate, Ranking, is_largest_first }
import ./unit { Units }

pub const min_trials = 8

pub type CannotJudge = too_few_trials | no_noise

// This is after Lenth, and takes most of the estimates to be noise. The unit is fine enough that no
// division here has a remainder.
pub fn work_out_line(ranking: Ranking) -> Units {
  if ranking.trials() < min_trials { fail CannotJudge.too_few_trials }
  sizes = ranking.estimates.map(estimate => estimate.change.abs())
  cutoff = median(sizes) * 15 / 4
  line = median(sizes.filter(size => size <= cutoff)) * 7 / 2
  if line == 0 { fail CannotJudge.no_noise }
  line
}

pub spec fn is_above(estimate: Estimate, line: Int) -> Bool { estimate.change.abs() > line }

// The estimates that stand out are the first ones.
pub fn count_above(ranking: Ranking, line: Units) -> Size {
  proved require is_largest_first(ranking.estimates)
  claim result <= ranking.estimates.size
  claim every i, estimate in ranking.estimates { (i < result) == is_above(estimate, line) }

  ranking.estimates.partition_point(estimate => estimate.change.abs() > line)
}

fn median(sorted: [Units]) -> Units {
  (sorted[(sorted.size - 1) / 2] + sorted[sorted.size / 2]) / 2
}
