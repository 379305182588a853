import ./design { Design }
import ./number { Number }
import ./samples { experiment_with, study_of }

fn ranked(estimates: [Int]) -> Ranking {
  ranking.rank(experiment_with(Design(study_of(estimates.size + 1, 1), [1]), estimates))
}

// Returns the worked-out line, and how many estimates stand out.
fn judged(estimates: [Int]) -> (F64, Int) {
  all = ranked(estimates)
  line = work_out_line(all)
  (F64(line) / F64(4 * all.trials() * 10.pow(all.unit.power)), count_above(all, line))
}

test "the line is 3.5 times the median, and an estimate on it doesn't stand out" {
  expect judged([1, -1, 2, 4, -14, 14, 15]) == (14.0, 1)
}

test "a size is only dropped if it's above 3.75 times the median" {
  expect judged([1, 2, -3, 4, 5, 6, -15]) == (14.0, 1)
  expect judged([1, 2, -3, 4, 5, 6, -16]) == (12.25, 1)
  expect judged([1, 2, -3, 4, 11, 16, -16]) == (10.5, 3)
}

test "the noise can't be judged from few trials, or if the line would be 0" {
  expect judged([1, 2, 3]) fails :too_few_trials
  expect judged([0, 0, 0, 0, 0, 0, 0]) fails :no_noise
  expect judged([0, 0, 0, 0, 1, 2, 3]) fails :no_noise
  expect judged([0, 0, 0, 1, 9, 9, 9]) fails :no_noise
}

test "a given line is compared exactly" {
  (line, count) = each(("0", 2), ("2.99999999999999999999", 2), ("3", 1), ("1e60", 0))
  all = ranked([0, -3, 7])
  expect Number.parse(line).map(given => count_above(all, given.in_units(all.unit))) == count
}
