import random
import ./design { Design }
import ./masks { is_high, max_trials }
import ./samples { study_of }

fn ranked(results: [F64]) -> Ranking {
  rank(Experiment { design: Design(study_of(results.size, 1), [1]), results: results.map(r => r) })
}

fn Ranking.as_float(self, units: Units) -> F64 {
  F64(units) / F64(4 * @trials()) / 10.0.powi(@unit.power)
}

fn largest_change(results: [F64]) -> F64 {
  ranking = ranked(results)
  ranking.as_float(ranking.estimates[0].change)
}

fn mean_where(results: [F64], mask: Mask, high: Bool) -> F64 {
  var total = 0.0, count = 0
  for trial, result in results {
    if is_high(mask, u16(trial)) == high { (total, count) = (total + result, count + 1) }
  }

  total / F64(count)
}

test "each mask's estimate is its high mean less its low mean, largest first" (seed: Int) {
  var rng = random.new(seed), results = List<F64>()
  unit = each(1e-40, 1.0, 1e40)
  for _ in 0..each(2, 8, 32) { results.push(unit * (rng.float() - 0.3)) }
  ranking = ranked(results)
  expect (ranking.as_float(ranking.mean) - mean_where(results, 0, true)).abs() < 1e-13 * unit
  expect ranking.estimates.map(e => Int(e.mask)).sorted()
    == List.filled_by(results.size - 1, i => i + 1)
  expect ranking.estimates.map(e => -e.change.abs()).is_sorted()
  for estimate in ranking.estimates {
    plain = mean_where(results, estimate.mask, true) - mean_where(results, estimate.mask, false)
    expect (ranking.as_float(estimate.change) - plain).abs() < 2e-13 * unit
  }
}

test "decimals that cancel give exactly 0, and ties go in order of mask" {
  // A step is 1e-14, and has 16 units.
  expect largest_change([0.1, 0.2, 0.2, 0.3]) == -0.1
  expect ranked([0.1, 0.2, 0.2, 0.3]).estimates == [
    Estimate { mask: 1, change: -160_000_000_000_000 },
    Estimate { mask: 2, change: -160_000_000_000_000 },
    Estimate { mask: 3, change: 0 },
  ]
  expect ranked([0.0, 0.0]) == Ranking {
    unit: Unit { power: 0, trials: 2 },
    mean: 0,
    estimates: [Estimate { mask: 1, change: 0 }],
    far_trial: none,
  }
}

test "the most trials with the most digits don't overflow" {
  result = each(9.999_999_999_999_99, -1e60, 1e-60)
  ranking = ranked(List.filled(max_trials, result))
  expect (ranking.as_float(ranking.mean) / result - 1.0).abs() < 1e-13
  expect ranking.estimates[0].change == 0
}

test "results are rounded at the 14th digit of the largest" {
  expect largest_change([1e13, 1e13 - 1.0]) == 1.0
  expect largest_change([1e13, 1e13 - 0.6]) == 1.0
  expect largest_change([1e13, 1e13 - 0.4]) == 0.0
  expect largest_change([0.4, -1e13]) == 1e13
}

test "a result is far by its rounded value, and exactly twice the range isn't far" {
  (last, far_trial) = each<(F64, Size?)>((3e12, none), (3e12 + 0.04, none), (3e12 + 0.1, 7))
  sign = each(1.0, -1.0)
  results = [0.0, 1e12, 0.0, 0.0, 0.0, 0.0, 0.0, last].map(result => sign * result)
  expect ranked(results).far_trial == far_trial
}
