// Estimates the effect of every mask from the results.
import ./far_result
import ./filled_sheet { Experiment, Measurement }
import ./masks { Mask }
import ./walsh { contrast }

// `change` is the mean result where the mask is high, less the mean where it's low. It's exactly
// twice `contrast`, in the ranking's units. The float only sizes its bar and the decimals.
pub data Estimate { mask: Mask, change: F64, contrast: Int }

// The estimates go from the largest change to the smallest, up or down. Ties are in order of mask.
// `total` is the exact mean, in *units*. A result of 1 is 10^`power` units for each trial.
// `far_trial` has a result that's far from all the others, and counts from 0.
pub data Ranking { mean: F64, estimates: List<Estimate>, total: Int, power: Int, far_trial: Size? }

pub fn Ranking.trials(self) -> Int { @estimates.size + 1 }

// The results are added up as whole numbers, so that rounding can't break a tie or make an effect
// out of nothing. With this many digits, the total of 65,536 results still fits in an Int.
const digits_kept = 14

pub fn rank(experiment: Experiment) -> Ranking {
  spec count = experiment.results.size
  spec factor = ten_to(power_for(experiment.results))
  spec numbers = whole_numbers(experiment.results, factor)

  // Every mask but 0 is ranked, just once.
  claim result.estimates.size == count - 1
  claim every mask in 1..count {
    any estimate in result.estimates { estimate.mask == mask }
  }

  // A mask is high in half of the trials, so this is its high mean less its low mean.
  claim every estimate in result.estimates {
    identical(estimate.change, 2.0 * F64(contrast(numbers, estimate.mask)) / F64(count) / factor)
  }

  claim result.total == contrast(numbers, 0)
  claim every estimate in result.estimates { estimate.contrast == contrast(numbers, estimate.mask) }

  claim every j, later in result.estimates {
    every i in 0..j { outranks(numbers, result.estimates[i].mask, later.mask) }
  }

  claim is_largest_first(result.estimates)
  claim every trial: Size {
    (result.far_trial == trial) == far_result.is_far(numbers, trial)
  }

  power = power_for(experiment.results)
  scale = ten_to(power)
  results = whole_numbers(experiment.results, scale)
  far_trial = far_result.find(results)
  var contrasts = results
  walsh.transform(edit contrasts)

  order = largest_first(contrasts)
  trials = F64(contrasts.size)
  Ranking {
    mean: F64(contrasts[0]) / trials / scale,
    estimates: order.map(mask => Estimate {
      mask,
      change: 2.0 * F64(contrasts[mask]) / trials / scale,
      contrast: contrasts[mask],
    }),
    total: contrasts[0],
    power,
    far_trial,
  }
}

pub spec fn is_largest_first(estimates: [Estimate]) -> Bool {
  every j, later in estimates {
    every i in 0..j { estimates[i].contrast.abs() >= later.contrast.abs() }
  }
}

spec fn outranks(values: [Int], a: Mask, b: Mask) -> Bool {
  (of_a, of_b) = (contrast(values, a).abs(), contrast(values, b).abs())
  of_a > of_b or (of_a == of_b and a < b)
}

fn whole_numbers(results: [Measurement], scale: F64) -> List<Int> {
  claim result.size == results.size
  claim every trial, number in result { (results[trial] * scale).round().to_int() == number }

  results.map(measured => {
    (measured * scale).round().to_int() else panic("a scaled result has 14 digits")
  })
}

fn largest_first(contrasts: [Int]) -> List<Mask> {
  require every value in contrasts { value > Int.min_value() }
  claim result.size == contrasts.size - 1
  claim every mask in result { 0 < mask < contrasts.size }
  claim every mask in 1..contrasts.size {
    any ranked in result { ranked == mask }
  }

  claim every j, b in result {
    every i in 0..j {
      contrasts[result[i]].abs() > contrasts[b].abs()
        or (contrasts[result[i]].abs() == contrasts[b].abs() and result[i] < b)
    }
  }

  var order = List.filled_by(contrasts.size - 1, i => u16(i + 1))
  prove every mask in 1..contrasts.size { order[mask - 1] == mask }
  order.sort_by_int(mask => -contrasts[mask].abs())
  order
}

// Returns the power of ten that gives the largest result `digits_kept` digits before its point.
fn power_for(results: [Measurement]) -> Int {
  var largest = 0.0
  for result in results { largest = max(largest, result.abs()) }
  if largest == 0.0 { 0 } else { digits_kept - 1 - magnitude(largest) }
}

// Parsing gives the nearest float, which repeated multiplication may not.
fn ten_to(power: Int) -> F64 {
  "1e{power}".to_float() else panic("a result's size is limited")
}

// Returns the power of ten of a number's first digit.
pub fn magnitude(number: F64) -> Int {
  number.abs().log10().floor().to_int() else panic("the number is finite, and isn't 0")
}
