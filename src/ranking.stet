// Estimates the effect of every mask from the results.
import ./experiment { Experiment }
import ./far_result
import ./masks { Mask }
import ./measurement { Measurement }
import ./unit { Unit, Units, estimate_of, mean_of }
import ./walsh { contrast }

// `change` is the mean result where the mask is high, less the mean where it's low. Its limit lets
// a claim take its `abs`.
pub data Estimate { mask: Mask, change: Units } where change > i128.min_value()

// The estimates go from the largest change to the smallest, up or down. Ties are in order of mask.
// `far_trial` has a result that's far from all the others, and counts from 0.
pub data Ranking { unit: Unit, mean: Units, estimates: List<Estimate>, far_trial: Size? }

pub fn Ranking.trials(self) -> Int { @unit.trials }

pub fn rank(experiment: Experiment) -> Ranking {
  spec count = experiment.results.size
  spec numbers =
    whole_numbers(experiment.results, Unit.for_results(experiment.results).steps_in_one())
  spec units_per_step = 4 * count

  claim result.unit == Unit.for_results(experiment.results)
  claim result.trials() == count and result.unit.per_step() == units_per_step

  // Every mask but 0 is ranked, just once.
  claim result.estimates.size == count - 1
  claim every mask in 1..count {
    any estimate in result.estimates { estimate.mask == mask }
  }

  // Mask 0 is high in every trial, so its contrast is the total.
  claim result.mean * count == contrast(numbers, 0) * units_per_step

  // Any other is high in half of them, so this is its high mean less its low mean.
  claim every estimate in result.estimates {
    estimate.change * count == 2 * contrast(numbers, estimate.mask) * units_per_step
  }

  claim every j, later in result.estimates {
    every i in 0..j { outranks(numbers, result.estimates[i].mask, later.mask) }
  }

  claim is_largest_first(result.estimates)
  claim every trial: Size {
    (result.far_trial == trial) == far_result.is_far(numbers, trial)
  }

  unit = Unit.for_results(experiment.results)
  results = whole_numbers(experiment.results, unit.steps_in_one())
  far_trial = far_result.find(results)
  var contrasts = results
  walsh.transform(edit contrasts)

  estimates =
    largest_first(contrasts).map(mask => Estimate { mask, change: estimate_of(contrasts[mask]) })
  Ranking { unit, mean: mean_of(contrasts[0]), estimates, far_trial }
}

pub spec fn is_largest_first(estimates: [Estimate]) -> Bool {
  every j, later in estimates {
    every i in 0..j { estimates[i].change.abs() >= later.change.abs() }
  }
}

spec fn outranks(values: [Int], a: Mask, b: Mask) -> Bool {
  (of_a, of_b) = (contrast(values, a).abs(), contrast(values, b).abs())
  of_a > of_b or (of_a == of_b and a < b)
}

fn whole_numbers(results: [Measurement], scale: F64) -> List<Int> {
  claim result.size == results.size
  claim every trial, number in result { (results[trial] * scale).round().to_int() == number }

  results.map(measured => {
    (measured * scale).round().to_int() else panic("a scaled result has 14 digits")
  })
}

fn largest_first(contrasts: [Int]) -> List<Mask> {
  require every value in contrasts { value > Int.min_value() }
  claim result.size == contrasts.size - 1
  claim every mask in result { 0 < mask < contrasts.size }
  claim every mask in 1..contrasts.size {
    any ranked in result { ranked == mask }
  }

  claim every j, b in result {
    every i in 0..j {
      contrasts[result[i]].abs() > contrasts[b].abs()
        or (contrasts[result[i]].abs() == contrasts[b].abs() and result[i] < b)
    }
  }

  var order = List.filled_by(contrasts.size - 1, i => u16(i + 1))
  prove every mask in 1..contrasts.size { order[mask - 1] == mask }
  order.sort_by_int(mask => -contrasts[mask].abs())
  order
}
