// Estimates the effect of every mask from the results.
import ./filled_sheet { Experiment, Measurement }
import ./masks { Mask }
import ./walsh

// `change` is the mean result where the mask is high, less the mean where it's low.
pub data Estimate { mask: Mask, change: F64 }

// The estimates go from the largest change to the smallest, up or down. Ties are in order of mask.
pub data Ranking { mean: F64, estimates: List<Estimate> }

// The results are added up as whole numbers, so that rounding can't break a tie or make an effect
// out of nothing. With this many digits, the total of 65,536 results still fits in an Int.
const digits_kept = 14

pub fn rank(experiment: Experiment) -> Ranking {
  scale = scale_for(experiment.results)
  var contrasts = experiment.results.map(result => {
    (result * scale).round().to_int() else panic("a scaled result has 14 digits")
  })

  walsh.transform(edit contrasts)

  var order = List.filled_by(contrasts.size - 1, i => u16(i + 1))
  order.sort_by_int(mask => -contrasts[mask].abs())
  trials = F64(contrasts.size)
  Ranking {
    mean: F64(contrasts[0]) / trials / scale,
    estimates: order.map(mask => Estimate {
      mask,
      change: 2.0 * F64(contrasts[mask]) / trials / scale,
    }),
  }
}

// Returns the power of ten that gives the largest result `digits_kept` digits before its point.
fn scale_for(results: [Measurement]) -> F64 {
  var largest = 0.0
  for result in results { largest = max(largest, result.abs()) }
  if largest == 0.0 { return 1.0 }

  // Parsing gives the nearest float, which repeated multiplication may not.
  "1e{digits_kept - 1 - magnitude(largest)}".to_float() else panic("a result's size is limited")
}

// Returns the power of ten of a number's first digit.
pub fn magnitude(number: F64) -> Int {
  number.abs().log10().floor().to_int() else panic("the number is finite, and isn't 0")
}
