// The one unit that a ranking and its advice are counted in, so that they need only whole numbers.
//
// The results are first rounded to whole *steps*, and a step has `fineness` units for each trial.
// A mean divides a total by the trials, and an estimate divides a contrast by half of them, so:
// - The mean, half of an estimate, and so any prediction, are multiples of 4.
// - An estimate is a multiple of 8, which leaves the worked-out line no remainder.
// - A comparison or a tie can only turn at an even number: at an estimate, or halfway between two
//   predictions. So an odd number can stand for any typed one that's between its two neighbors.
import big { Integer }
import ./measurement { Measurement }

pub type Units = i128

// A step is 10^-`power`.
pub data Unit { power: Int, trials: Int }

const fineness = 4

pub fn Unit.per_step(self) -> Int { fineness * @trials }

// Takes the total of all the results, in steps.
pub fn mean_of(total: Int) -> Units { fineness * i128(total) }

// Takes a mask's contrast, in steps.
pub fn estimate_of(contrast: Int) -> Units { 2 * mean_of(contrast) }

// Converts `digits` times 10^`power` to a number of units that compares just as it does.
pub fn Unit.stand_in_for(self, digits: Integer, power: Int) -> Units {
  (ten, shift) = (Integer.from_int(10), power + @power)
  scaled = digits.mul_int(@per_step() / 2).mul(ten.pow(max(shift, 0)))
  twos = scaled.div_rem_floor(ten.pow(max(-shift, 0))) else panic("no power of ten is 0")
  units = twos.quotient.mul_int(2).add_int(Int(not twos.remainder.is_zero()))

  // Predictions stay under 2^82 units, so all numbers beyond an i128 compare as its ends do.
  units.to_i128() else if digits.negative { i128.min_value() } else { i128.max_value() }
}

// The results are added up as whole numbers, so that rounding can't break a tie or make an effect
// out of nothing. With this many digits, the total of 65,536 results still fits in an Int.
const digits_kept = 14

// Chooses the step that gives the largest result `digits_kept` digits.
pub fn Unit.for_results(results: [Measurement]) -> Unit {
  claim result.trials == results.size

  var largest = 0.0
  for result in results { largest = max(largest, result.abs()) }
  power = if largest == 0.0 { 0 } else { digits_kept - 1 - magnitude(largest) }
  Unit { power, trials: results.size }
}

// Parsing gives the nearest float, which repeated multiplication may not.
pub fn Unit.steps_in_one(self) -> F64 {
  "1e{@power}".to_float() else panic("a result's size is limited")
}

// Returns the power of ten of a number's first digit.
pub fn magnitude(number: F64) -> Int {
  number.abs().log10().floor().to_int() else panic("the number is finite, and isn't 0")
}
