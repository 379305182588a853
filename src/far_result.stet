// Finds a result that's so far from all the others that it may have been mistyped. One such slip
// moves every estimate by the same amount, up or down, and so can hide all the real effects.

const min_trials = 8

// It's above all the others or below them all, by more than twice the gap between any two of them.
pub spec fn is_far(results: [Int], trial: Int) -> Bool {
  own = results.get(trial) else return false
  results.size >= 8 and (is_beyond(results, trial, own, 1) or is_beyond(results, trial, own, -1))
}

spec fn is_beyond(results: [Int], trial: Int, own: Int, direction: Int) -> Bool {
  every i, other in results {
    every j, a in results {
      every k, b in results {
        if i != trial and j != trial and k != trial { direction * (own - other) > 2 * (a - b) }
      }
    }
  }
}

// Returns its trial, counting from 0. No two results can both be far.
pub fn find(results: [Int]) -> Size? {
  claim every trial: Size { (result == trial) == is_far(results, trial) }

  if results.size < min_trials { return none }
  highest = results.find_max_by(number => number) else panic("there are some")
  lowest = results.find_min_by(number => number) else panic("there are some")
  if stands_apart(results, highest) { return highest }
  if stands_apart(results, lowest) { return lowest }
  none
}

fn stands_apart(results: [Int], trial: Size) -> Bool {
  require results.size >= min_trials, trial < results.size
  claim result == is_far(results, trial)

  var lowest = if trial == 0 { 1 } else { 0 }, highest = lowest
  for i, other in results {
    invariant every done in 0..i {
      if done != trial { results[lowest] <= results[done] <= results[highest] }
    }

    if i == trial { continue }
    if other < results[lowest] { lowest = i }
    if other > results[highest] { highest = i }
  }

  (low, high) = (results[lowest], results[highest])
  max(results[trial] - high, low - results[trial]) > 2 * (high - low)
}
