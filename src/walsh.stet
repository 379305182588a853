// The fast Walsh-Hadamard transform.

// Takes a value for each trial, and leaves a contrast for each mask: the total of the values where
// the mask is high, less the total where it's low. Mask 0 is always high, so it gets the whole
// total.
pub simd fn transform(edit values: [Int]) {
  require values.size.is_power_of_two()

  // Each pass handles one bit of the mask.
  var half = 1
  while half < values.size {
    for start in 0..values.size by 2 * half {
      edit block = values[start..start + 2 * half]
      butterflies(edit block[..half], edit block[half..])
    }

    half *= 2
  }
}

inline fn butterflies(edit lower: [Int], edit upper: [Int]) {
  require lower.size == upper.size

  for i in 0..lower.size {
    (lower[i], upper[i]) = (lower[i] + upper[i], lower[i] - upper[i])
  }
}
