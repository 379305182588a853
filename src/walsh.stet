// The fast Walsh-Hadamard transform.

// Takes a value for each trial, and leaves a contrast for each mask: the total of the values where
// the mask is high, less the total where it's low. Mask 0 is always high, so it gets the whole
// total.
pub simd fn transform(edit values: [Int]) {
  require values.size.is_power_of_two()

  // Each pass handles one bit of the mask. The first three are done together, as their blocks are
  // too short for a loop of their own.
  var half = 1
  if values.size >= 8 {
    for start in 0..values.size by 8 { transform_eight(edit values[start..start + 8]) }
    half = 8
  }

  while half < values.size {
    for start in 0..values.size by 2 * half {
      edit block = values[start..start + 2 * half]
      butterflies(edit block[..half], edit block[half..])
    }

    half *= 2
  }
}

inline fn butterflies(edit lower: [Int], edit upper: [Int]) {
  require lower.size == upper.size

  for i in 0..lower.size {
    (lower[i], upper[i]) = (lower[i] + upper[i], lower[i] - upper[i])
  }
}

inline fn transform_eight(edit values: [Int]) {
  require values.size == 8

  (a, b, c, d) = transform_four(values[0], values[1], values[2], values[3])
  (e, f, g, h) = transform_four(values[4], values[5], values[6], values[7])
  values.copy_from([a + e, b + f, c + g, d + h, a - e, b - f, c - g, d - h])
}

inline fn transform_four(a: Int, b: Int, c: Int, d: Int) -> (Int, Int, Int, Int) {
  ((a + b) + (c + d), (a - b) + (c - d), (a + b) - (c + d), (a - b) - (c - d))
}
