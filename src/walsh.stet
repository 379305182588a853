// The fast Walsh-Hadamard transform.
part proofs/walsh

import ./masks { Mask, is_high, max_trials, top_bit_flips }

// Adds up the values of the trials in which the mask has the given level.
pub spec fn total_where(values: [Int], mask: Mask, high: Bool) -> Int {
  if values.size == 0 or values.size > max_trials { return 0 }
  last = values.size - 1
  total_where(values[..last], mask, high)
    + if is_high(mask, u16(last)) == high { values[last] } else { 0 }
}

pub spec fn contrast(values: [Int], mask: Mask) -> Int {
  total_where(values, mask, true) - total_where(values, mask, false)
}

// Takes a value for each trial, and leaves a contrast for each mask: the total of the values where
// the mask is high, less the total where it's low. Mask 0 is always high, so it gets the whole
// total.
pub simd fn transform(edit values: [Int]) {
  require values.size.is_power_of_two(), values.size <= max_trials
  claim every mask, value in values { value == contrast(old values, u16(mask)) }

  // Each pass handles one bit of the mask. The first three are done together, as their blocks are
  // too short for a loop of their own.
  var half = 1
  if values.size >= 8 {
    for start in 0..values.size by 8 {
      invariant every i in 0..start { values[i] == after_passes(old values, 8, i) }
      invariant every i in start..values.size { values[i] == (old values)[i] }

      transform_eight(edit values[start..start + 8])
      proof first_three_passes(old values, start, values)
    }

    half = 8
  }

  while half < values.size {
    invariant 1 <= half <= values.size and half.is_power_of_two()

    // Each block of `half` values has been transformed.
    invariant every i, value in values { value == after_passes(old values, half, i) }

    for start in 0..values.size by 2 * half {
      invariant every i in 0..start { values[i] == after_passes(old values, 2 * half, i) }
      invariant every i in start..values.size { values[i] == after_passes(old values, half, i) }

      edit block = values[start..start + 2 * half]
      butterflies(edit block[..half], edit block[half..])
      prove every i in start..start + 2 * half {
        values[i] == after_passes(old values, 2 * half, i)
      } by {
        halves_of_block(start, half, i)
      }
    }

    half *= 2
  }

  prove every mask, value in values { value == contrast(old values, u16(mask)) } by {
    passes_give_contrasts(old values, values.size, 0, mask)
    first_block_is_contrast(old values, values.size, u16(mask))
  }
}

inline fn butterflies(edit lower: [Int], edit upper: [Int]) {
  require lower.size == upper.size
  claim every i, sum in lower { sum == (old lower)[i] + (old upper)[i] }
  claim every i, difference in upper { difference == (old lower)[i] - (old upper)[i] }

  for i in 0..lower.size {
    (lower[i], upper[i]) = (lower[i] + upper[i], lower[i] - upper[i])
  }
}

inline fn transform_eight(edit values: [Int]) {
  require values.size == 8

  (a, b, c, d) = transform_four(values[0], values[1], values[2], values[3])
  (e, f, g, h) = transform_four(values[4], values[5], values[6], values[7])
  values.copy_from([a + e, b + f, c + g, d + h, a - e, b - f, c - g, d - h])
}

inline fn transform_four(a: Int, b: Int, c: Int, d: Int) -> (Int, Int, Int, Int) {
  ((a + b) + (c + d), (a - b) + (c - d), (a + b) - (c + d), (a - b) - (c - d))
}
