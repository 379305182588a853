// Why the transform's passes add up to the contrasts.
part of walsh

// The value at a position, once the passes have transformed each block of `size` values.
spec fn after_passes(values: [Int], size: Int, at: Int) -> Int {
  decreases size

  if size <= 1 or size > max_trials or at < 0 or at >= max_trials { return values.get(at) else 0 }
  half = size / 2
  if (at & half) == 0 {
    after_passes(values, half, at) + after_passes(values, half, at + half)
  } else {
    after_passes(values, half, at - half) - after_passes(values, half, at)
  }
}

proof fn first_three_passes(values: [Int], start: Int, after: [Int]) {
  require 0 <= start, start + 8 <= values.size <= max_trials, start % 8 == 0
  require after.size == values.size
  require every k in 0..4 {
    after[start + k] == of_four(values, start, k) + of_four(values, start + 4, k)
      and after[start + 4 + k] == of_four(values, start, k) - of_four(values, start + 4, k)
  }

  claim every i in start..start + 8 { after[i] == after_passes(values, 8, i) }
}

// Item k of the transform of the four values from `start`.
spec fn of_four(values: [Int], start: Int, k: Int) -> Int {
  require 0 <= start, start + 4 <= values.size

  (a, b, c, d) = (values[start], values[start + 1], values[start + 2], values[start + 3])
  match k {
    0 => a + b + c + d
    1 => a - b + c - d
    2 => a + b - c - d
    else => a - b - c + d
  }
}

// Each block has the contrasts of its own trials.
proof fn passes_give_contrasts(values: [Int], size: Int, start: Int, at: Int) {
  require 1 <= size <= max_trials, size.is_power_of_two()
  require 0 <= start <= at < start + size <= max_trials, (start & (size - 1)) == 0
  claim after_passes(values, size, at) == block_contrast(values, start, size, u16(at))
  decreases size

  if size > 1 {
    half = size / 2
    halves_of_block(start, half, at)
    lower = if at < start + half { at } else { at - half }
    passes_give_contrasts(values, half, start, lower)
    passes_give_contrasts(values, half, start + half, lower + half)
    low_bits_decide(values, start, half, half, u16(at), u16(lower))
    low_bits_decide(values, start + half, half, half, u16(at), u16(lower + half))
    second_half_of_block(values, start, u16(half), half, u16(at))
  }
}

// One bit of a position says which half of its block it's in.
proof fn halves_of_block(start: Int, half: Int, at: Int) {
  require 1 <= half < max_trials, half.is_power_of_two()
  require 0 <= start <= at < start + 2 * half <= max_trials, (start & (2 * half - 1)) == 0
  claim ((at & half) == 0) == (at < start + half) by bits
}

// The contrast of `count` values, as if the one at `start` were the first trial's.
spec fn block_contrast(values: [Int], start: Int, count: Int, mask: Mask) -> Int {
  if count <= 0 or count > max_trials { return 0 }
  value = values.get(start + count - 1) else 0
  block_contrast(values, start, count - 1, mask)
    + if is_high(mask, u16(count - 1)) { value } else { -value }
}

proof fn low_bits_decide(values: [Int], start: Int, size: Int, count: Int, a: Mask, b: Mask) {
  require 0 <= count <= size < max_trials, size.is_power_of_two(), (Int(a ^ b) & (size - 1)) == 0
  claim block_contrast(values, start, count, a) == block_contrast(values, start, count, b)
  decreases count

  if count > 0 {
    low_bits_decide(values, start, size, count - 1, a, b)
    prove (a & u16(count - 1)) == (b & u16(count - 1)) by bits
  }
}

proof fn second_half_of_block(values: [Int], start: Int, half: u16, count: Int, mask: Mask) {
  require half.is_power_of_two(), 0 <= count <= half

  spec second = block_contrast(values, start + half, count, mask)
  claim block_contrast(values, start, half + count, mask)
    == block_contrast(values, start, half, mask) + if (mask & half) == 0 { second } else { -second }

  decreases count

  if count > 0 {
    second_half_of_block(values, start, half, count - 1, mask)
    top_bit_flips(mask, half, u16(count - 1))
  }
}

proof fn first_block_is_contrast(values: [Int], count: Int, mask: Mask) {
  require 0 <= count <= values.size <= max_trials
  claim block_contrast(values, 0, count, mask)
    == total_where(values[..count], mask, true) - total_where(values[..count], mask, false)
  decreases count

  if count > 0 { first_block_is_contrast(values, count - 1, mask) }
}
