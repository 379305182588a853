// Why one transform finds the mask that a column follows.
part of extra_column

proof fn full_agreement(signs: [Int], mask: Mask) {
  require signs.size <= max_trials, every sign in signs { sign == 1 or sign == -1 }
  claim contrast(signs, mask) <= signs.size
  claim (contrast(signs, mask) == signs.size)
    == every trial, sign in signs { (sign == 1) == is_high(mask, u16(trial)) }
  decreases signs.size

  if signs.size > 0 { full_agreement(signs[..signs.size - 1], mask) }
}

spec fn lowest_bit(mask: Mask) -> u16 { mask & (~mask +% 1) }

proof fn masks_differ(a: Mask, b: Mask) {
  require a != b
  claim lowest_bit(a ^ b) <= max(a, b) by bits
  claim is_high(a, lowest_bit(a ^ b)) != is_high(b, lowest_bit(a ^ b)) by bits
}

proof fn follows_one_mask(values: [Text], a: Mask, b: Mask) {
  require follows(values, a), follows(values, b)
  claim a == b

  if a != b {
    masks_differ(a, b)
    spec trial = lowest_bit(a ^ b)
    prove (values[trial] == values[0]) == is_high(a, trial)
  }
}
