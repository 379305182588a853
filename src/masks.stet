// The arithmetic of a two-level experiment. Trials are numbered from 0, and an effect's mask says
// which bits of a trial's number decide its level there.

pub type Mask = u16
pub type Trial = u16

pub const max_trials = 1 << 16

pub type TrialCount = Int where 2 <= it <= max_trials and it.is_power_of_two()

// An effect is high where its mask picks an even number of the trial's bits. With odd in place of
// even, an interaction would have the opposite sign to the XOR of its settings' masks.
pub fn is_high(mask: Mask, trial: Trial) -> Bool { (mask & trial).count_ones() % 2 == 0 }

// The XOR of two masks is their interaction, which is high wherever the two have the same level.
pub proof fn xor_is_interaction(a: Mask, b: Mask, trial: Trial) {
  claim is_high(a ^ b, trial) == (is_high(a, trial) == is_high(b, trial)) by bits
}

// Counts the trials in which the mask is high, among the first `trials`.
pub spec fn times_high(mask: Mask, trials: Int) -> Int {
  if trials <= 0 or trials > max_trials { return 0 }
  times_high(mask, trials - 1) + Int(is_high(mask, u16(trials - 1)))
}

// Counts the trials in which two masks have the given levels, among the first `trials`.
pub spec fn times_together(a: Mask, a_high: Bool, b: Mask, b_high: Bool, trials: Int) -> Int {
  if trials <= 0 or trials > max_trials { return 0 }
  last = u16(trials - 1)
  times_together(a, a_high, b, b_high, trials - 1)
    + Int(is_high(a, last) == a_high and is_high(b, last) == b_high)
}

pub spec fn first_trials(count: Int) -> [Trial] {
  claim if 0 <= count <= max_trials { result.size == count }
  claim every i, trial in result { trial == i }

  if count <= 0 or count > max_trials { return [] }
  first_trials(count - 1) + [u16(count - 1)]
}

pub proof fn highs_are_counted(mask: Mask, trials: Int) {
  claim times_high(mask, trials) == first_trials(trials).count(trial => is_high(mask, trial))
}

pub proof fn combinations_are_counted(a: Mask, a_high: Bool, b: Mask, b_high: Bool, trials: Int) {
  claim times_together(a, a_high, b, b_high, trials) == first_trials(trials)
    .count(trial => is_high(a, trial) == a_high and is_high(b, trial) == b_high)
}

pub proof fn high_in_half(mask: Mask, trials: TrialCount) {
  require 0 < mask < trials
  claim 2 * times_high(mask, trials) == trials

  low_bits_balance(mask, trials)
}

pub proof fn combinations_are_even(
  a: Mask,
  a_high: Bool,
  b: Mask,
  b_high: Bool,
  trials: TrialCount,
) {
  require 0 < a < trials, 0 < b < trials, a != b
  claim 4 * times_together(a, a_high, b, b_high, trials) == trials

  high_in_half(a, trials)
  high_in_half(b, trials)
  high_in_half(a ^ b, trials)
  combinations_follow_from_highs(a, a_high, b, b_high, trials)
}

// If the mask has the top bit of a trial's number, the second half of the trials mirrors the first.
// Otherwise it repeats the first, which is balanced by induction.
proof fn low_bits_balance(mask: Mask, trials: TrialCount) {
  require (Int(mask) & (trials - 1)) != 0
  claim 2 * times_high(mask, trials) == trials
  decreases trials

  half = trials / 2
  second_half(mask, u16(half), half)
  if (mask & u16(half)) == 0 { low_bits_balance(mask, half) }
}

proof fn second_half(mask: Mask, half: u16, count: Int) {
  require half.is_power_of_two(), 0 <= count <= half
  claim times_high(mask, half + count) - times_high(mask, half)
    == if (mask & half) == 0 { times_high(mask, count) } else { count - times_high(mask, count) }
  decreases count

  if count > 0 {
    second_half(mask, half, count - 1)
    top_bit_flips(mask, half, u16(count - 1))
  }
}

pub proof fn top_bit_flips(mask: Mask, half: u16, trial: Trial) {
  require half.is_power_of_two(), trial < half
  claim is_high(mask, half + trial) == (is_high(mask, trial) == ((mask & half) == 0)) by bits
}

// How many more of the trials have the mask at the given level than at the other.
spec fn surplus(mask: Mask, high: Bool, trials: Int) -> Int {
  if high { 2 * times_high(mask, trials) - trials } else { trials - 2 * times_high(mask, trials) }
}

proof fn combinations_follow_from_highs(a: Mask, a_high: Bool, b: Mask, b_high: Bool, trials: Int) {
  require 0 <= trials <= max_trials
  claim 4 * times_together(a, a_high, b, b_high, trials)
    == trials
      + surplus(a, a_high, trials)
      + surplus(b, b_high, trials)
      + surplus(a ^ b, a_high == b_high, trials)
  decreases trials

  if trials > 0 {
    combinations_follow_from_highs(a, a_high, b, b_high, trials - 1)
    xor_is_interaction(a, b, u16(trials - 1))
  }
}
