// What a choice's total is, and what it means for one to be the best.
part of choices

pub spec fn is_high_in(levels: [Bool], at: Int) -> Bool { 0 <= at < levels.size and levels[at] }

pub spec fn plus_if(is_high: Bool, weight: Int) -> Int {
  if is_high { weight } else { -weight }
}

pub spec fn agree_before(end: Int, a: [Bool], b: [Bool]) -> Bool {
  every at in 0..end { is_high_in(a, at) == is_high_in(b, at) }
}

// The smaller this is, the better the total.
pub spec fn Goal.miss(self, total: Int) -> Int {
  match self {
    :lowest => total
    :highest => -total
    :nearest(target) => max(total - target, target - total)
  }
}

// The other levels are no better. They're worse if they're low where the two first differ.
pub spec fn holds_against(best: Choice, other: [Bool], total: Int, count: Int, goal: Goal) -> Bool {
  goal.miss(best.total) <= goal.miss(total) and every at in 0..count {
    if is_first_low_at(at, other, best.levels) { goal.miss(best.total) < goal.miss(total) }
  }
}

pub spec fn is_first_low_at(at: Int, levels: [Bool], others: [Bool]) -> Bool {
  agree_before(at, others, levels) and not is_high_in(levels, at) and is_high_in(others, at)
}

pub spec fn has_earlier_pairs(settings: [Weights]) -> Bool {
  every at, weights in settings { weights.pairs.size == at }
}

pub spec fn signed_sum(weights: [i128], levels: [Bool]) -> Int {
  if weights.size == 0 { return 0 }
  last = weights.size - 1
  signed_sum(weights[..last], levels) + plus_if(is_high_in(levels, last), weights[last])
}

// What the settings from `at` on add to the total.
pub spec fn total_from(at: Int, settings: [Weights], levels: [Bool]) -> Int {
  decreases settings.size - at

  if at < 0 or at >= settings.size { return 0 }
  settings[at].share(at, levels) + total_from(at + 1, settings, levels)
}

pub spec fn Weights.share(self, at: Int, levels: [Bool]) -> Int {
  plus_if(is_high_in(levels, at), @own + signed_sum(@pairs, levels))
}

proof fn later_levels_are_ignored(weights: [i128], a: [Bool], b: [Bool]) {
  claim if agree_before(weights.size, a, b) { signed_sum(weights, a) == signed_sum(weights, b) }
}
