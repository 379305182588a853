// Tries every choice of levels for a few settings, and keeps the best. With pairs, or a number to
// come near, no shortcut is sure to find it.
part proofs/choices

pub const max_settings = 24

pub type Goal = lowest | highest | nearest(target: i128)

// A setting's own weight, and that of its pair with each setting before it.
pub data Weights { own: i128, pairs: List<i128> }

// Each level is true for high.
pub data Choice { levels: [Bool; max_settings], total: i128 }

pub fn signed(weight: i128, is_high: Bool) -> i128 {
  if is_high { weight } else { -weight }
}

// A choice's total is `base`, plus each weight whose effect is high, less each whose effect is low.
// Of two that tie, the one that's low at the first setting where they differ wins.
pub fn find_best(base: i128, settings: [Weights], goal: Goal) -> Choice {
  require settings.size <= max_settings
  proved require has_earlier_pairs(settings)
  claim result.total == base + total_from(0, settings, result.levels)
  claim every other: List<Bool> {
    holds_against(result, other, base + total_from(0, settings, other), settings.size, goal)
  }

  complete(Choice { levels: [false; max_settings], total: base }, 0, settings, goal)
}

// `start` has the levels of the settings before `at`, and their total.
fn complete(start: Choice, at: Size, settings: [Weights], goal: Goal) -> Choice {
  proved require at <= settings.size <= max_settings, has_earlier_pairs(settings)
  claim agree_before(at, start.levels, result.levels)
  claim result.total == start.total + total_from(at, settings, result.levels)
  claim every other: List<Bool> {
    if agree_before(at, start.levels, other) {
      holds_against(
        result,
        other,
        start.total + total_from(at, settings, other),
        settings.size,
        goal,
      )
    }
  }

  if at == settings.size { return start }
  weight = settings[at].given(start.levels)

  // The weight holds for every way of going on, since its pairs are all with earlier settings.
  prove every other: List<Bool> {
    if agree_before(at, start.levels, other) {
      weight == settings[at].own + signed_sum(settings[at].pairs, other)
    }
  } by {
    // A setting has weights only for its pairs with earlier ones.
    later_levels_are_ignored(settings[at].pairs, start.levels, other)
  }

  low = complete(start.with_level(at, false, weight), at + 1, settings, goal)
  high = complete(start.with_level(at, true, weight), at + 1, settings, goal)
  if goal.prefers(high.total, low.total) { high } else { low }
}

// Returns what a setting adds by being high, given the levels of those before it.
fn Weights.given(self, levels: [Bool]) -> i128 {
  claim result == @own + signed_sum(@pairs, levels)

  var total = @own
  for other, weight in @pairs { total += signed(weight, levels[other]) }

  total
}

fn Choice.with_level(self, at: Size, is_high: Bool, weight: i128) -> Choice {
  var levels = @levels
  levels[at] = is_high
  Choice { levels, total: @total + signed(weight, is_high) }
}

// Returns false for a tie. The number to come near may be too large to subtract from, so it's
// compared with the point halfway between the totals.
fn Goal.prefers(self, a: i128, b: i128) -> Bool {
  claim result == (@miss(a) < @miss(b))

  match self {
    :lowest => a < b
    :highest => a > b
    // The halfway point is rounded toward `b`, which keeps the comparison exact.
    :nearest(target) => (a < b and target < (a + b + 1) >> 1) or (a > b and target > (a + b) >> 1)
  }
}
