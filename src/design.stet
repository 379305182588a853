// A mask for each setting of a study. `Design.new` is the only way to make a Design, so nothing
// that the search proposes or a run sheet says is used until it has been checked here.
import ./assignment { are_apart, important_masks, keeps_apart, one_more_apart, pair_has_a_mask }
import ./masks { Mask, combinations_are_even, high_in_half, times_high, times_together }
import ./study { Pair, Study }

pub type Effect = setting(Size) | pair(Pair)

pub fn Effect.name_in(self, study: Study) -> Text {
  match self {
    :setting(i) => study.settings[i].name
    :pair(pair) => "{study.settings[pair.first].name} × {study.settings[pair.second].name}"
  }
}

// Two important effects have the same mask.
pub data Collision { earlier: Effect, later: Effect }

pub type Design {
  pub readonly study: Study,
  pub readonly masks: List<Mask>,
  important: Map<Mask, Effect>,
  positions: List<u16>,  // For each mask, this has the position of its setting, or else 0.
}
  claim @masks.size == @study.settings.size
  claim every mask in @masks { 0 < mask < @study.trials }
  claim @positions.size == @study.trials
  claim every mask in @masks {
    @positions[mask] < @masks.size and @masks[@positions[mask]] == mask
  }
  claim every mask, i in @positions { i == 0 or (i < @masks.size and @masks[i] == mask) }
  // Each important effect is the one owner of its mask.
  claim every i, mask in @masks { @important.get(mask) is some(:setting(owner)) and owner == i }
  claim every pair in @study.pairs {
    @important.get(@masks[pair.first] ^ @masks[pair.second]) == Effect.pair(pair)
  }
  claim every mask, effect in @important {
    match effect {
      :setting(i) => i < @masks.size and @masks[i] == mask
      :pair(pair) =>
        pair.second < @masks.size and (@masks[pair.first] ^ @masks[pair.second]) == mask
    }
  }

pub fn Design.new(take study: Study, take masks: List<Mask>) -> Design {
  require masks.size == study.settings.size, every mask in masks { 0 < mask < study.trials }
  claim if succeeds { result.study == old study and result.masks == old masks }
  claim succeeds == keeps_apart(old study, old masks)

  var important = Map<Mask, Effect>()
  spec wanted = important_masks(study.pairs, masks)
  for i, mask in masks {
    proof one_more_apart(wanted, i, study.trials)
    reserve(edit important, mask, :setting(i))
  }

  for i, pair in study.pairs {
    invariant are_apart(wanted[..masks.size + i], study.trials)
    invariant every other: Mask { important.has(other) == wanted[..masks.size + i].has(other) }

    proof pair_has_a_mask(study, masks, i)
    proof one_more_apart(wanted, masks.size + i, study.trials)
    reserve(edit important, masks[pair.first] ^ masks[pair.second], :pair(pair))
  }

  positions = list_positions(masks, study.trials)
  Design { study, masks, important, positions }
}

fn list_positions(masks: [Mask], trials: Size) -> List<u16> {
  require every mask in masks { mask < trials }
  claim result.size == trials
  claim every mask in masks { result[mask] < masks.size and masks[result[mask]] == mask }
  claim every mask, i in result { i == 0 or (i < masks.size and masks[i] == mask) }

  var positions = List.filled(trials, u16(0))
  for i, mask in masks { positions[mask] = u16(i) }

  positions
}

fn reserve(edit important: Map<Mask, Effect>, mask: Mask, effect: Effect) {
  if important.get(mask) is some(earlier) { fail Collision { earlier, later: effect } }
  important[mask] = effect
}

// Returns the setting or suspected pair that has this mask.
pub fn Design.important_effect(self, mask: Mask) -> Effect? { @important.get(mask) }

// Returns all the pairs that have this mask, suspected or not.
pub fn Design.pairs_with(self, mask: Mask) -> List<Pair> {
  claim every pair in result {
    pair.second < @masks.size and (@masks[pair.first] ^ @masks[pair.second]) == mask
  }

  claim every second in 0..@masks.size {
    every first in 0..second {
      if (@masks[first] ^ @masks[second]) == mask { result.has(Pair { first, second }) }
    }
  }

  claim every j, later in result {
    every i in 0..j { result[i].first < later.first }
  }

  // XOR undoes itself, so each setting has only one possible partner.
  var pairs = List<Pair>()
  for first, own in @masks {
    invariant every pair in pairs { pair.first < first }
    invariant every a in 0..first {
      every b in a + 1..@masks.size {
        if (@masks[a] ^ @masks[b]) == mask { pairs.has(Pair { first: a, second: b }) }
      }
    }

    prove every other in @masks {
      if (own ^ other) == mask { (own ^ mask) == other }
    }

    if @positions.get(own ^ mask) is some(second) and first < second {
      pairs.push(Pair { first, second })
    }
  }

  pairs
}

// Returns every setting and pair that has this mask, with the important one first. The trials can't
// tell these apart.
pub fn Design.effects_with(self, mask: Mask) -> List<Effect> {
  claim every effect in result { @has_effect(effect) and @mask_of(effect) == mask }
  claim every effect: Effect {
    if @has_effect(effect) and @mask_of(effect) == mask { result.has(effect) }
  }

  // No effect is listed twice. The ranking calls the first one suspected, if any is.
  claim every j, later in result {
    every i in 0..j { result[i] != later }
  }

  claim every i, effect in result {
    if @is_important(effect) { i == 0 }
  }

  var effects = List<Effect>()
  important = @important_effect(mask)
  if important is some(effect) { effects.push(effect) }
  pairs = @pairs_with(mask)
  for at, pair in pairs {
    invariant every done in pairs[..at] { effects.has(:pair(done)) }
    invariant if important is some(effect) { effects.first() == effect }
    invariant every i, effect in effects {
      (i == 0 and important == effect)
        or (important != effect and effect is :pair(done) and pairs[..at].has(done))
    }

    if important != Effect.pair(pair) { effects.push(:pair(pair)) }
  }

  effects
}

spec fn Design.has_effect(self, effect: Effect) -> Bool {
  match effect {
    :setting(i) => i < @masks.size
    :pair(pair) => pair.second < @masks.size
  }
}

spec fn Design.is_important(self, effect: Effect) -> Bool {
  match effect {
    :setting(i) => i < @masks.size
    :pair(pair) => @study.pairs.has(pair)
  }
}

spec fn Design.mask_of(self, effect: Effect) -> Mask {
  match effect {
    :setting(i) => @masks.get(i) else 0
    :pair(pair) => (@masks.get(pair.first) else 0) ^ (@masks.get(pair.second) else 0)
  }
}

pub proof fn important_effects_never_share_a_mask(design: Design, a: Effect, b: Effect) {
  require design.is_important(a), design.is_important(b), a != b
  claim design.mask_of(a) != design.mask_of(b)
}

pub proof fn each_setting_is_high_in_half_the_trials(design: Design, setting: Size) {
  require setting < design.masks.size
  claim 2 * times_high(design.masks[setting], design.study.trials) == design.study.trials

  high_in_half(design.masks[setting], design.study.trials)
}

pub proof fn every_pair_shows_each_combination_equally(
  design: Design,
  pair: Pair,
  a_high: Bool,
  b_high: Bool,
) {
  require pair.second < design.masks.size

  spec a = design.masks[pair.first]
  spec b = design.masks[pair.second]
  claim 4 * times_together(a, a_high, b, b_high, design.study.trials) == design.study.trials

  combinations_are_even(a, a_high, b, b_high, design.study.trials)
}
