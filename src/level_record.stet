// The levels of every trial on a sheet, in very little memory. A trial's levels have a bit for each
// setting, which is 1 if it's low. On a sound sheet, the XOR of two trials' numbers has the XOR of
// their levels, so a few trials give all the others, and only departures from that need to be kept.
part proofs/level_record

import ./masks { Mask, Trial, is_high }

pub type LevelRecord {
  words: Size,
  // Item i is for a number whose top bit is i. Each is the XOR of some of the trials so far.
  basis: List<Combination?>,
  departures: Map<Trial, List<u64>> = Map(),
  pub readonly added: ProofOnly<List<Combination>> = proof_only([]),
}
  claim is_basis(@basis, @words)
  claim every trial, _ in @departures { has_trial(@added, trial) }
  claim every setting: Size {
    every mask: Mask {
      all_follow(@added, setting, mask)
        == (basis_follows(@basis, setting, mask) and not any_is_low(@departures, setting))
    }
  }

pub data Combination { number: Trial, lows: List<u64> }

pub spec fn is_low(lows: [u64], setting: Size) -> Bool {
  lows.get(setting / 64) is some(word) and has_bit(word, setting % 64)
}

// The setting has the level that the mask plans for this trial.
spec fn follows(trial: Trial, lows: [u64], setting: Size, mask: Mask) -> Bool {
  opaque

  is_low(lows, setting) != is_high(mask, trial)
}

pub spec fn all_follow(rows: [Combination], setting: Size, mask: Mask) -> Bool {
  every row in rows { follows(row.number, row.lows, setting, mask) }
}

pub spec fn has_trial(rows: [Combination], trial: Int) -> Bool {
  any row in rows { row.number == trial }
}

pub fn LevelRecord.new(settings: Size) -> LevelRecord {
  LevelRecord { words: settings.ceil_div(64), basis: List.filled_by(16, _ => none) }
}

// Returns the levels of a trial in which every setting is high.
pub fn LevelRecord.all_high(self) -> List<u64> { List.filled(@words, u64(0)) }

// Takes each trial once, in any order. It leaves `lows` with any value.
pub fn LevelRecord.add(edit self, trial: Trial, edit lows: [u64]) {
  require lows.size == @words
  proved require not has_trial(@added, trial)
  claim @added == old @added + [Combination { number: trial, lows: old lows }]

  rest = @cancel(trial, edit lows)
  proof following_in_first_trial(lows)
  @added = proof_only(@added + [Combination { number: trial, lows: old lows }])
  if rest != 0 {
    @basis[rest.bit_width() - 1] = Combination { number: rest, lows: copy lows }
  } else if lows.any(word => word != 0) {
    @departures[trial] = copy lows
  }
}

// XORs combinations into the number and `lows`, until the number is 0 or none has its top bit.
simd fn LevelRecord.cancel(self, number: Trial, edit lows: [u64]) -> Trial {
  proved require lows.size == @words
  claim result == 0 or @basis[result.bit_width() - 1] is none
  claim are_alike(@basis, result, lows, number, old lows)

  var rest = number
  while rest != 0 and @basis[rest.bit_width() - 1] is some(known) {
    // XORing in the basis neither hides a departure nor makes one.
    invariant are_alike(@basis, rest, lows, number, old lows)

    spec before = lows
    for i, edit word in lows { word ^= known.lows[i] }
    proof xor_keeps_following(rest, before, known, lows)
    rest ^= known.number
  }

  rest
}

// Returns the mask that the basis gives, from its lowest bit up.
pub fn LevelRecord.mask_of(self, setting: Size) -> Mask {
  // With no departure, every trial has the level that the mask plans. With one, no mask would do.
  claim if @has_departure(setting) {
    every mask: Mask { not all_follow(@added, setting, mask) }
  } else {
    all_follow(@added, setting, result)
  }

  var mask: Mask = 0
  for bit, item in @basis {
    invariant mask.bit_width() <= bit and basis_follows(@basis[..bit], setting, mask)

    known = item else continue
    is_wrong = is_high(mask, known.number) == has_flag(known.lows, setting)
    proof top_bit_of_mask(mask, bit, is_wrong)
    mask |= u16(is_wrong) <<% bit
  }

  mask
}

pub spec fn LevelRecord.has_departure(self, setting: Size) -> Bool {
  any_is_low(@departures, setting)
}

spec fn any_is_low(departures: Map<Trial, List<u64>>, setting: Size) -> Bool {
  any _, lows in departures { is_low(lows, setting) }
}

pub fn LevelRecord.follows_its_mask(self, setting: Size) -> Bool {
  claim result == not @has_departure(setting)

  for _, lows in @departures {
    if has_flag(lows, setting) { return false }
  }

  true
}

// Returns the level that was added. `mask` is what `mask_of` gave for the setting.
pub fn LevelRecord.was_high(self, setting: Size, mask: Mask, trial: Trial) -> Bool {
  is_high(mask, trial) != (@departures.get(trial) is some(lows) and has_flag(lows, setting))
}

fn has_flag(words: [u64], at: Size) -> Bool {
  claim result == is_low(words, at)

  (words[at / 64] >> (at % 64)) & 1 == 1
}
