// Why the basis and the departures say just what all of the trials do.
part of level_record

spec fn is_basis(basis: [Combination?], words: Int) -> Bool {
  basis.size == 16 and every bit, item in basis {
    if item is some(known) {
      known.number.bit_width() == bit + 1 and known.lows.size == words
    }
  }
}

spec fn basis_follows(basis: [Combination?], setting: Size, mask: Mask) -> Bool {
  every item in basis {
    if item is some(known) { follows(known.number, known.lows, setting, mask) }
  }
}

// For any mask that the basis follows, either both of these follow it or neither does.
spec fn are_alike(basis: [Combination?], a: Trial, a_lows: [u64], b: Trial, b_lows: [u64]) -> Bool {
  every setting: Size {
    every mask: Mask {
      if basis_follows(basis, setting, mask) {
        follows(a, a_lows, setting, mask) == follows(b, b_lows, setting, mask)
      }
    }
  }
}

proof fn xor_keeps_following(number: Trial, before: [u64], known: Combination, after: [u64]) {
  require after.size == before.size == known.lows.size
  require every i, word in after { word == before[i] ^ known.lows[i] }
  claim every setting: Size {
    every mask: Mask {
      if follows(known.number, known.lows, setting, mask) {
        follows(number ^ known.number, after, setting, mask)
          == follows(number, before, setting, mask)
      }
    }
  } by {
    level_in_xor_of_trials(mask, number, known.number)
  }
}

proof fn level_in_xor_of_trials(mask: Mask, a: Trial, b: Trial) {
  claim is_high(mask, a ^ b) == (is_high(mask, a) == is_high(mask, b)) by bits
}

// Every mask is high in trial 0.
proof fn following_in_first_trial(lows: [u64]) {
  claim every setting: Size {
    every mask: Mask { follows(0, lows, setting, mask) == not is_low(lows, setting) }
  }

  claim if lows.all(word => word == 0) {
    every setting: Size { not is_low(lows, setting) }
  }
}

// A new top bit of a mask flips its level in a number with that top bit, and in no smaller one.
proof fn top_bit_of_mask(mask: Mask, bit: Int, is_set: Bool) {
  require 0 <= bit < 16, mask.bit_width() <= bit

  spec wider = mask | (u16(is_set) <<% bit)
  claim wider.bit_width() <= bit + 1 by bits
  claim every number: Trial {
    if number.bit_width() <= bit + 1 {
      is_high(wider, number)
        == (is_high(mask, number) != (is_set and number.bit_width() == bit + 1))
    }
  }
}
