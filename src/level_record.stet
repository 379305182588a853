// The levels of every trial on a sheet, in very little memory. A trial's levels have a bit for each
// setting, which is 1 if it's low. On a sound sheet, the XOR of two trials' numbers has the XOR of
// their levels, so a few trials give all the others, and only departures from that need to be kept.
import ./masks { Mask, Trial, is_high }

pub type LevelRecord {
  words: Size,
  // Item i is for a number whose top bit is i. Each is the XOR of some of the trials so far.
  basis: List<Combination?>,
  departures: Map<Trial, List<u64>> = Map(),
}

data Combination { number: Trial, lows: List<u64> }

pub fn LevelRecord.new(settings: Size) -> LevelRecord {
  LevelRecord { words: settings.ceil_div(64), basis: List.filled_by(16, _ => none) }
}

// Returns the levels of a trial in which every setting is high.
pub fn LevelRecord.all_high(self) -> List<u64> { List.filled(@words, u64(0)) }

// Takes each trial once, in any order. It leaves `lows` with any value.
pub fn LevelRecord.add(edit self, trial: Trial, edit lows: [u64]) {
  rest = @cancel(trial, edit lows)
  if rest != 0 {
    @basis[rest.bit_width() - 1] = Combination { number: rest, lows: copy lows }
  } else if lows.any(word => word != 0) {
    @departures[trial] = copy lows
  }
}

// XORs combinations into the number and `lows`, until the number is 0 or none has its top bit.
simd fn LevelRecord.cancel(self, number: Trial, edit lows: [u64]) -> Trial {
  var rest = number
  while rest != 0 and @basis[rest.bit_width() - 1] is some(known) {
    rest ^= known.number
    for i, edit word in lows { word ^= known.lows[i] }
  }

  rest
}

// Once every trial has been added, this returns the masks that the basis gives.
pub fn LevelRecord.masks(self, settings: Size) -> List<Mask> {
  var masks = List.filled(settings, u16(0))
  for bit, known in @basis {
    if known is none { break }
    var lows = @all_high()
    _ = @cancel(u16(1 << bit), edit lows)
    for setting, edit mask in masks { mask |= u16(has_bit(lows, setting)) << bit }
  }

  masks
}

pub fn LevelRecord.follows_its_mask(self, setting: Size) -> Bool {
  not @departures.any((_, lows) => has_bit(lows, setting))
}

// Returns the level that was added. `mask` is what `masks` gave for the setting.
pub fn LevelRecord.was_high(self, setting: Size, mask: Mask, trial: Trial) -> Bool {
  is_high(mask, trial) != (@departures.get(trial) is some(lows) and has_bit(lows, setting))
}

fn has_bit(words: [u64], at: Size) -> Bool { (words[at / 64] >> (at % 64)) & 1 == 1 }
