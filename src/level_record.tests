import random

test "gives back every level, whether or not it follows a mask" (seed: u32, altered: u8) {
  var rng = random.new(seed)
  (trials, settings) = (each(2, 8, 32), each(1, 70))
  planned = List.filled_by(settings, _ => u16(rng.below(trials)))
  var highs = List.filled_by(trials, trial => planned.map(mask => is_high(mask, u16(trial))))
  for _ in 0..altered % 4 {
    edit level = highs[rng.below(trials)][rng.below(settings)]
    level = not level
  }

  var record = LevelRecord(settings), order = List.filled_by(trials, trial => u16(trial))
  rng.shuffle(edit order)
  for trial in order {
    var lows = record.all_high()
    for i, high in highs[trial] { lows[i / 64] |= u64(not high) << (i % 64) }
    record.add(trial, edit lows)
  }

  masks = List.filled_by(settings, i => record.mask_of(i))
  if altered % 4 == 0 { expect masks == planned }
  for i, mask in masks {
    expect order.all(trial => record.was_high(i, mask, trial) == highs[trial][i])
    expect record.follows_its_mask(i) == order.all(trial => highs[trial][i] == is_high(mask, trial))
  }
}
