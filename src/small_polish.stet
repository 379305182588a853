// Polishing for up to 128 trials. It makes the same moves as for a large study, but its tables have
// a byte for each mask, and fit in vector registers.
import masks as bit_masks
import ./masks { Mask }
import ./polish { Candidate, Confusion }
import ./search { Problem }

type Table<rows> = [[u8; 64]; rows]

// What each mask holds. A mask has at most 64 pairs, as each setting has one possible partner for
// it.
type Tally<rows> { settings: Table<rows>, suspected: Table<rows>, pair_counts: Table<rows> }

pub simd fn polish<rows>(problem: Problem, take masks: List<Mask>, edit work: Int) -> Candidate {
  require problem.trials <= 64 * rows

  empty = [[u8(0); 64]; rows]
  var tally = Tally { settings: empty, suspected: empty, pair_counts: empty }
  for setting, mask in masks {
    tally.place(mask, partners_of<rows>(problem, setting, masks))
  }

  var setting = 0, unmoved = 0
  while unmoved < masks.size and work > 0 {
    before = masks[setting]
    partners = partners_of<rows>(problem, setting, masks)
    tally.lift(before, partners)
    work -= 3 * masks.size

    var after = before
    if not tally.is_harmless(before) {
      work -= problem.trials
      open = tally.open_masks(problem, setting, masks)
      (best, looked_at) = tally.best_mask(before, open, partners)
      work -= looked_at * masks.size
      after = best
    }

    tally.place(after, partners)
    masks[setting] = after
    unmoved = if after == before { unmoved + 1 } else { 1 }
    setting = if setting + 1 < masks.size { setting + 1 } else { 0 }
  }

  Candidate { masks, confusion: tally.confusion() }
}

inline fn partners_of<rows>(problem: Problem, setting: Size, masks: [Mask]) -> Table<rows> {
  var partners = [[u8(0); 64]; rows]
  for partner in problem.partners[setting] { put(edit partners, masks[partner], 1) }
  partners
}

inline fn Tally.place(edit self, mask: Mask, partners: Table<rows>) {
  pairs = xored(@settings, mask)
  suspected = xored(partners, mask)
  for row in 0..rows {
    for k in 0..64 { @pair_counts[row][k] += pairs[row][k] }
    for k in 0..64 { @suspected[row][k] |= suspected[row][k] }
  }

  put(edit @settings, mask, 1)
}

inline fn Tally.lift(edit self, mask: Mask, partners: Table<rows>) {
  put(edit @settings, mask, 0)
  pairs = xored(@settings, mask)
  suspected = xored(partners, mask)
  for row in 0..rows {
    for k in 0..64 { @pair_counts[row][k] -= pairs[row][k] }
    for k in 0..64 { @suspected[row][k] &= ~suspected[row][k] }
  }
}

// Returns true if the setting that's lifted would add no confusion with this mask.
inline fn Tally.is_harmless(self, mask: Mask) -> Bool {
  var effects = xored(@settings, mask), shared: u64 = 0
  put(edit effects, mask, 1)
  for row in 0..rows {
    shared |= bit_masks.bitmask_x64(k => min(effects[row][k], @pair_counts[row][k]) != 0)
  }

  shared == 0
}

// Returns a bit for each mask that the setting that's lifted could take, with no collision.
inline fn Tally.open_masks(self, problem: Problem, setting: Size, masks: [Mask]) -> [u64; rows] {
  var taken = [[u8(0); 64]; rows]
  for row in 0..rows {
    for k in 0..64 { taken[row][k] = @settings[row][k] | @suspected[row][k] }
  }

  var closed = copy taken
  for partner in problem.partners[setting] {
    moved = xored(taken, masks[partner])
    for row in 0..rows {
      for k in 0..64 { closed[row][k] |= moved[row][k] }
    }
  }

  var open = [u64(0); rows]
  for row in 0..rows { open[row] = bit_masks.bitmask_x64(k => closed[row][k] == 0) }
  open[0] &= (u64.max_value() >> (64 - min(problem.trials, 64))) - 1
  open
}

// Returns the best of the open masks, and how many of them could have been, when their turn came. A
// tie goes to `current`, so the moves end.
inline fn Tally.best_mask(
  self,
  current: Mask,
  open: [u64; rows],
  partners: Table<rows>,
) -> (Mask, Int) {
  counts = @pair_counts
  var fewest = counts[current / 64][current % 64], hopeful = [u64(0); rows], total = 0
  for row in 0..rows {
    hopeful[row] = open[row] & bit_masks.bitmask_x64(k => counts[row][k] <= fewest)
    total += hopeful[row].count_ones()
  }

  if total == 1 { return (current, 1) }
  var best = current, least = @added_sharing(current, partners), looked_at = 0
  for row in 0..rows {
    var rest = hopeful[row]
    while rest != 0 {
      k = rest.trailing_zeros()
      rest &= rest - 1
      if counts[row][k] > fewest { continue }
      mask = u16(64 * row + k)
      added = @added_sharing(mask, partners)
      looked_at += 1
      if counts[row][k] < fewest or added < least {
        (best, fewest, least) = (mask, counts[row][k], added)
      }
    }
  }

  (best, looked_at)
}

// Returns how much the last two kinds of confusion would grow, as one number that orders them.
inline fn Tally.added_sharing(self, mask: Mask, partners: Table<rows>) -> Int {
  pairs = xored(@settings, mask)
  of_suspected_pairs =
    count_in_both(pairs, @suspected) + total_where(xored(partners, mask), @pair_counts)
  of_suspected_pairs * 65_536 + total_where(pairs, @pair_counts)
}

inline fn Tally.confusion(self) -> Confusion {
  var twice_shared: u32 = 0
  for row in 0..rows {
    for k in 0..64 {
      pairs = u32(@pair_counts[row][k])
      twice_shared += pairs * pairs - pairs
    }
  }

  Confusion {
    of_settings: total_where(@settings, @pair_counts),
    of_suspected_pairs: total_where(@suspected, @pair_counts)
      - count_in_both(@suspected, @suspected),
    of_all_pairs: twice_shared / 2,
  }
}

inline fn put<rows>(edit table: Table<rows>, mask: Mask, value: u8) {
  low = u8.wrap(mask)
  for row in 0..rows {
    for k in 0..64 {
      table[row][k] = if u8(64 * row + k) == low { value } else { table[row][k] }
    }
  }
}

// Moves each byte to its mask XOR `offset`.
inline fn xored<rows>(table: Table<rows>, offset: Mask) -> Table<rows> {
  var moved = [[u8(0); 64]; rows]
  low = u8(offset & 63)
  for row in 0..rows {
    source = table[(row ^ Int(offset >> 6)) % rows]
    for k in 0..64 { moved[row][k] = source[(u8(k) ^ low) & 63] }
  }

  moved
}

inline fn total_where<rows>(flags: Table<rows>, counts: Table<rows>) -> Int {
  var total = 0
  for row in 0..rows {
    var kept = [u8(0); 64], sum: u32 = 0
    for k in 0..64 {
      kept[k] = if flags[row][k] != 0 { counts[row][k] } else { 0 }
    }

    for k in 0..64 { sum += kept[k] }
    total += sum
  }

  total
}

inline fn count_in_both<rows>(a: Table<rows>, b: Table<rows>) -> Int {
  var total = 0
  for row in 0..rows {
    total += bit_masks.bitmask_x64(k => a[row][k] & b[row][k] != 0).count_ones()
  }

  total
}
