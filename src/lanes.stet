// Sets of masks for 16 groups of settings, side by side, so that a vector instruction works on all
// of them. A row has 32 masks of each set, and a set takes one row for each of its `planes`.
part proofs/lanes

import masks as bit_masks

pub type Row = [u32; 16]
pub type Sets<planes> = [Row; planes]

// A mask of a study that's small enough for these sets.
pub type SmallMask = u8 where it < 128

// The set in this lane has this mask.
pub spec fn has_mask<planes>(sets: Sets<planes>, lane: Int, mask: Int) -> Bool {
  0 <= lane < 16 and 0 <= mask < 32 * planes and has_bit32(sets[mask / 32][lane], mask % 32)
}

// XORs every mask in the row with the low five bits of `offset`. Three of those move the bits of a
// byte, and two move the bytes of a lane. The others choose the plane, as `xored_plane` says.
pub inline fn xored(row: Row, offset: SmallMask) -> Row {
  claim every lane in 0..16 {
    every mask in 0..32 {
      has_bit32(result[lane], mask) == has_bit32(row[lane], mask ^ Int(offset & 31))
    }
  }

  claim every lane in 0..16 { result[lane] == xored_word(row[lane], offset & 31) }

  low = shuffles[offset & 31].low_half
  high = shuffles[offset & 31].high_half
  order = shuffles[offset & 31].byte_order
  var bytes = [u8(0); 64], swapped = [u8(0); 64], moved = [u8(0); 64], joined = [u32(0); 16]
  for k in 0..16 { bytes.store_le32(4 * k, row[k]) }
  for k in 0..64 { swapped[k] = low[bytes[k] & 15] | high[bytes[k] >> 4] }

  // A byte stays within its 16, and saying so makes this far quicker with AVX2.
  for k in 0..64 { moved[k] = swapped[k / 16 * 16 + Int(order[k] & 15)] }
  for k in 0..16 {
    invariant every lane in 0..k { joined[lane] == word_at(moved, lane) }

    joined[k] = moved.load_le32(4 * k)
  }

  proof stages_xor_each_mask(row, offset & 31, bytes, swapped, moved)
  joined
}

pub inline fn xored_plane<planes>(plane: Size, offset: SmallMask) -> Size {
  (plane ^ Int(offset >> 5)) % planes
}

// Adds to each set the masks of the matching one in `other`, XORed with `offset`.
pub inline fn add_xored<planes>(edit sets: Sets<planes>, other: Sets<planes>, offset: SmallMask) {
  claim every lane in 0..16 {
    every mask in 0..32 * planes {
      has_mask(sets, lane, mask)
        == (has_mask(old sets, lane, mask)
          or has_mask(other, lane, (mask ^ Int(offset)) % (32 * planes)))
    }
  }

  for plane in 0..planes {
    invariant every done in 0..plane {
      every k in 0..16 {
        sets[done][k]
          == (old sets)[done][k]
            | xored_word(other[xored_plane<planes>(done, offset)][k], offset & 31)
      }
    }

    moved = xored(other[xored_plane<planes>(plane, offset)], offset)
    for k in 0..16 { sets[plane][k] |= moved[k] }
  }

  proof rows_add_each_mask(sets, old sets, other, offset)
}

// Each set is the one from `before`, less the masks of the one in `other` XORed with `offset`.
pub spec fn is_without_xored<planes>(
  sets: Sets<planes>,
  before: Sets<planes>,
  other: Sets<planes>,
  offset: SmallMask,
) -> Bool {
  opaque

  every lane in 0..16 {
    every mask in 0..32 * planes {
      has_mask(sets, lane, mask)
        == (has_mask(before, lane, mask)
          and not has_mask(other, lane, (mask ^ Int(offset)) % (32 * planes)))
    }
  }
}

pub inline fn without(row: Row, other: Row) -> Row {
  claim every k in 0..16 { result[k] == row[k] & ~other[k] }

  var rest = [u32(0); 16]
  for k in 0..16 { rest[k] = row[k] & ~other[k] }
  rest
}

pub spec fn size_in_lane<planes>(sets: Sets<planes>, lane: Int) -> Int {
  require 0 <= lane < 16

  range_list(0, planes).sum(plane => sets[plane][lane].count_ones())
}

pub inline fn sizes<planes>(sets: Sets<planes>) -> Row {
  claim every lane in 0..16 { result[lane] == size_in_lane(sets, lane) }

  var total = [u32(0); 16]
  for k in 0..16 {
    var size = u32(sets[0][k].count_ones())
    if planes > 1 { size += u32(sets[1][k].count_ones()) }
    if planes > 2 {
      size += u32(sets[2][k].count_ones()) + u32(sets[3][k].count_ones())
    }

    total[k] = size
  }

  total
}

// Returns a bit for each lane in which `a` is less than `b`.
pub inline fn lanes_below(a: Row, b: Row) -> u32 {
  claim every k in 0..32 { has_bit32(result, k) == (k < 16 and a[k] < b[k]) }

  bit_masks.bitmask_x16(k => a[k] < b[k])
}

// Returns what one plane has of the set that's just `mask`.
pub inline fn plane_of(mask: SmallMask, plane: Size) -> u32 {
  require plane < 4

  single_bits[Int(mask) ^ (32 * plane)]
}

const single_bits: [u32; 128] = list_single_bits()

fn list_single_bits() -> [u32; 128] {
  var bits = [u32(0); 128]
  for i in 0..32 { bits[i] = u32(1) << i }
  bits
}

// For one offset, these give what each half of a byte becomes, and where each byte comes from.
type Shuffle {
  byte_order: [u8; 64],
  low_half: [u8; 16],
  high_half: [u8; 16],
  padding: [u8; 32] = [0; 32],  // It makes the size a power of two, which is quicker to index.
}

const shuffles: [Shuffle; 32] = list_shuffles()

fn list_shuffles() -> [Shuffle; 32] {
  var all = [Shuffle { byte_order: [0; 64], low_half: [0; 16], high_half: [0; 16] }; 32]
  for offset, edit shuffle in all {
    for k in 0..64 { shuffle.byte_order[k] = u8(k ^ (offset >> 3)) }
    for half in 0..16 {
      for bit in 0..4 {
        shuffle.low_half[half] |= u8(((half >> bit) & 1) << (bit ^ (offset & 7)))
        shuffle.high_half[half] |= u8(((half >> bit) & 1) << ((bit + 4) ^ (offset & 7)))
      }
    }
  }

  all
}

// The set from one lane. Which word has a mask is hard to predict, so nothing here branches on it.
pub type LaneSet<planes> { low: u64, high: u64 }
  claim planes > 2 or @high == 0

pub inline fn in_lane<planes>(sets: Sets<planes>, lane: Size) -> LaneSet<planes> {
  require lane < 16
  claim every mask: SmallMask { result.has(mask) == has_mask(sets, lane, mask) }

  var low = u64(sets[0][lane]), high: u64 = 0
  if planes > 1 { low |= u64(sets[1][lane]) << 32 }
  if planes > 2 { high = u64(sets[2][lane]) | (u64(sets[3][lane]) << 32) }
  LaneSet { low, high }
}

pub inline fn LaneSet.size(self) -> Int {
  if planes <= 2 { @low.count_ones() } else { @low.count_ones() + @high.count_ones() }
}

pub inline fn LaneSet.is_empty(self) -> Bool {
  claim result == every mask in 0..128 { not @has(u8(mask)) } by bits

  if planes <= 2 { @low == 0 } else { @low | @high == 0 }
}

pub inline fn LaneSet.has(self, mask: SmallMask) -> Bool {
  ((if mask < 64 { @low } else { @high }) >> (mask & 63)) & 1 == 1
}

pub inline fn LaneSet.remove(edit self, mask: SmallMask) {
  claim if mask < 32 * planes {
    every other: SmallMask { @has(other) == ((old self).has(other) and other != mask) }
  }

  if planes <= 2 {
    @low &= ~(u64(1) << (mask & 63))
  } else {
    @low &= ~(u64(mask < 64) << (mask & 63))
    @high &= ~(u64(mask >= 64) << (mask & 63))
  }
}

pub inline fn LaneSet.clear(edit self) { (@low, @high) = (0, 0) }

pub inline fn LaneSet.remove_zero_if(edit self, is_wanted: Bool) { @low &= ~u64(is_wanted) }

pub inline fn LaneSet.keep_below(edit self, end: Size) {
  require end <= 64
  claim every mask: SmallMask { @has(mask) == ((old self).has(mask) and mask < end) }

  if end < 64 { @low &= (u64(1) << end) - 1 }
  @high = 0
}

// Returns the least mask, or 0 if there's none.
pub inline fn LaneSet.least(self) -> SmallMask {
  claim every mask: SmallMask {
    if @has(mask) { @has(result) and result <= mask }
  }

  low = @low.trailing_zeros()
  if planes <= 2 { return u8(low & 63) }
  u8((low + (@high.trailing_zeros() & -(low >> 6))) & 127)
}

pub inline fn LaneSet.remove_least(edit self) {
  claim every mask: SmallMask {
    @has(mask) == ((old self).has(mask) and mask != (old self).least())
  }

  proof clears_least_bit(@low)
  proof clears_least_bit(@high)
  if planes > 2 { @high &= @high -% u64(@low == 0) }
  @low &= @low -% 1
}

// Returns the least mask that's at least `start`, or else the least of all.
pub inline fn LaneSet.least_from(self, start: u8) -> SmallMask {
  claim @is_empty() or @has(result)

  if planes <= 2 {
    proof rotation_keeps_least(@low, start)
    return (start +% u8(@low.rotate_right(start).trailing_zeros())) & 63
  }

  // This rotates all 128 bits, to bring `start` to the bottom.
  swapped = (@low ^ @high) & (u64(0) -% u64((start >> 6) & 1))
  (first, second) = (@low ^ swapped, @high ^ swapped)
  shift = start & 63
  rotated = LaneSet<planes> {
    low: (first >> shift) | ((second <<% 1) <<% (63 - shift)),
    high: (second >> shift) | ((first <<% 1) <<% (63 - shift)),
  }

  prove if start & 64 == 0 {
    (first, second) == (@low, @high)
  } else {
    (first, second) == (@high, @low)
  }

  prove every k: SmallMask { rotated.has(k) == @has((start +% k) & 127) }
  prove @is_empty() or rotated.has((@least() -% start) & 127)
  (start +% rotated.least()) & 127
}
