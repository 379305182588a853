// Why the tables of shuffles XOR the masks of a row.
part of lanes

// Moves each bit to its position XOR the low three bits of `offset`.
fn xored_byte(byte: u8, offset: u8) -> u8 {
  var moved = byte
  if offset & 1 != 0 { moved = ((moved & 0x55) << 1) | ((moved >> 1) & 0x55) }
  if offset & 2 != 0 { moved = ((moved & 0x33) << 2) | ((moved >> 2) & 0x33) }
  if offset & 4 != 0 { moved = ((moved & 0x0f) << 4) | (moved >> 4) }
  moved
}

spec fn byte_of(word: u32, at: Int) -> u8 {
  match at {
    0 => u8.wrap(word)
    1 => u8.wrap(word >> 8)
    2 => u8.wrap(word >> 16)
    else => u8.wrap(word >> 24)
  }
}

spec fn moved_byte(word: u32, offset: u8, at: Int) -> u8 {
  xored_byte(byte_of(word, at ^ Int(offset >> 3)), offset)
}

pub spec fn xored_word(word: u32, offset: u8) -> u32 {
  u32(moved_byte(word, offset, 0))
    | (u32(moved_byte(word, offset, 1)) <<% 8)
    | (u32(moved_byte(word, offset, 2)) <<% 16)
    | (u32(moved_byte(word, offset, 3)) <<% 24)
}

proof fn word_moves_each_bit(word: u32, offset: u8) {
  require offset < 32
  claim every mask in 0..32 {
    has_bit32(xored_word(word, offset), mask) == has_bit32(word, mask ^ Int(offset))
  } by bits
}

spec fn word_at(bytes: [u8; 64], lane: Int) -> u32 {
  require 0 <= lane < 16

  u32(bytes[4 * lane])
    | (u32(bytes[4 * lane + 1]) <<% 8)
    | (u32(bytes[4 * lane + 2]) <<% 16)
    | (u32(bytes[4 * lane + 3]) <<% 24)
}

// The requirements are what each loop of `xored` does.
proof fn stages_xor_each_mask(
  row: Row,
  offset: u8,
  bytes: [u8; 64],
  swapped: [u8; 64],
  moved: [u8; 64],
) {
  require offset < 32
  require every k in 0..64 { bytes[k] == byte_of(row[k / 4], k % 4) }
  require every k in 0..64 {
    swapped[k]
      == shuffles[offset].low_half[bytes[k] & 15] | shuffles[offset].high_half[bytes[k] >> 4]
  }

  require every k in 0..64 {
    moved[k] == swapped[k / 16 * 16 + Int(shuffles[offset].byte_order[k] & 15)]
  }

  claim every lane in 0..16 { word_at(moved, lane) == xored_word(row[lane], offset) }
  claim every lane in 0..16 {
    every mask in 0..32 {
      has_bit32(xored_word(row[lane], offset), mask) == has_bit32(row[lane], mask ^ Int(offset))
    }
  } by {
    word_moves_each_bit(row[lane], offset)
  }

  shuffle_is_right(offset)
  prove every k in 0..64 { swapped[k] == xored_byte(bytes[k], offset) }
  prove every k in 0..64 { moved[k] == moved_byte(row[k / 4], offset, k % 4) } by {
    byte_stays_in_lane(k, Int(offset >> 3))
  }
}

proof fn rows_add_each_mask<planes>(
  sets: Sets<planes>,
  before: Sets<planes>,
  other: Sets<planes>,
  offset: SmallMask,
) {
  require every plane in 0..planes {
    every k in 0..16 {
      sets[plane][k]
        == before[plane][k] | xored_word(other[xored_plane<planes>(plane, offset)][k], offset & 31)
    }
  }

  claim every lane in 0..16 {
    every mask in 0..32 * planes {
      has_mask(sets, lane, mask)
        == (has_mask(before, lane, mask)
          or has_mask(other, lane, (mask ^ Int(offset)) % (32 * planes)))
    }
  } by {
    planes_move_each_mask(other, lane, mask, offset)
    moved = xored_word(other[xored_plane<planes>(mask / 32, offset)][lane], offset & 31)
    bit_of_both(before[mask / 32][lane], moved, mask % 32)
  }
}

pub proof fn rows_remove_each_mask<planes>(
  sets: Sets<planes>,
  before: Sets<planes>,
  other: Sets<planes>,
  offset: SmallMask,
) {
  require every plane in 0..planes {
    every k in 0..16 {
      sets[plane][k]
        == before[plane][k] & ~xored_word(other[xored_plane<planes>(plane, offset)][k], offset & 31)
    }
  }

  claim is_without_xored(sets, before, other, offset)

  prove every lane in 0..16 {
    every mask in 0..32 * planes {
      has_mask(sets, lane, mask)
        == (has_mask(before, lane, mask)
          and not has_mask(other, lane, (mask ^ Int(offset)) % (32 * planes)))
    }
  } by {
    planes_move_each_mask(other, lane, mask, offset)
  }
}

pub proof fn planes_trade_places<planes>(plane: Size, offset: SmallMask) {
  require plane < planes
  claim every other in 0..planes {
    (xored_plane<planes>(other, offset) == plane) == (xored_plane<planes>(plane, offset) == other)
  }
}

pub proof fn moved_planes_keep_sizes<planes>(a: Sets<planes>, b: Sets<planes>, offset: SmallMask) {
  require every plane in 0..planes { a[plane] == b[xored_plane<planes>(plane, offset)] }
  claim every lane in 0..16 { size_in_lane(a, lane) == size_in_lane(b, lane) } by {
    cases offset >> 5
  }
}

proof fn clears_least_bit(word: u64) {
  claim every k in 0..64 {
    has_bit(word & (word -% 1), k) == (has_bit(word, k) and k != word.trailing_zeros())
  } by bits
}

proof fn rotation_keeps_least(word: u64, start: u8) {
  spec least = word.rotate_right(start).trailing_zeros()
  claim word == 0 or has_bit(word, (start +% u8(least)) & 63)

  prove every k in 0..64 {
    has_bit(word.rotate_right(start), k) == has_bit(word, (start +% u8(k)) & 63)
  } by bits

  prove word == 0 or word.rotate_right(start) != 0 by bits
}

proof fn byte_stays_in_lane(at: Int, step: Int) {
  require 0 <= at < 64, 0 <= step < 4
  claim (at ^ step) / 4 == at / 4 and (at ^ step) % 4 == (at % 4) ^ step by bits
  claim at / 16 * 16 + ((at ^ step) & 15) == at ^ step by bits
}

proof fn planes_move_each_mask<planes>(
  sets: Sets<planes>,
  lane: Int,
  mask: Int,
  offset: SmallMask,
) {
  require 0 <= lane < 16, 0 <= mask < 32 * planes
  claim has_bit32(
    xored_word(sets[xored_plane<planes>(mask / 32, offset)][lane], offset & 31),
    mask % 32,
  ) == has_mask(sets, lane, (mask ^ Int(offset)) % (32 * planes))

  source = (mask ^ Int(offset)) % (32 * planes)
  prove source / 32 == xored_plane<planes>(mask / 32, offset) by bits
  word_moves_each_bit(sets[source / 32][lane], offset & 31)
}

proof fn bit_of_both(a: u32, b: u32, at: Int) {
  require 0 <= at < 32
  claim has_bit32(a | b, at) == (has_bit32(a, at) or has_bit32(b, at)) by bits
  claim has_bit32(a & ~b, at) == (has_bit32(a, at) and not has_bit32(b, at)) by bits
}

// The build goes through every entry of the tables.
const shuffles_are_right: Bool = are_right(shuffles)

fn are_right(all: [Shuffle; 32]) -> Bool {
  every offset in 0..32 {
    (every k in 0..64 { all[offset].byte_order[k] == k ^ (offset >> 3) }) and every byte in 0..256 {
      all[offset].low_half[byte & 15] | all[offset].high_half[byte >> 4]
        == xored_byte(u8(byte), u8(offset))
    }
  }
}

proof fn shuffle_is_right(offset: u8) {
  require offset < 32
  claim every k in 0..64 { shuffles[offset].byte_order[k] == k ^ Int(offset >> 3) }
  claim every byte: u8 {
    shuffles[offset].low_half[byte & 15] | shuffles[offset].high_half[byte >> 4]
      == xored_byte(byte, offset)
  }

  prove shuffles_are_right
  prove are_right(shuffles)
}
