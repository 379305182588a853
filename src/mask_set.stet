// A set of masks, with one bit for each.
import ./masks { Mask }

// `words` is a power of two, and the masks are below 64 * words.
pub type MaskSet<words> { bits: [u64; words] = [0; words] }

pub fn empty<words>() -> MaskSet<words> { MaskSet {} }

pub fn MaskSet.add(edit self, mask: Mask) { @bits[mask >> 6] |= u64(1) << (mask & 63) }

pub fn MaskSet.remove(edit self, mask: Mask) { @bits[mask >> 6] &= ~(u64(1) << (mask & 63)) }

pub fn MaskSet.has(self, mask: Mask) -> Bool { (@bits[mask >> 6] >> (mask & 63)) & 1 == 1 }

pub inline fn MaskSet.size(self) -> Int { @bits.sum(word => word.count_ones()) }

// Keeps each mask whose XOR with `offset` is in `other`.
pub inline fn MaskSet.keep_xored(edit self, other: MaskSet<words>, offset: Mask) {
  claim every mask: Mask {
    if mask < 64 * words and offset < 64 * words {
      @has(mask) == ((old self).has(mask) and other.has(mask ^ offset))
    }
  } by {
    xored_word_has(other, mask, offset, (old @bits))
  }

  for i in 0..words { @bits[i] &= other.xored_word(i, offset) }
}

pub inline fn MaskSet.keep(edit self, other: MaskSet<words>) {
  for i in 0..words { @bits[i] &= other.bits[i] }
}

pub inline fn MaskSet.remove_all(edit self, other: MaskSet<words>) {
  for i in 0..words { @bits[i] &= ~other.bits[i] }
}

// Returns the least mask that's at least `start`.
pub fn MaskSet.first_from(self, start: Mask) -> Mask? {
  var wanted = u64.max_value() <<% (start & 63)
  for i in Int(start >> 6)..words {
    found = @bits[i] & wanted
    if found != 0 { return u16(64 * i + found.trailing_zeros()) }
    wanted = u64.max_value()
  }

  none
}

// The high bits of the offset choose another word, and the low six move the bits within it.
inline fn MaskSet.xored_word(self, i: Size, offset: Mask) -> u64 {
  xor_positions(@bits[i ^ Int(offset >> 6)], offset & 63)
}

proof fn xored_word_has<words>(set: MaskSet<words>, mask: Mask, offset: Mask, kept: [u64; words]) {
  require mask < 64 * words, offset < 64 * words

  spec at = Int(mask >> 6)
  claim has_bit(kept[at] & set.xored_word(at, offset), mask & 63)
    == (has_bit(kept[at], mask & 63) and set.has(mask ^ offset))

  bit = Int(mask & 63)
  prove Int((mask ^ offset) >> 6) == at ^ Int(offset >> 6) by bits
  prove Int((mask ^ offset) & 63) == bit ^ Int(offset & 63) by bits
}

// Moves each bit to its position XOR `offset`, which tests 64 masks at once.
inline fn xor_positions(word: u64, offset: Mask) -> u64 {
  require offset < 64
  claim every i in 0..64 { (result >> i) & 1 == (word >> (i ^ Int(offset))) & 1 } by bits

  var moved = swap_blocks(word, offset & 1, 0x5555_5555_5555_5555)
  moved = swap_blocks(moved, offset & 2, 0x3333_3333_3333_3333)
  moved = swap_blocks(moved, offset & 4, 0x0f0f_0f0f_0f0f_0f0f)
  moved = swap_blocks(moved, offset & 8, 0x00ff_00ff_00ff_00ff)
  moved = swap_blocks(moved, offset & 16, 0x0000_ffff_0000_ffff)
  moved.rotate_left(offset & 32)
}

// Swaps neighboring blocks of `width` bits. A width of 0 changes nothing, so it needs no branch.
inline fn swap_blocks(word: u64, width: Mask, lower_blocks: u64) -> u64 {
  require width <= 16

  ((word & lower_blocks) <<% width) | ((word & ~lower_blocks) >> width)
}
