// Writes the levels of a row that needs no quotes, four cells at a time.
import masks as bit_masks
import ./masks { Mask, Trial, is_high }
import ./output { Output, Snippet }

// A setting's mask, and its two levels as the sheet spells them.
pub data Column { mask: Mask, low: Text, high: Text }

// The first `count` cells of a trial's row, each with its comma.
pub spec fn cells_of(columns: [Column], count: Int, trial: Trial) -> [u8] {
  if count <= 0 { return [] }
  earlier = cells_of(columns, count - 1, trial)
  column = columns.get(count - 1) else return earlier
  earlier + cell_of(columns, count - 1, is_high(column.mask, trial))
}

spec fn cell_of(columns: [Column], at: Int, high: Bool) -> [u8] {
  column = columns.get(at) else return []
  (if high { column.high.bytes } else { column.low.bytes }) + [',']
}

// The `count` cells from `start`, where the combination has a bit for each one that's high.
spec fn combined(columns: [Column], start: Int, count: Int, combination: Int) -> [u8] {
  if count <= 0 or count > 4 { return [] }
  combined(columns, start, count - 1, combination)
    + cell_of(columns, start + count - 1, (combination >> (count - 1)) & 1 == 1)
}

// For each four settings, this has their cells in all 16 combinations.
pub type Levels {
  pub readonly columns: ProofOnly<List<Column>>,
  masks: List<Mask>,
  fours: List<[Snippet; 16]>,
}
  claim @masks.size == (@columns.size + 31) / 32 * 32 and @fours.size == (@columns.size + 3) / 4
  claim every i, column in @columns { @masks[i] == column.mask }
  claim every i, four in @fours {
    every k in 0..16 { four[k].text() == combined(@columns, 4 * i, 4, k) }
  }

pub fn Levels.new(columns: [Column]) -> Levels {
  claim result.columns == columns

  var masks = columns.map(column => column.mask)
  masks.grow_to(masks.size.round_up(32), 0)
  var fours = List<[Snippet; 16]>()
  for i in 0..columns.size.ceil_div(4) {
    invariant fours.size == i

    fours.push(combine_four(columns, 4 * i))
  }

  Levels { columns: proof_only(columns), masks, fours }
}

fn combine_four(columns: [Column], start: Size) -> [Snippet; 16] {
  claim every k in 0..16 { result[k].text() == combined(columns, start, 4, k) }

  var four = [Snippet(""); 16], text = List<u8>()
  for combination in 0..16 {
    text.clear()
    for i in 0..4 {
      invariant text == combined(columns, start, i, combination)

      column = columns.get(start + i) else continue
      text.extend(if (combination >> i) & 1 == 1 { column.high } else { column.low })
      text.push(',')
    }

    four[combination] = Snippet(text)
  }

  four
}

pub simd fn Levels.add_cells(self, trial: Trial, edit out: Output) {
  claim out.bytes == old out.bytes + cells_of(@columns, @columns.size, trial)

  for start in 0..@masks.size by 32 {
    invariant out.bytes == old out.bytes + cells_of(@columns, min(start, @columns.size), trial)

    block = @masks[start..start + 32]
    highs = bit_masks.bitmask_x32(k => is_high(block[k], trial))
    for i, four in @fours[start / 4..].first_items(8) {
      invariant out.bytes
        == old out.bytes + cells_of(@columns, min(start + 4 * i, @columns.size), trial)

      combination = Int((highs >> (4 * i)) & 15)
      proof four_bits(highs, i)
      proof four_more_cells(@columns, start + 4 * i, trial, combination)
      out.add_snippet(four[combination])
    }
  }
}

proof fn four_bits(word: u32, at: Int) {
  require 0 <= at < 8
  claim every k in 0..4 {
    ((Int((word >> (4 * at)) & 15) >> k) & 1 == 1) == ((u64(word) >> (4 * at + k)) & 1 == 1)
  } by bits
}

proof fn four_more_cells(columns: [Column], start: Int, trial: Trial, combination: Int) {
  require 0 <= start < columns.size
  require every k in 0..4 {
    if start + k < columns.size {
      ((combination >> k) & 1 == 1) == is_high(columns[start + k].mask, trial)
    }
  }

  claim cells_of(columns, min(start + 4, columns.size), trial)
    == cells_of(columns, start, trial) + combined(columns, start, 4, combination)

  prove every count in 0..5 {
    cells_of(columns, min(start + count, columns.size), trial)
      == cells_of(columns, start, trial) + combined(columns, start, count, combination)
  }
}
