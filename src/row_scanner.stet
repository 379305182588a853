// Cuts up a row that has no quotes. Nearly every cell of a sheet is a level just as it was printed,
// so it's recognized along with its comma, by comparing one word.
import masks as bit_masks
import ./study { Setting }

// Text of up to eight bytes, as a word and the bits of it that count.
data Pattern { word: u64, bits: u64, size: u8 }

const no_text = Pattern { word: 1, bits: 0, size: 0 }

data Column { low: Pattern = no_text, high: Pattern = no_text, setting: u32 = 0 }

// A cell that wasn't recognized, and its place in the row.
pub data OtherCell { column: Size, start: Size, end: Size }

pub type RowScanner {
  columns: List<Column>,
  padded_row: List<u8> = [],
  is_low: List<u8>,  // This has a flag for each setting, and is padded to a multiple of 64.
  pub readonly other_cells: List<OtherCell> = [],
}

// `positions` has the column of each setting.
pub fn RowScanner.new(column_count: Size, settings: [Setting], positions: [Size]) -> RowScanner {
  var columns = List.filled(column_count, Column {})
  for i, setting in settings {
    columns[positions[i]] = Column {
      low: pattern_of(setting.low),
      high: pattern_of(setting.high),
      setting: u32(i),
    }
  }

  RowScanner { columns, is_low: List.filled(settings.size.round_up(64), u8(0)) }
}

// A level with a comma would be two cells, and a ' may be a spreadsheet's mark.
fn pattern_of(level: Str) -> Pattern {
  if level.size >= 8 or level.has(',') or level.has('\'') { return no_text }
  Pattern {
    word: level.bytes.load_le64_padded() | (u64(',') << (8 * level.size)),
    bits: u64.max_value() >> (56 - 8 * level.size),
    size: u8(level.size + 1),
  }
}

// Returns false if the row has the wrong number of cells. Otherwise `lows` has a bit for each level
// that was recognized as low, and `other_cells` has the cells that weren't recognized.
pub simd fn RowScanner.scan(edit self, row: [u8], edit lows: [u64]) -> Bool {
  @padded_row.clear()
  @padded_row.extend(row)
  @padded_row.put_le64(',')
  @padded_row.push(0)
  @other_cells.clear()
  @is_low.fill(0)

  var at: Size = 0
  for position, column in @columns {
    word = @padded_row.load_le64(at)
    is_low = word & column.low.bits == column.low.word
    is_high = word & column.high.bits == column.high.word
    if u8(is_low) | u8(is_high) != 0 {
      @is_low[column.setting] = u8(is_low)
      (low_size, high_size) = (column.low.size, column.high.size)
      at += if is_low { low_size } else { high_size }
    } else {
      if at > row.size { return false }
      end = at + row[at..].find_or_end(',')
      @other_cells.push(OtherCell { column: position, start: at, end })
      at = end + 1
    }
  }

  for i, edit word in lows {
    flags = @is_low[64 * i..64 * i + 64]
    word = bit_masks.bitmask_x64(k => flags[k] != 0)
  }

  at == row.size + 1
}
