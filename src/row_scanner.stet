// Cuts up a row that has no quotes. Nearly every cell of a sheet is a level just as it was printed,
// so it's recognized along with its comma, by comparing one word.
part proofs/row_scanner

import masks as bit_masks
import ./level_record
import ./study { Setting }

// Text of up to eight bytes, as a word and the bits of it that count.
data Pattern { word: u64, bits: u64, size: u8 }

const no_text = Pattern { word: 1, bits: 0, size: 0 }

data Column { low: Pattern = no_text, high: Pattern = no_text, setting: u32 = 0 }

// A cell that wasn't recognized, and its place in the row.
pub data OtherCell { column: Size, start: Size, end: Size }

pub type RowScanner {
  columns: List<Column>,
  padded_row: List<u8> = [],
  is_low: List<u8>,  // This has a flag for each setting, and is padded to a multiple of 64.
  pub readonly other_cells: List<OtherCell> = [],
  pub readonly settings: ProofOnly<List<Setting>>,
  pub readonly positions: ProofOnly<List<Size>>,
}
  claim @settings.size == @positions.size <= @is_low.size
  claim every j, at in @positions {
    at < @columns.size and every i in 0..j { @positions[i] != at }
  }
  claim every at, column in @columns { is_column_of(column, at, @settings, @positions) }

pub spec fn RowScanner.column_count(self) -> Int { @columns.size }

// `positions` has the column of each setting.
pub fn RowScanner.new(column_count: Size, settings: [Setting], positions: [Size]) -> RowScanner {
  require positions.size == settings.size
  proved require every j, at in positions {
    every i in 0..j { positions[i] != at }
  }

  claim result.settings == settings and result.positions == positions
  claim result.column_count() == column_count

  var columns = List.filled(column_count, Column {})
  for i, setting in settings {
    columns[positions[i]] = Column {
      low: pattern_of(setting.low),
      high: pattern_of(setting.high),
      setting: u32(i),
    }
  }

  RowScanner {
    columns,
    is_low: List.filled(settings.size.round_up(64), u8(0)),
    settings: proof_only(settings),
    positions: proof_only(positions),
  }
}

// A level with a comma would be two cells, and a ' may be a spreadsheet's mark.
fn pattern_of(level: Str) -> Pattern {
  claim is_pattern_of(result, level.bytes)

  if level.size >= 8 or level.has(',') or level.has('\'') { return no_text }
  proof bytes_of_pattern(level.bytes.load_le64_padded(), level.size)
  Pattern {
    word: level.bytes.load_le64_padded() | (u64(',') << (8 * level.size)),
    bits: u64.max_value() >> (56 - 8 * level.size),
    size: u8(level.size + 1),
  }
}

// A setting's cell is either left for the caller to read, or is exactly the level that's reported.
pub spec fn is_scanned(
  cells: [List<u8>],
  others: [OtherCell],
  at: Int,
  setting: Setting,
  is_low: Bool,
) -> Bool {
  if has_column(others, at) { return not is_low }
  0 <= at < cells.size and cells[at] == if is_low { setting.low.bytes } else { setting.high.bytes }
}

pub spec fn has_column(others: [OtherCell], at: Int) -> Bool {
  any other in others { other.column == at }
}

pub spec fn is_cell_of(row: [u8], other: OtherCell) -> Bool {
  other.start <= other.end <= row.size
    and other.column < row.parts(',').size
    and row.parts(',')[other.column] == row[other.start..other.end]
}

// Returns false if the row has the wrong number of cells. Otherwise `lows` has a bit for each level
// that was recognized as low, and `other_cells` has the cells that weren't recognized.
pub simd fn RowScanner.scan(edit self, row: [u8], edit lows: [u64]) -> Bool {
  require lows.size == @is_low.size / 64, @is_low.size % 64 == 0

  spec cells = row.parts(',')
  claim result == (cells.size == @column_count())
  claim every other in @other_cells { is_cell_of(row, other) }
  claim if result {
    every at in 0..cells.size { @positions.has(at) or has_column(@other_cells, at) }
  }

  claim if result {
    every i, setting in @settings {
      is_scanned(cells, @other_cells, @positions[i], setting, level_record.is_low(lows, i))
    }
  }

  @padded_row.clear()
  @padded_row.extend(row)
  @padded_row.put_le64(',')
  @padded_row.push(0)
  @other_cells.clear()
  @is_low.fill(0)

  var at: Size = 0
  for position, column in @columns {
    // `at` is where this column's cell begins, whichever way the last one was passed.
    invariant is_after_cells(row, position, at)
    invariant every other in @other_cells { other.column < position and is_cell_of(row, other) }
    invariant every done in 0..position { @positions.has(done) or has_column(@other_cells, done) }
    invariant every i, setting in @settings {
      is_flagged(cells, position, @other_cells, @positions[i], setting, @is_low[i])
    }

    proof next_cell(row, position, at)
    word = @padded_row.load_le64(at)
    is_low = word & column.low.bits == column.low.word
    is_high = word & column.high.bits == column.high.word
    if u8(is_low) | u8(is_high) != 0 {
      spec own = @settings[column.setting]
      proof if is_low {
        match_is_a_cell(row, @padded_row, at, column.low, own.low.bytes)
      } else {
        match_is_a_cell(row, @padded_row, at, column.high, own.high.bytes)
      }

      @is_low[column.setting] = u8(is_low)
      (low_size, high_size) = (column.low.size, column.high.size)
      at += if is_low { low_size } else { high_size }
    } else {
      if at > row.size { return false }
      end = at + row[at..].find_or_end(',')
      @other_cells.push(OtherCell { column: position, start: at, end })
      at = end + 1
    }
  }

  for i, edit word in lows {
    invariant every k in 0..64 * i { level_record.is_low(lows, k) == (@is_low[k] != 0) }

    flags = @is_low[64 * i..64 * i + 64]
    word = bit_masks.bitmask_x64(k => flags[k] != 0)
  }

  at == row.size + 1
}
