// Why comparing a word finds the same cells as splitting the row at its commas.
part of row_scanner

spec fn is_pattern_of(pattern: Pattern, level: [u8]) -> Bool {
  opaque

  if pattern == no_text { return true }
  level.size < 8
    and not level.has(',')
    and pattern.size == level.size + 1
    and every k, byte in level + [','] {
      byte_of(pattern.word, k) == byte and byte_of(pattern.bits, k) == 255
    }
}

spec fn is_column_of(column: Column, at: Int, settings: [Setting], positions: [Size]) -> Bool {
  if column.low == no_text and column.high == no_text { return true }
  setting = settings.get(column.setting) else return false
  positions.get(column.setting) == at
    and is_pattern_of(column.low, setting.low.bytes)
    and is_pattern_of(column.high, setting.high.bytes)
}

proof fn bytes_of_pattern(word: u64, size: Int) {
  require 0 <= size < 8
  claim every k in 0..8 {
    byte_of(word | (u64(',') <<% (8 * size)), k)
      == if k == size { byte_of(word, k) | ',' } else { byte_of(word, k) }
  } by bits

  claim every k in 0..8 {
    k > size or byte_of(u64.max_value() >> (56 - 8 * size), k) == 255
  } by bits
}

// This many of the row's cells come before `at`, each with its comma.
spec fn is_after_cells(row: [u8], count: Int, at: Int) -> Bool {
  opaque

  cells = row.parts(',')
  if at == row.size + 1 { return count == cells.size }
  0 <= at <= row.size and 0 <= count < cells.size and cells[count..] == row[at..].parts(',')
}

proof fn next_cell(row: [u8], count: Int, at: Int) {
  require is_after_cells(row, count, at)
  claim 0 <= at <= row.size + 1 and 0 <= count <= row.parts(',').size
  claim (at <= row.size) == (count < row.parts(',').size)
  claim if at <= row.size {
    end = at + row[at..].find_or_end(',')
    row.parts(',')[count] == row[at..end] and is_after_cells(row, count + 1, end + 1)
  }
}

proof fn match_is_a_cell(row: [u8], padded: [u8], at: Int, pattern: Pattern, level: [u8]) {
  require is_padded(padded, row), 0 <= at <= row.size + 1, is_pattern_of(pattern, level)
  require padded.load_le64(at) & pattern.bits == pattern.word
  claim at <= row.size
    and row[at..].find_or_end(',') == level.size == pattern.size - 1
    and row[at..at + level.size] == level

  word = padded.load_le64(at)
  full_bytes_count(word, pattern.bits)
  prove padded[at + level.size] == ','
  prove row[at..at + level.size] == level
}

proof fn full_bytes_count(word: u64, bits: u64) {
  claim every k in 0..8 {
    if byte_of(bits, k) == 255 { byte_of(word & bits, k) == byte_of(word, k) }
  } by bits
}

spec fn is_padded(padded: [u8], row: [u8]) -> Bool { padded == row + [',', 0, 0, 0, 0, 0, 0, 0, 0] }

// What `scan` knows of a setting, once it has been through `count` columns.
spec fn is_flagged(
  cells: [List<u8>],
  count: Int,
  others: [OtherCell],
  at: Int,
  setting: Setting,
  flag: u8,
) -> Bool {
  if at >= count { flag == 0 } else { is_scanned(cells, others, at, setting, flag != 0) }
}
