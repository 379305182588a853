// Reads one cell of a filled sheet.
import csv
import unicode
import ./bad_sheet { mistake }
import ./full_width
import ./measurement { Measurement }
import ./study { Setting }

// Cells that match have the same key.
pub fn cell_key(cell: Str) -> Text { unicode.name_key(unmarked(cell)) }

// Drops the spaces around a cell, and any ' that was put there for a spreadsheet.
fn unmarked(cell: Str) -> Text { csv.unescape_formula(unicode.trim(cell)) }

pub fn read_trial(cell: Str, trials: Int, line: Int) -> Int {
  claim if succeeds { has_number(cell.bytes, result) and 1 <= result <= trials }

  if unicode.trim(cell).to_int() is some(trial) and 1 <= trial <= trials { return trial }
  fail mistake(line, "the trial has to be from 1 to {trials}, and not \"{cell}\"")
}

// Returns true for the high level.
pub fn read_level(cell: Str, setting: Setting, line: Int) -> Bool {
  claim if succeeds { has_level(cell.bytes, setting, result) }

  // Most cells are as they were printed. One with a ' may have been marked for a spreadsheet.
  if (cell == setting.high or cell == setting.low) and not cell.has('\'') {
    return cell == setting.high
  }

  setting.level_named(unmarked(cell)) else fail mistake(line, setting.wrong_level_message(cell))
}

pub fn read_result(cell: Str, line: Int) -> Measurement {
  claim if succeeds { has_result(cell.bytes, result) }

  text = unicode.trim(cell)
  if text.is_empty() { fail mistake(line, "the result is missing") }
  reading = measurement.parse(text) catch e {
    fail match e {
      :not_a_number => mistake(line, "the result has to be a number, and not \"{text}\"")
      :out_of_range => mistake(line, "the result is too large or too small")
    }
  }

  reading.value
}

// The rest say what it means for a cell to hold a value.
spec fn is_text(cell: [u8]) -> Bool { cell.size <= 1 << 48 and is_utf8(cell) }

pub spec fn has_number(cell: [u8], number: Int) -> Bool {
  opaque

  is_text(cell) and unicode.trim(cell).to_int() is some(n) and n == number
}

pub spec fn has_result(cell: [u8], measured: F64) -> Bool {
  opaque

  is_text(cell)
    and full_width.number_in_ascii(unicode.trim(cell)).to_float() is some(n)
    and identical(n, measured)
}

pub spec fn has_level(cell: [u8], setting: Setting, high: Bool) -> Bool {
  level = if high { setting.high } else { setting.low }
  cell == level.bytes or has_respelled_level(cell, setting, high)
}

spec fn has_respelled_level(cell: [u8], setting: Setting, high: Bool) -> Bool {
  opaque

  is_text(cell) and setting.level_named(unmarked(cell)) == high
}
