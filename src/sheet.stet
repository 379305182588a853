// The run sheet: a CSV file with a row for each trial, in the order in which to run them.
import csv
import random
import ./design { Design }
import ./levels { Column, Levels }
import ./masks { is_high }
import ./output { Output }
import ./study { Setting, result_column, run_column, trial_column }

// Writes the sheet with its results left blank. The sheet counts runs and trials from 1.
pub fn write_blank_sheet<E>(design: Design, seed: Int, write: fn([u8]) fails E) {
  settings = design.study.settings
  var order = List.filled_by(design.study.trials, trial => u16(trial)), rng = random.new(seed)
  rng.shuffle(edit order)

  // Excel only reads a file as UTF-8 if it starts with a byte-order mark.
  var out = Output()
  if not settings.all(setting => is_ascii(setting)) { out.add("\u{feff}") }

  var formats: List<csv.ColumnFormat> = [:general, :general]
  for setting in settings { formats.push(column_format(setting)) }
  var writer = csv.Writer.for_people(',', formats, line_ending: :lf)
  out.add(
    row_of(edit writer, [run_column, trial_column], settings, i => settings[i].name, result_column)
  )
  out.end_line(write)

  lows = row_of(edit writer, ["1", "1"], settings, i => settings[i].low)
  highs = row_of(edit writer, ["1", "1"], settings, i => settings[i].high)
  levels = plain_levels(design, lows, highs)
  for run, trial in order {
    if levels is some(known) {
      out.add_number(run + 1)
      out.add(",")
      out.add_number(Int(trial) + 1)
      out.add(",")
      known.add_cells(trial, edit out)
    } else {
      out.add(row_of(edit writer, ["{run + 1}", "{Int(trial) + 1}"], settings, i => {
        if is_high(design.masks[i], trial) { settings[i].high } else { settings[i].low }
      }))
    }

    out.end_line(write)
  }

  out.flush(write)
}

fn is_ascii(setting: Setting) -> Bool {
  setting.name.is_ascii() and setting.low.is_ascii() and setting.high.is_ascii()
}

// Returns a row without its line ending.
fn row_of(
  edit writer: csv.Writer,
  first_cells: [Str],
  settings: [Setting],
  cell: fn(Size) -> Str,
  result: Str = "",
) -> Text {
  for first in first_cells { writer.write_cell(first) }
  for i in 0..settings.size { writer.write_cell(cell(i)) }
  writer.write_cell(result)
  writer.end_row()
  var row = writer.take_text()
  _ = row.pop()
  row
}

// Takes a row with every setting low, and one with every setting high. A cell that needs quotes
// changes how the rest of its row is written, so then this returns none. Without one, a level is
// always written the same way.
fn plain_levels(design: Design, lows: Str, highs: Str) -> Levels? {
  claim if result is some(levels) { are_columns_of(design, levels.columns) }

  if lows.has('"') or highs.has('"') { return none }
  (low_cells, high_cells) = (lows.split(',').list(), highs.split(',').list())
  var columns = List<Column>()
  for i, setting in design.study.settings {
    invariant columns.size == i and every at, done in columns { is_column_of(design, at, done) }

    column = Column { mask: design.masks[i], low: low_cells[2 + i], high: high_cells[2 + i] }
    if not spells(column.low, setting.low) or not spells(column.high, setting.high) { return none }
    columns.push(column)
  }

  Levels(columns)
}

// A cell has its level, perhaps after a spreadsheet's mark.
fn spells(cell: Str, level: Str) -> Bool { cell == level or cell.strip_prefix("'") == level }

spec fn are_columns_of(design: Design, columns: [Column]) -> Bool {
  columns.size == design.masks.size
    and every i, column in columns { is_column_of(design, i, column) }
}

spec fn is_column_of(design: Design, at: Int, column: Column) -> Bool {
  setting = design.study.settings.get(at) else return false
  design.masks.get(at) == column.mask
    and spells(column.low, setting.low)
    and spells(column.high, setting.high)
}

// :words puts a ' before a cell that a spreadsheet might change, as it would turn 3-4 into a date.
// That would only clutter a column of plain numbers.
fn column_format(setting: Setting) -> csv.ColumnFormat {
  is_plain = is_plain_number(setting.low) and is_plain_number(setting.high)
  if is_plain and setting.name.to_float() is none { :general } else { :words }
}

// Excel keeps at most 11 characters of a number, and drops its needless zeros.
fn is_plain_number(text: Str) -> Bool {
  text.size <= 11 and text.to_float() is some(number) and "{number}" == text
}
