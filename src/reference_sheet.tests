// The run sheet as it was first written, a cell at a time. The real one has to match.
import csv
import random
import ./design { Design }
import ./masks { is_high }
import ./study { Setting, result_column, run_column, trial_column }

// Returns the sheet with its results left blank. The sheet counts runs and trials from 1.
pub fn blank_sheet(design: Design, seed: Int) -> Text {
  settings = design.study.settings
  var order = List.filled_by(design.study.trials, trial => u16(trial)), rng = random.new(seed)
  rng.shuffle(edit order)

  var formats: List<csv.ColumnFormat> = [:general, :general]
  for setting in settings { formats.push(column_format(setting)) }
  var writer = csv.Writer.for_people(',', formats, line_ending: :lf)
  writer.write_cell(run_column)
  writer.write_cell(trial_column)
  for setting in settings { writer.write_cell(setting.name) }
  writer.write_cell(result_column)
  writer.end_row()
  for run, trial in order {
    writer.write_cell("{run + 1}")
    writer.write_cell("{Int(trial) + 1}")
    for i, setting in settings {
      writer.write_cell(if is_high(design.masks[i], trial) { setting.high } else { setting.low })
    }

    writer.write_cell("")
    writer.end_row()
  }

  // Excel only reads a file as UTF-8 if it starts with a byte-order mark.
  text = writer.take_text()
  if text.is_ascii() { text } else { "\u{feff}{text}" }
}

// :words puts a ' before a cell that a spreadsheet might change, as it would turn 3-4 into a date.
// That would only clutter a column of plain numbers.
fn column_format(setting: Setting) -> csv.ColumnFormat {
  is_plain = is_plain_number(setting.low) and is_plain_number(setting.high)
  if is_plain and setting.name.to_float() is none { :general } else { :words }
}

// Excel keeps at most 11 characters of a number, and drops its needless zeros.
fn is_plain_number(text: Str) -> Bool {
  text.size <= 11 and text.to_float() is some(number) and "{number}" == text
}
