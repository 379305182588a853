// A slow model of the blank sheet, which writes a cell at a time. The real one has to match, so
// change it with the sheet's rules, and keep it apart from their code.
import csv
import random
import ./design { Design }
import ./masks { is_high }
import ./study { result_column, run_column, trial_column }

// Returns the sheet with its results left blank. The sheet counts runs and trials from 1.
pub fn blank_sheet(design: Design, seed: Int) -> Text {
  settings = design.study.settings
  var order = List.filled_by(design.study.trials, trial => u16(trial)), rng = random.new(seed)
  rng.shuffle(edit order)

  var names: List<csv.ColumnFormat> = [:general, :general]
  var levels: List<csv.ColumnFormat> = [:general, :general]
  for setting in settings {
    names.push(column_format([setting.name]))
    levels.push(column_format([setting.low, setting.high]))
  }

  var heading = csv.Writer.for_people(',', names, line_ending: :lf)
  heading.write_cell(run_column)
  heading.write_cell(trial_column)
  for setting in settings { heading.write_cell(setting.name) }
  heading.write_cell(result_column)
  heading.end_row()

  var writer = csv.Writer.for_people(',', levels, line_ending: :lf)
  for run, trial in order {
    writer.write_cell("{run + 1}")
    writer.write_cell("{Int(trial) + 1}")
    for i, setting in settings {
      writer.write_cell(if is_high(design.masks[i], trial) { setting.high } else { setting.low })
    }

    writer.write_cell("")
    writer.end_row()
  }

  // A blank result has no quotes, even after a cell that has.
  rows = writer.take_text().replace(",\"\"\n", ",\n")

  // Excel only reads a file as UTF-8 if it starts with a byte-order mark.
  text = heading.take_text() + rows
  if text.is_ascii() { text } else { "\u{feff}{text}" }
}

// :words puts a ' before a cell that a spreadsheet might change, as it would turn 3-4 into a date.
// That would only clutter a column of plain numbers. Only :codes marks a date such as MAR12.
fn column_format(cells: [Str]) -> csv.ColumnFormat {
  if cells.any(is_date) { :codes } else if cells.all(is_plain_number) { :general } else { :words }
}

// Excel keeps at most 11 characters of a number, drops its needless zeros and rewrites an exponent.
fn is_plain_number(text: Str) -> Bool {
  text.size <= 11 and not text.has('e') and text.to_float() is some(number) and "{number}" == text
}

fn is_date(text: Str) -> Bool {
  var dates: List<Text> = ["am", "pm", "月", "時"]
  for month in months.words() {
    for size in 3..=month.size { dates.push(month[..size]) }
  }

  words =
    text.lower_ascii().chars.map(c => if c is 'a'..='z' or Int(c) > 127 { "{c}" } else { " " })
  text.chars.any(c => c is '0'..='9') and words.join("").words().any(word => dates.has(word))
}

const months: Str =
  "january february march april may june july august september october november december"
