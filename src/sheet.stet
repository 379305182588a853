// The run sheet: a CSV file with a row for each trial, in the order in which to run them.
import csv
import masks as bit_masks
import random
import ./design { Design }
import ./masks { Mask, Trial, is_high }
import ./output { Output, Snippet }
import ./study { Setting, result_column, run_column, trial_column }

// Writes the sheet with its results left blank. The sheet counts runs and trials from 1.
pub fn write_blank_sheet<E>(design: Design, seed: Int, write: fn([u8]) fails E) {
  settings = design.study.settings
  var order = List.filled_by(design.study.trials, trial => u16(trial)), rng = random.new(seed)
  rng.shuffle(edit order)

  // Excel only reads a file as UTF-8 if it starts with a byte-order mark.
  var out = Output()
  if not settings.all(setting => is_ascii(setting)) { out.add("\u{feff}") }

  var formats: List<csv.ColumnFormat> = [:general, :general]
  for setting in settings { formats.push(column_format(setting)) }
  var writer = csv.Writer.for_people(',', formats, line_ending: :lf)
  out.add(
    row_of(edit writer, [run_column, trial_column], settings, i => settings[i].name, result_column)
  )
  out.end_line(write)

  // A cell that needs quotes changes how the rest of its row is written. Without one, a level is
  // always written the same way.
  lows = row_of(edit writer, ["1", "1"], settings, i => settings[i].low)
  highs = row_of(edit writer, ["1", "1"], settings, i => settings[i].high)
  levels = if lows.has('"') or highs.has('"') { none } else { Levels(design.masks, lows, highs) }
  for run, trial in order {
    if levels is some(known) {
      out.add_number(run + 1)
      out.add(",")
      out.add_number(Int(trial) + 1)
      out.add(",")
      known.add_cells(trial, edit out)
    } else {
      out.add(row_of(edit writer, ["{run + 1}", "{Int(trial) + 1}"], settings, i => {
        if is_high(design.masks[i], trial) { settings[i].high } else { settings[i].low }
      }))
    }

    out.end_line(write)
  }

  out.flush(write)
}

fn is_ascii(setting: Setting) -> Bool {
  setting.name.is_ascii() and setting.low.is_ascii() and setting.high.is_ascii()
}

// Returns a row without its line ending.
fn row_of(
  edit writer: csv.Writer,
  first_cells: [Str],
  settings: [Setting],
  cell: fn(Size) -> Str,
  result: Str = "",
) -> Text {
  for first in first_cells { writer.write_cell(first) }
  for i in 0..settings.size { writer.write_cell(cell(i)) }
  writer.write_cell(result)
  writer.end_row()
  var row = writer.take_text()
  _ = row.pop()
  row
}

// For each four settings, this has their cells in all 16 combinations. `masks` is padded to a
// multiple of 32.
type Levels { masks: List<Mask>, fours: List<[Snippet; 16]> }

// Takes a row with every setting low, and one with every setting high.
fn Levels.new(take masks: List<Mask>, lows: Str, highs: Str) -> Levels {
  cells = [lows.split(',').list(), highs.split(',').list()]
  var fours = List<[Snippet; 16]>(), text = ""
  for start in 0..masks.size by 4 {
    var four = [Snippet(""); 16]
    for combination, edit snippet in four {
      text.clear()
      for i in start..min(start + 4, masks.size) {
        text.add("{cells[(combination >> (i - start)) & 1][2 + i]},")
      }

      snippet = Snippet(text)
    }

    fours.push(four)
  }

  masks.grow_to(masks.size.round_up(32), 0)
  Levels { masks, fours }
}

simd fn Levels.add_cells(self, trial: Trial, edit out: Output) {
  for start in 0..@masks.size by 32 {
    block = @masks[start..start + 32]
    var highs = bit_masks.bitmask_x32(k => is_high(block[k], trial))
    for four in @fours[start / 4..].first_items(8) {
      out.add_snippet(four[highs & 15])
      highs >>= 4
    }
  }
}

// :words puts a ' before a cell that a spreadsheet might change, as it would turn 3-4 into a date.
// That would only clutter a column of plain numbers.
fn column_format(setting: Setting) -> csv.ColumnFormat {
  is_plain = is_plain_number(setting.low) and is_plain_number(setting.high)
  if is_plain and setting.name.to_float() is none { :general } else { :words }
}

// Excel keeps at most 11 characters of a number, and drops its needless zeros.
fn is_plain_number(text: Str) -> Bool {
  text.size <= 11 and text.to_float() is some(number) and "{number}" == text
}
