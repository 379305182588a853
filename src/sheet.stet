// The run sheet: a CSV file with a row for each trial, in the order in which to run them.
import csv
import random
import ./design {
  Design, each_setting_is_high_in_half_the_trials, every_pair_shows_each_combination_equally,
}
import ./levels { Column, Levels, cells_of }
import ./masks { Trial, combinations_are_counted, first_trials, highs_are_counted, is_high }
import ./output { Output }
import ./spreadsheet
import ./study { Pair, Setting, result_column, run_column, trial_column }

// Writes the sheet with its results left blank. The sheet counts runs and trials from 1.
pub fn write_blank_sheet<E>(design: Design, seed: Int, write: fn([u8]) fails E) {
  // There's one row for each run, with that run's trial.
  claim if succeeds { add_row.calls.size == design.study.trials }
  claim before add_row(_, run, trial, _, _, _) {
    run == add_row.calls.size and run_order(design, seed).get(run) == trial
  }

  settings = design.study.settings
  order = run_order(design, seed)

  // Excel only reads a file as UTF-8 if it starts with a byte-order mark.
  var out = Output()
  if not settings.all(setting => is_ascii(setting)) { out.add("\u{feff}") }

  out.add(heading_row(settings))
  out.end_line(write)

  formats = settings.map(setting => spreadsheet.format_for([setting.low, setting.high]))
  levels = plain_levels(
    design,
    spelled_levels(settings, formats, high: false),
    spelled_levels(settings, formats, high: true),
  )
  var writer = row_writer(formats)
  for run, trial in order {
    add_row(design, run, trial, levels, edit writer, edit out)
    out.end_line(write)
  }

  out.flush(write)
}

fn run_order(design: Design, seed: Int) -> List<Trial> {
  claim is_permutation(result, first_trials(design.study.trials))

  var order = List.filled_by(design.study.trials, trial => u16(trial)), rng = random.new(seed)
  rng.shuffle(edit order)
  order
}

// A row ends in the comma after its last level. The blank result is never given to the CSV library,
// which would write it as "" if an earlier cell has quotes.
fn add_row(
  design: Design,
  run: Size,
  trial: Trial,
  levels: Levels?,
  edit writer: csv.Writer,
  edit out: Output,
) {
  proved require if levels is some(known) { are_columns_of(design, known.columns) }

  // A result can be typed at the end of the row.
  claim out.bytes.last() == ','
  claim if levels is some(known) {
    out.bytes
      == old out.bytes
        + signed_decimal(run + 1)
        + [',']
        + signed_decimal(trial + 1)
        + [',']
        + cells_of(known.columns, design.masks.size, trial)
  } else {
    any quoted_row(its_design, its_run, its_trial, _) returned row {
      identical(its_design, design)
        and (its_run, its_trial) == (run, trial)
        and out.bytes == old out.bytes + row.bytes
    }
  }

  if levels is some(known) {
    out.add_number(run + 1)
    out.add(",")
    out.add_number(Int(trial) + 1)
    out.add(",")
    known.add_cells(trial, edit out)
  } else {
    out.add(quoted_row(design, run, trial, edit writer))
  }
}

fn quoted_row(design: Design, run: Size, trial: Trial, edit writer: csv.Writer) -> Text {
  // The CSV library is given the planned cells, in order. How it quotes them isn't proved here.
  claim csv.Writer.write_cell.calls.size == design.masks.size + 2
  claim before csv.Writer.write_cell(_, cell) {
    cell.bytes == planned_cell(design, run, trial, csv.Writer.write_cell.calls.size)
  }

  writer.write_cell("{run + 1}")
  writer.write_cell("{Int(trial) + 1}")
  for i, setting in design.study.settings {
    invariant csv.Writer.write_cell.calls.size == 2 + i

    writer.write_cell(if is_high(design.masks[i], trial) { setting.high } else { setting.low })
  }

  take_cells(edit writer) + ","
}

spec fn planned_cell(design: Design, run: Int, trial: Trial, column: Int) -> [u8] {
  if column == 0 { return signed_decimal(run + 1) }
  if column == 1 { return signed_decimal(trial + 1) }
  setting = design.study.settings.get(column - 2) else return []
  if is_high(design.masks[column - 2], trial) { setting.high.bytes } else { setting.low.bytes }
}

// Down the rows, each setting is high in half of the runs.
pub proof fn each_column_is_balanced(design: Design, seed: Int, setting: Size) {
  require setting < design.masks.size
  claim 2 * run_order(design, seed).count(trial => is_high(design.masks[setting], trial))
    == design.study.trials

  each_setting_is_high_in_half_the_trials(design, setting)
  highs_are_counted(design.masks[setting], design.study.trials)
}

// Every two columns show each combination in a quarter of the runs.
pub proof fn every_two_columns_are_balanced(
  design: Design,
  seed: Int,
  pair: Pair,
  a_high: Bool,
  b_high: Bool,
) {
  require pair.second < design.masks.size

  spec a = design.masks[pair.first]
  spec b = design.masks[pair.second]
  claim 4 * run_order(design, seed)
      .count(trial => is_high(a, trial) == a_high and is_high(b, trial) == b_high)
    == design.study.trials

  every_pair_shows_each_combination_equally(design, pair, a_high, b_high)
  combinations_are_counted(a, a_high, b, b_high, design.study.trials)
}

fn is_ascii(setting: Setting) -> Bool {
  setting.name.is_ascii() and setting.low.is_ascii() and setting.high.is_ascii()
}

fn heading_row(settings: [Setting]) -> Text {
  var writer = row_writer(settings.map(setting => spreadsheet.format_for([setting.name])))
  writer.write_cell(run_column)
  writer.write_cell(trial_column)
  for setting in settings { writer.write_cell(setting.name) }
  writer.write_cell(result_column)
  take_cells(edit writer)
}

// Takes the format of each setting's column. Those come after the run's and the trial's.
fn row_writer(formats: [csv.ColumnFormat]) -> csv.Writer {
  writer_for([csv.ColumnFormat.general, :general] + formats)
}

fn writer_for(take formats: List<csv.ColumnFormat>) -> csv.Writer {
  csv.Writer.for_people(',', formats, line_ending: :lf)
}

// Returns the cells that were written, with commas between them and nothing after the last.
fn take_cells(edit writer: csv.Writer) -> Text {
  writer.end_row()
  var row = writer.take_text()
  _ = row.pop()
  row
}

// Only the CSV library knows which cells it marks or quotes. This asks it once how it spells every
// low level or every high one, so that most sheets needn't ask again for each row.
fn spelled_levels(settings: [Setting], formats: [csv.ColumnFormat], high: Bool) -> Text {
  var writer = writer_for(formats)
  for setting in settings {
    writer.write_cell(if high { setting.high } else { setting.low })
  }

  take_cells(edit writer)
}

// Takes what `spelled_levels` gives. A cell that needs quotes changes how the rest of its row is
// written, so then this returns none. Without one, a level is always written the same way.
fn plain_levels(design: Design, lows: Str, highs: Str) -> Levels? {
  claim if result is some(levels) { are_columns_of(design, levels.columns) }

  if lows.has('"') or highs.has('"') { return none }
  (low_cells, high_cells) = (lows.split(',').list(), highs.split(',').list())
  var columns = List<Column>()
  for i, setting in design.study.settings {
    invariant columns.size == i and every at, done in columns { is_column_of(design, at, done) }

    column = Column { mask: design.masks[i], low: low_cells[i], high: high_cells[i] }
    if not spells(column.low, setting.low) or not spells(column.high, setting.high) { return none }
    columns.push(column)
  }

  Levels(columns)
}

// A cell has its level, perhaps after a spreadsheet's mark.
fn spells(cell: Str, level: Str) -> Bool { cell == level or cell.strip_prefix("'") == level }

spec fn are_columns_of(design: Design, columns: [Column]) -> Bool {
  columns.size == design.masks.size
    and every i, column in columns { is_column_of(design, i, column) }
}

spec fn is_column_of(design: Design, at: Int, column: Column) -> Bool {
  setting = design.study.settings.get(at) else return false
  design.masks.get(at) == column.mask
    and spells(column.low, setting.low)
    and spells(column.high, setting.high)
}
