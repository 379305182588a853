// Takes the rows of a filled sheet, and checks that they make a whole experiment. The masks are
// worked out from the sheet's own columns, so the ranking describes the trials that were run,
// whatever the planner would choose today.
part proofs/sheet_rows

import ./bad_sheet { BadSheet, explain_levels, mistake }
import ./design { Design }
import ./experiment { Experiment }
import ./extra_column { ExtraColumn }
import ./level_record { Combination, LevelRecord, all_follow, is_low }
import ./measurement { Measurement }
import ./row_scanner { RowScanner, has_column }
import ./sheet_cells {
  cell_key, has_level, has_number, has_result, read_level, read_result, read_trial,
}
import ./sheet_columns { Columns, find_columns }
import ./study { Study }

// The rows so far. It keeps each trial's result, and little else.
pub type SheetRows {
  study: read Study,
  columns: Columns? = none,
  scanner: RowScanner? = none,
  lines: List<Size>,  // This has the line of each trial, or 0 if it hasn't come.
  pub readonly results: List<Measurement>,
  levels: LevelRecord,
  lows: List<u64>,                       // This is scratch space, for one row's levels.
  extras: Map<Int, List<Text>> = Map(),  // This has the keys of each trial's extra cells.
}
  claim @lines.size == @study.trials
  claim if @scanner is some(scanner) and @columns is some(columns) {
    is_scanner_for(scanner, columns, @study)
  }
  // No trial is taken twice.
  claim every trial, line in @lines { times_added(@levels.added, trial) == Int(line != 0) }

pub fn SheetRows.new(study: Study) -> SheetRows {
  levels = LevelRecord(study.settings.size)
  SheetRows {
    study,
    lines: List.filled(study.trials, Size(0)),
    results: List.filled(study.trials, Measurement(0.0)),
    lows: levels.all_high(),
    levels,
  }
}

pub fn SheetRows.has_heading(self) -> Bool { @columns is not none }

// This is a shortcut for a row with no quotes. It returns false and adds nothing if the row is
// blank or wrong, and leaves it for `add_row` to say why.
pub fn SheetRows.add_plain_row(edit self, row: Str, line: Size) -> Bool {
  claim if result {
    has_taken(old self, self, row.bytes.parts(','))
  } else {
    @levels.added == old @levels.added and identical(@results, old @results)
  }

  columns = @columns else return false
  edit scanner = @scanner else return false
  if not scanner.scan(row, edit @lows) { return false }

  var trial = 0, measured: Measurement = 0.0, extras = List<Text>()
  spec cells = row.bytes.parts(',')
  spec scanned = @lows
  {
    for at, other in scanner.other_cells {
      spec done = scanner.other_cells[..at]

      invariant if has_column(done, columns.trial) { has_number(cells[columns.trial], trial) }
      invariant if has_column(done, columns.result) { has_result(cells[columns.result], measured) }
      invariant every i, column in columns.settings {
        if has_column(done, column) {
          is_marked(@study, columns, cells, @lows, i)
        } else {
          is_low(@lows, i) == is_low(scanned, i)
        }
      }

      cell = row[other.start..other.end]
      prove cell.bytes == cells[other.column]
      match columns.roles[other.column] {
        :trial => trial = read_trial(cell, @study.trials, line)
        :setting(i) => mark_level(edit @lows, i, read_level(cell, @study.settings[i], line))
        :result => measured = read_result(cell, line)
        :extra => extras.push(cell_key(cell))
        :run => {}
      }
    }
  } catch _ {
    return false
  }

  if @lines[trial - 1] != 0 { return false }
  @add_trial(trial, line, measured, extras)
  true
}

// The first row is the heading.
pub fn SheetRows.add_row(edit self, cells: [Text], line: Size) {
  claim if succeeds and old @columns is not none and not cells.all(cell => cell.is_blank()) {
    has_taken(old self, self, cells.map(cell => cell.bytes))
  } else {
    @levels.added == old @levels.added and identical(@results, old @results)
  }

  columns = @columns else {
    found = find_columns(@study, cells)
    @scanner = RowScanner(cells.size, @study.settings, found.settings)
    @columns = found
    return
  }

  if cells.all(cell => cell.is_blank()) { return }
  if cells.size != columns.heading.size {
    fail mistake(line, "it has {cells.size} cells, and the heading has {columns.heading.size}")
  }

  trial = read_trial(cells[columns.trial], @study.trials, line)
  if @lines[trial - 1] != 0 {
    fail mistake(line, "trial {trial} is already on line {@lines[trial - 1]}")
  }

  @lows.fill(0)
  proof no_lows(@lows)
  spec all_bytes = cells.map(cell => cell.bytes)
  for i, setting in @study.settings {
    invariant every done in 0..i { is_marked(@study, columns, all_bytes, @lows, done) }
    invariant every later in i..@study.settings.size { not is_low(@lows, later) }

    mark_level(edit @lows, i, read_level(cells[columns.settings[i]], setting, line))
  }

  measured = read_result(cells[columns.result], line)
  @add_trial(trial, line, measured, columns.extras.map(at => cell_key(cells[at])))
}

fn mark_level(edit lows: [u64], setting: Size, high: Bool) {
  claim every other: Size {
    is_low(lows, other) == (is_low(old lows, other) or (other == setting and not high))
  }

  lows[setting / 64] |= u64(not high) << (setting % 64)
}

// Its levels are in `lows`.
fn SheetRows.add_trial(
  edit self,
  trial: Int,
  line: Size,
  measured: Measurement,
  take extras: List<Text>,
) {
  require line > 0
  proved require trial < 1 or @lines.get(trial - 1) == 0
  claim @levels.added
    == old @levels.added + [Combination { number: u16(trial - 1), lows: old @lows }]
  claim identical(@results, (old @results).with_item_at(trial - 1, measured))

  @results[trial - 1] = measured
  @lines[trial - 1] = line
  @levels.add(u16(trial - 1), edit @lows)
  if not extras.is_empty() { @extras[trial - 1] = extras }
}

pub fn SheetRows.finish(edit self) -> Experiment {
  claim if succeeds { @were_planned_by(result.design) }

  // The results are handed on as they were taken.
  claim if succeeds { identical(result.results, old @results) }

  columns = @columns else fail BadSheet { message: "it's empty" }
  if @lines.find(0) is some(trial) { fail BadSheet { message: "trial {trial + 1} is missing" } }
  masks = List.filled_by(@study.settings.size, i => @levels.mask_of(i))
  for i, mask in masks {
    if mask == 0 or not @levels.follows_its_mask(i) {
      highs = List.filled_by(@lines.size, trial => @levels.was_high(i, mask, u16(trial)))
      fail explain_levels(@study.settings[i].name, highs, @lines)
    }
  }

  study = @study
  design = Design(study, masks) catch e {
    names = "\"{e.earlier.name_in(study)}\" from \"{e.later.name_in(study)}\""
    fail BadSheet { message: "these trials can't tell {names}, and the study names both" }
  }

  var extra_columns = List<ExtraColumn>()
  for i, at in columns.extras {
    values = List.filled_by(@lines.size, trial => @extras[trial][i])
    extra_columns.push(extra_column.describe(at, columns.heading[at], values) else continue)
  }

  Experiment { design, results: @results.take(), extra_columns }
}
