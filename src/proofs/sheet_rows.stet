// What it means to take a row as its cells have it, and for the rows to make a whole experiment.
part of sheet_rows

// The design is for the whole study, with all of its suspected pairs. Of the rows that were taken,
// no trial is missing or repeated, and no level departs from the design.
pub spec fn SheetRows.were_planned_by(self, design: Design) -> Bool {
  has_each_trial_once = every trial in 0..design.study.trials {
    times_added(@levels.added, trial) == 1
  }

  has_planned_levels = every setting, mask in design.masks {
    all_follow(@levels.added, setting, mask)
  }

  design.study == @study and has_each_trial_once and has_planned_levels
}

spec fn times_added(rows: [Combination], trial: Int) -> Int {
  rows.count(row => row.number == trial)
}

// The reader has taken one more trial, with the number, the levels and the result in these cells.
spec fn has_taken(before: SheetRows, after: SheetRows, cells: [List<u8>]) -> Bool {
  columns = before.columns else return false
  row = after.levels.added.last() else return false
  measured = after.results.get(row.number) else return false
  after.levels.added == before.levels.added + [row]
    and after.results.size == before.results.size
    and identical(after.results, before.results.with_item_at(row.number, measured))
    and cells.get(columns.trial) is some(number)
    and has_number(number, row.number + 1)
    and cells.get(columns.result) is some(outcome)
    and has_result(outcome, measured)
    and every i in 0..before.study.settings.size {
      is_marked(before.study, columns, cells, row.lows, i)
    }
}

spec fn is_scanner_for(scanner: RowScanner, columns: Columns, study: Study) -> Bool {
  scanner.settings == study.settings
    and scanner.positions == columns.settings
    and scanner.column_count() == columns.roles.size
}

// The bit for a setting says what its cell does.
spec fn is_marked(study: Study, columns: Columns, cells: [List<u8>], lows: [u64], i: Size) -> Bool {
  setting = study.settings.get(i) else return false
  at = columns.settings.get(i) else return false
  cells.get(at) is some(cell) and has_level(cell, setting, not is_low(lows, i))
}

proof fn no_lows(lows: [u64]) {
  require every word in lows { word == 0 }
  claim every setting: Size { not is_low(lows, setting) }
}
