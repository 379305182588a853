// A slow model of reading a sheet, with every row in memory. The real reader has to match, so
// change it with the sheet's rules, and keep it apart from their code.
import csv
import unicode
import ./bad_sheet { BadSheet }
import ./design { Design }
import ./experiment { Experiment }
import ./extra_column { ExtraColumn }
import ./masks { Mask, is_high }
import ./measurement { Measurement }
import ./study { Setting, Study, result_column, run_column, trial_column }
import ./walsh

// One row of the sheet, with a level for each of the study's settings. `extras` has its other
// cells.
data Run { line: Int, is_high: List<Bool>, result: Measurement, extras: List<Text> }

data Columns { count: Size, trial: Size, settings: List<Size>, result: Size, extras: List<Size> }

pub fn read(study: Study, text: Str) -> Experiment {
  (runs, extra_columns) = read_runs(study, text) catch csv.ParseError(e) {
    fail BadSheet { message: "{e}" }
  }

  var masks = List<Mask>()
  for i, setting in study.settings { masks.push(find_mask(runs, i, setting.name)) }
  design = Design(study, masks) catch e {
    names = "\"{e.earlier.name_in(study)}\" from \"{e.later.name_in(study)}\""
    fail BadSheet { message: "these trials can't tell {names}, and the study names both" }
  }

  Experiment { design, results: runs.map(run => run.result), extra_columns }
}

fn mistake(line: Int, message: Str) -> BadSheet { BadSheet { message: "line {line}: {message}" } }

// Returns the runs in the order of their trials' numbers, and the extra columns.
fn read_runs(study: Study, text: Str) -> (List<Run>, List<ExtraColumn>) {
  var reader = csv.reader(text, ',')
  if not reader.next() { fail BadSheet { message: "it's empty" } }
  heading = reader.row
  columns = find_columns(study, heading)

  var by_trial = Map<Int, Run>()
  while reader.next() {
    if reader.row.all(cell => cell.is_blank()) { continue }
    line = reader.line
    if reader.row.size != columns.count {
      fail mistake(line, "it has {reader.row.size} cells, and the heading has {columns.count}")
    }

    trial = read_trial(reader.row[columns.trial], study.trials, line)
    if by_trial.get(trial) is some(earlier) {
      fail mistake(line, "trial {trial} is already on line {earlier.line}")
    }

    var levels = List<Bool>()
    for i, setting in study.settings {
      levels.push(read_level(reader.row[columns.settings[i]], setting, line))
    }

    by_trial[trial] = Run {
      line,
      is_high: levels,
      result: read_result(reader.row[columns.result], line),
      extras: columns.extras.map(at => cell_key(reader.row[at])),
    }
  }

  var runs = List<Run>()
  for trial in 1..=study.trials {
    runs.push(by_trial.swap_remove(trial)
      else fail BadSheet { message: "trial {trial} is missing" })
  }

  var extra_columns = List<ExtraColumn>()
  for i, at in columns.extras {
    cells = runs.map(run => run.extras[i])
    if cells.any(cell => cell != "") {
      extra_columns.push(ExtraColumn { name: shown_name(heading, at), mask: followed_mask(cells) })
    }
  }

  (runs, extra_columns)
}

fn shown_name(heading: [Text], at: Size) -> Text {
  spaced = heading[at].char_list().map(c => if c.is_unsafe_to_print() { " " } else { "{c}" })
  name = unicode.words(spaced.join("")).join(" ")
  if name == "" { "{at + 1}" } else { "\"{name}\"" }
}

fn followed_mask(cells: [Text]) -> Mask? {
  if Set.of(cells).size != 2 or cells.has("") { return none }
  numbers = List.filled_by(cells.size, i => u16(i))
  for mask in numbers {
    if numbers.all(trial => (cells[trial] == cells[0]) == is_high(mask, trial)) { return mask }
  }

  none
}

// Columns are found by name, so people can move them, and add their own.
fn find_columns(study: Study, heading: [Text]) -> Columns {
  var positions = Map<Text, List<Size>>()
  for at, cell in heading { positions.get_or_insert(cell_key(cell), []).push(at) }
  trial = find_column(positions, trial_column)
  var settings = List<Size>()
  for setting in study.settings { settings.push(find_column(positions, setting.name)) }
  result = find_column(positions, result_column)
  var known = Set.of(settings + [trial, result])
  if positions.has(run_column) { known.add(find_column(positions, run_column)) }
  extras = List.filled_by(heading.size, at => Size(at)).filter(at => not known.has(at))
  Columns { count: heading.size, trial, settings, result, extras }
}

fn find_column(positions: Map<Text, List<Size>>, name: Str) -> Size {
  found = positions.get(unicode.name_key(name))
    else fail BadSheet { message: "no column is named \"{name}\"" }
  [at] = found else fail BadSheet { message: "more than one column is named \"{name}\"" }
  at
}

fn cell_key(cell: Str) -> Text { unicode.name_key(csv.unescape_formula(unicode.trim(cell))) }

fn read_trial(cell: Str, trials: Int, line: Int) -> Int {
  if unicode.trim(cell).to_int() is some(trial) and 1 <= trial <= trials { return trial }
  fail mistake(line, "the trial has to be from 1 to {trials}, and not \"{cell}\"")
}

// Returns true for the high level.
fn read_level(cell: Str, setting: Setting, line: Int) -> Bool {
  // Most cells are as they were printed. One with a ' may have been marked for a spreadsheet.
  if (cell == setting.high or cell == setting.low) and not cell.has('\'') {
    return cell == setting.high
  }

  key = cell_key(cell)
  if key == unicode.name_key(setting.high) { return true }
  if key == unicode.name_key(setting.low) { return false }
  fail mistake(
    line,
    "{setting.name} has to be \"{setting.low}\" or \"{setting.high}\", and not \"{cell}\"",
  )
}

fn read_result(cell: Str, line: Int) -> Measurement {
  text = unicode.trim(cell)
  if text.is_empty() { fail mistake(line, "the result is missing") }
  var plain = copy text
  for i, wide in "０１２３４５６７８９＋－．ｅＥ".char_list() {
    plain = plain.replace("{wide}", "0123456789+-.eE"[i..i + 1])
  }

  number =
    plain.to_float() else fail mistake(line, "the result has to be a number, and not \"{text}\"")
  if number == 0.0 and not plain.lower_ascii().cut('e').0.bytes.all(c => "+-.0".has(c)) {
    fail mistake(line, "the result is too large or too small")
  }

  Measurement.of(number) else fail mistake(line, "the result is too large or too small")
}

// With high as 1 and low as -1, a column's contrast for a mask is the number of trials in which the
// two agree, less the number in which they differ. So one transform tries every mask.
fn find_mask(runs: [Run], setting: Size, name: Str) -> Mask {
  var agreement = runs.map(run => if run.is_high[setting] { 1 } else { -1 })
  walsh.transform(edit agreement)
  closest =
    1 + (agreement[1..].find_max_by(n => n.abs()) else panic("there are two trials or more"))
  mask = u16(closest)
  if agreement[closest] == runs.size { return mask }
  if agreement[closest] == -runs.size {
    fail BadSheet { message: "{name} has its low and high levels the other way round in the study" }
  }

  // Two masks differ in half the trials, so if under a quarter are wrong, it's plain which they
  // are.
  if 2 * agreement[closest] > runs.size {
    for trial, run in runs {
      if run.is_high[setting] != is_high(mask, u16(trial)) {
        fail mistake(run.line, "{name} isn't at the level that was planned for trial {trial + 1}")
      }
    }
  }

  fail BadSheet { message: "the levels of {name} aren't those of any run sheet" }
}
