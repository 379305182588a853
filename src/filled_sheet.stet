// Reads a run sheet that has its results. The masks are worked out from the sheet's own columns, so
// the ranking describes the trials that were run, whatever the planner would choose today.
part proofs/filled_sheet

import csv
import unicode
import ./design { Design }
import ./experiment { Experiment }
import ./extra_column { ExtraColumn }
import ./full_width
import ./level_record { Combination, LevelRecord, all_follow, is_low }
import ./masks { is_high }
import ./measurement { Measurement }
import ./row_scanner { RowScanner, has_column }
import ./study { Setting, Study, result_column, run_column, trial_column }
import ./walsh

pub data BadSheet { message: Text }

data Columns {
  heading: List<Text>,
  trial: Size,
  settings: List<Size>,
  result: Size,
  extras: List<Size>,
  roles: List<Role>,
}
  where every i, at in settings { roles.get(at) == Role.setting(i) },
    roles.get(trial) == Role.trial,
    roles.get(result) == Role.result,
    every at, role in roles {
      match role {
        :trial => at == trial
        :setting(i) => settings.get(i) == at
        :result => at == result
        :extra | :run => true
      }
    }

type Role = trial | setting(Size) | result | extra | run

// Takes a sheet a piece at a time. It keeps each trial's result, and little else.
pub type SheetReader {
  study: read Study,
  columns: Columns? = none,
  scanner: RowScanner? = none,
  lines_read: Size = 0,
  unread: Text = "",  // These lines end inside quotes.
  is_in_quotes: Bool = false,
  lines: List<Size>,  // This has the line of each trial, or 0 if it hasn't come.
  results: List<Measurement>,
  levels: LevelRecord,
  lows: List<u64>,                       // This is scratch space, for one row's levels.
  extras: Map<Int, List<Text>> = Map(),  // This has the keys of each trial's extra cells.
}
  claim @lines.size == @study.trials
  claim if @scanner is some(scanner) and @columns is some(columns) {
    is_scanner_for(scanner, columns, @study)
  }
  // No trial is taken twice.
  claim every trial, line in @lines { times_added(@levels.added, trial) == Int(line != 0) }

pub fn read(study: Study, text: Str) -> Experiment {
  var reader = SheetReader(study)
  reader.add(text)
  reader.finish()
}

pub fn SheetReader.new(study: Study) -> SheetReader {
  levels = LevelRecord(study.settings.size)
  SheetReader {
    study,
    lines: List.filled(study.trials, Size(0)),
    results: List.filled(study.trials, Measurement(0.0)),
    lows: levels.all_high(),
    levels,
  }
}

// Every piece but the last has to end with a line ending.
pub fn SheetReader.add(edit self, piece: Str) {
  var rest = piece
  while @columns is none and not rest.is_empty() {
    end = min(rest.find_or_end('\n') + 1, rest.size)
    @add_as_csv(rest[..end])
    rest = rest[end..]
  }

  while @unread.is_empty() and not rest.is_empty() {
    end = rest.find_in_or_end(row_stops)
    ending = if rest[end..].starts_with("\r\n") { 2 } else { Int(rest[end..].starts_with("\n")) }
    if ending == 0 or not @add_plain_row(rest[..end]) { break }
    rest = rest[end + ending..]
  }

  if not rest.is_empty() { @add_as_csv(rest) }
}

const row_stops = ascii_set("\"\r\n")

// This is a shortcut for a row with no quotes. It returns false and adds nothing if the row is
// blank or wrong, and leaves it for `add_row` to say why.
fn SheetReader.add_plain_row(edit self, row: Str) -> Bool {
  claim if result {
    has_taken(old self, self, row.bytes.parts(','))
  } else {
    @levels.added == old @levels.added and identical(@results, old @results)
  }

  line = @lines_read + 1
  columns = @columns else return false
  edit scanner = @scanner else return false
  if not scanner.scan(row, edit @lows) { return false }

  var trial = 0, measured: Measurement = 0.0, extras = List<Text>()
  spec cells = row.bytes.parts(',')
  spec scanned = @lows
  {
    for at, other in scanner.other_cells {
      spec done = scanner.other_cells[..at]

      invariant if has_column(done, columns.trial) { has_number(cells[columns.trial], trial) }
      invariant if has_column(done, columns.result) { has_result(cells[columns.result], measured) }
      invariant every i, column in columns.settings {
        if has_column(done, column) {
          is_marked(@study, columns, cells, @lows, i)
        } else {
          is_low(@lows, i) == is_low(scanned, i)
        }
      }

      cell = row[other.start..other.end]
      prove cell.bytes == cells[other.column]
      match columns.roles[other.column] {
        :trial => trial = read_trial(cell, @study.trials, line)
        :setting(i) => mark_level(edit @lows, i, read_level(cell, @study.settings[i], line))
        :result => measured = read_result(cell, line)
        :extra => extras.push(cell_key(cell))
        :run => {}
      }
    }
  } catch _ {
    return false
  }

  if @lines[trial - 1] != 0 { return false }
  @add_trial(trial, line, measured, extras)
  @lines_read = line
  true
}

fn SheetReader.add_as_csv(edit self, lines: Str) {
  @unread.add(lines)
  @is_in_quotes = @is_in_quotes != (lines.count("\"") % 2 == 1)
  if not @is_in_quotes { @read_unread() }
}

fn SheetReader.read_unread(edit self) {
  text = replace(edit @unread, "")

  // A blank line goes first, so that a byte-order mark is only dropped at the start of the sheet.
  lines_before = max(@lines_read - 1, 0)
  source = if @lines_read == 0 { text } else { "\n{text}" }
  @lines_read += text.count("\n")
  var reader = csv.reader(source, ',')
  {
    while reader.next() { @add_row(reader.row, lines_before + reader.line) }
  } catch csv.ParseError(e) {
    fail BadSheet { message: "{csv.ParseError { ..e, line: lines_before + e.line }}" }
  }
}

fn SheetReader.add_row(edit self, cells: [Text], line: Size) {
  claim if succeeds and old @columns is not none and not cells.all(cell => cell.is_blank()) {
    has_taken(old self, self, cells.map(cell => cell.bytes))
  } else {
    @levels.added == old @levels.added and identical(@results, old @results)
  }

  columns = @columns else {
    found = find_columns(@study, cells)
    @scanner = RowScanner(cells.size, @study.settings, found.settings)
    @columns = found
    return
  }

  if cells.all(cell => cell.is_blank()) { return }
  if cells.size != columns.heading.size {
    fail mistake(line, "it has {cells.size} cells, and the heading has {columns.heading.size}")
  }

  trial = read_trial(cells[columns.trial], @study.trials, line)
  if @lines[trial - 1] != 0 {
    fail mistake(line, "trial {trial} is already on line {@lines[trial - 1]}")
  }

  @lows.fill(0)
  proof no_lows(@lows)
  spec all_bytes = cells.map(cell => cell.bytes)
  for i, setting in @study.settings {
    invariant every done in 0..i { is_marked(@study, columns, all_bytes, @lows, done) }
    invariant every later in i..@study.settings.size { not is_low(@lows, later) }

    mark_level(edit @lows, i, read_level(cells[columns.settings[i]], setting, line))
  }

  measured = read_result(cells[columns.result], line)
  @add_trial(trial, line, measured, columns.extras.map(at => cell_key(cells[at])))
}

fn mark_level(edit lows: [u64], setting: Size, high: Bool) {
  claim every other: Size {
    is_low(lows, other) == (is_low(old lows, other) or (other == setting and not high))
  }

  lows[setting / 64] |= u64(not high) << (setting % 64)
}

// Its levels are in `lows`.
fn SheetReader.add_trial(
  edit self,
  trial: Int,
  line: Size,
  measured: Measurement,
  take extras: List<Text>,
) {
  require line > 0
  proved require trial < 1 or @lines.get(trial - 1) == 0
  claim @levels.added
    == old @levels.added + [Combination { number: u16(trial - 1), lows: old @lows }]
  claim identical(@results, (old @results).with_item_at(trial - 1, measured))

  @results[trial - 1] = measured
  @lines[trial - 1] = line
  @levels.add(u16(trial - 1), edit @lows)
  if not extras.is_empty() { @extras[trial - 1] = extras }
}

pub fn SheetReader.finish(edit self) -> Experiment {
  // The masks are checked against the whole study, with all of its suspected pairs.
  claim if succeeds { result.design.study == @study }

  // Of the rows that were read, no trial is missing or repeated, and no level departs from the
  // design.
  claim if succeeds {
    every trial in 0..result.design.study.trials { times_added(@levels.added, trial) == 1 }
  }

  claim if succeeds {
    every setting, mask in result.design.masks { all_follow(@levels.added, setting, mask) }
  }

  // The results are handed on as they were taken.
  claim if succeeds and (old @unread).is_empty() { identical(result.results, old @results) }

  if not @unread.is_empty() { @read_unread() }
  columns = @columns else fail BadSheet { message: "it's empty" }
  if @lines.find(0) is some(trial) { fail BadSheet { message: "trial {trial + 1} is missing" } }
  masks = List.filled_by(@study.settings.size, i => @levels.mask_of(i))
  for i, mask in masks {
    if mask == 0 or not @levels.follows_its_mask(i) {
      highs = List.filled_by(@lines.size, trial => @levels.was_high(i, mask, u16(trial)))
      fail explain_levels(@study.settings[i].name, highs, @lines)
    }
  }

  study = @study
  design = Design(study, masks) catch e {
    names = "\"{e.earlier.name_in(study)}\" from \"{e.later.name_in(study)}\""
    fail BadSheet { message: "these trials can't tell {names}, and the study names both" }
  }

  var extra_columns = List<ExtraColumn>()
  for i, at in columns.extras {
    values = List.filled_by(@lines.size, trial => @extras[trial][i])
    extra_columns.push(extra_column.describe(at, columns.heading[at], values) else continue)
  }

  Experiment { design, results: @results.take(), extra_columns }
}

fn mistake(line: Int, message: Str) -> BadSheet { BadSheet { message: "line {line}: {message}" } }

// Columns are found by name, so people can move them, and add their own.
fn find_columns(study: Study, heading: [Text]) -> Columns {
  var positions = Map<Text, List<Size>>()
  for at, cell in heading { positions.get_or_insert(cell_key(cell), []).push(at) }
  trial = find_column(positions, trial_column)
  var settings = List<Size>()
  for setting in study.settings { settings.push(find_column(positions, setting.name)) }
  result = find_column(positions, result_column)
  var roles = List.filled(heading.size, Role.extra)
  if positions.has(run_column) { roles[find_column(positions, run_column)] = :run }
  for i, at in settings { roles[at] = :setting(i) }
  (roles[trial], roles[result]) = (:trial, :result)
  extras = List.filled_by(heading.size, at => Size(at)).filter(at => roles[at] == :extra)
  Columns { heading: copy heading, trial, settings, result, extras, roles }
}

fn find_column(positions: Map<Text, List<Size>>, name: Str) -> Size {
  found = positions.get(unicode.name_key(name))
    else fail BadSheet { message: "no column is named \"{name}\"" }
  [at] = found else fail BadSheet { message: "more than one column is named \"{name}\"" }
  at
}

// Cells that match have the same key.
fn cell_key(cell: Str) -> Text { unicode.name_key(unmarked(cell)) }

// Drops the spaces around a cell, and any ' that was put there for a spreadsheet.
fn unmarked(cell: Str) -> Text { csv.unescape_formula(unicode.trim(cell)) }

fn read_trial(cell: Str, trials: Int, line: Int) -> Int {
  claim if succeeds { has_number(cell.bytes, result) and 1 <= result <= trials }

  if unicode.trim(cell).to_int() is some(trial) and 1 <= trial <= trials { return trial }
  fail mistake(line, "the trial has to be from 1 to {trials}, and not \"{cell}\"")
}

// Returns true for the high level.
fn read_level(cell: Str, setting: Setting, line: Int) -> Bool {
  claim if succeeds { has_level(cell.bytes, setting, result) }

  // Most cells are as they were printed. One with a ' may have been marked for a spreadsheet.
  if (cell == setting.high or cell == setting.low) and not cell.has('\'') {
    return cell == setting.high
  }

  setting.level_named(unmarked(cell)) else fail mistake(line, setting.wrong_level_message(cell))
}

fn read_result(cell: Str, line: Int) -> Measurement {
  claim if succeeds { has_result(cell.bytes, result) }

  text = unicode.trim(cell)
  if text.is_empty() { fail mistake(line, "the result is missing") }
  reading = measurement.parse(text) catch e {
    fail match e {
      :not_a_number => mistake(line, "the result has to be a number, and not \"{text}\"")
      :out_of_range => mistake(line, "the result is too large or too small")
    }
  }

  reading.value
}

// Says what's wrong with a column that follows no mask. With high as 1 and low as -1, its contrast
// for a mask is the number of trials in which the two agree, less the number in which they differ.
// So one transform finds the closest.
fn explain_levels(name: Str, highs: [Bool], lines: [Size]) -> BadSheet {
  var agreement = highs.map(high => if high { 1 } else { -1 })
  walsh.transform(edit agreement)
  closest =
    1 + (agreement[1..].find_max_by(n => n.abs()) else panic("there are two trials or more"))
  if agreement[closest] == -highs.size {
    return BadSheet {
      message: "{name} has its low and high levels the other way round in the study",
    }
  }

  // Two masks differ in half the trials, so if under a quarter are wrong, it's plain which they
  // are.
  if 2 * agreement[closest] > highs.size {
    for trial, high in highs {
      if high != is_high(u16(closest), u16(trial)) {
        return mistake(
          lines[trial],
          "{name} isn't at the level that was planned for trial {trial + 1}",
        )
      }
    }
  }

  BadSheet { message: "the levels of {name} aren't those of any run sheet" }
}
