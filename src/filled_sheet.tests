import random
import ./design { Design }
import ./extra_column { ExtraColumn }
import ./reference_filled_sheet
import ./samples { Piece, as_csv, filled_rows, random_masks, study_of }
import ./study { Setting }

// Returns the design's sheet, with ten times each trial's number as its result.
fn numbered_rows(design: Design, seed: Int = 1) -> List<List<Text>> {
  filled_rows(design, List.filled_by(design.study.trials, trial => "{trial + 1}0"), seed)
}

fn refusal(study: Study, text: Str) -> Text {
  _ = read(study, text) catch e { return e.message }
  "accepted"
}

fn small() -> Design { Design(study_of(8, 3), [1, 2, 7]) }

// Returns the sheet of `small`, sorted so that row n is trial n, and is on line n + 1.
fn small_rows() -> List<List<Text>> {
  var rows = numbered_rows(small())
  rows[1..].sort_by(row => row[1][..])
  rows
}

test "reads back the masks and results, in any order" (seed: Int) {
  var rng = random.new(seed)
  trials = each(2, 4, 32)
  masks = random_masks(trials, rng.between(1, trials - 1), edit rng)
  study = study_of(trials, masks.size)
  experiment = read(study, as_csv(numbered_rows(Design(study, masks), seed)))
  expect experiment.design.masks == masks
  expect experiment.results == List.filled_by(trials, i => F64(10 * (i + 1)))
}

test "reads back any names and levels" (name: List<Piece>, low: List<Piece>, high: List<Piece>) {
  words = [name, low, high].map(pieces => pieces.map(piece => piece.text).join(""))
  study = Study.parse("trials 4\nsetting {words.join(" | ")}") catch _ { return }
  expect read(study, as_csv(numbered_rows(Design(study, [3])))).design.masks == [3]
}

test "allows what people do in a spreadsheet" {
  text =
    "\u{feff}Result,notes,a,TRIAL,\r\n 1.5E-3 ,\"rain, all day\",LOW ,2,\r\n,,,,\r\n-4,,high,1,\r\n"
  expect read(study_of(2, 1), text).results == [-4.0, 0.0015]
}

test "names the line of any one level that's altered" {
  (trial, column) = (each(1..=8), each(2..5))
  var rows = small_rows()
  rows[trial][column] = if rows[trial][column] == "low" { "high" } else { "low" }
  expect refusal(small().study, as_csv(rows))
    == "line {trial + 1}: {rows[0][column]} isn't at the level that was planned for trial {trial}"
}

test "refuses a cell that doesn't fit" {
  (row, column, cell, message) = each(
    (0, 2, "D", `no column is named "A"`),
    (0, 0, "b", `more than one column is named "B"`),
    (3, 1, "2", "line 4: trial 2 is already on line 3"),
    (3, 1, "9", `line 4: the trial has to be from 1 to 8, and not "9"`),
    (3, 1, "0", `line 4: the trial has to be from 1 to 8, and not "0"`),
    (3, 2, "mid", `line 4: A has to be "low" or "high", and not "mid"`),
    (3, 5, " ", "line 4: the result is missing"),
    (3, 5, "1,5", `line 4: the result has to be a number, and not "1,5"`),
    (3, 5, "NaN", `line 4: the result has to be a number, and not "NaN"`),
    (3, 5, "1e300", "line 4: the result is too large or too small"),
  )
  var rows = small_rows()
  rows[row][column] = cell
  expect refusal(small().study, as_csv(rows)) == message
}

test "refuses a sheet that isn't whole" {
  study = small().study
  expect refusal(study, "") == "it's empty"
  expect refusal(study, as_csv(small_rows()[..8])) == "trial 8 is missing"
  expect refusal(study, as_csv(small_rows()).trim() + ",5")
    == "line 9: it has 7 cells, and the heading has 6"
}

test "refuses a sheet that doesn't match the study" {
  var study = small().study, rows = small_rows()
  study.settings[0] = Setting { name: "A", low: "high", high: "low" }
  expect refusal(study, as_csv(rows))
    == "A has its low and high levels the other way round in the study"

  for edit row in rows[1..] { row[2] = "high" }
  expect refusal(small().study, as_csv(rows)) == "the levels of A aren't those of any run sheet"

  crowded = as_csv(numbered_rows(Design(study_of(8, 3), [1, 2, 3])))
  expect refusal(study_of(8, 3, [(0, 1)]), crowded)
    == `these trials can't tell "C" from "A × B", and the study names both`
}

test "damage never makes it panic" (position: u16, byte: u8?) {
  var bytes = as_csv(small_rows()).into_bytes()
  at = Int(position) % bytes.size
  if byte is some(other) { bytes[at] = other } else { bytes.truncate(at) }
  _ = refusal(small().study, bytes.utf8_lossy())
}

test "a dropped setting and a note are both kept as extra columns" {
  var rows = small_rows()
  for trial, edit row in rows {
    row.push(if trial <= 3 { "Sato" } else { "Ito" })
  }

  note = ExtraColumn { name: `"Sato"`, mask: none }
  expect read(small().study, as_csv(rows)).extra_columns == [note]
  expect read(study_of(8, 2), as_csv(rows)).extra_columns
    == [ExtraColumn { name: `"C"`, mask: 7 }, note]
}

// Returns the masks, results and extra columns, or else the reason for refusing the sheet.
fn outcome_of(read_sheet: fn() -> Experiment fails BadSheet) -> Text {
  experiment = read_sheet() catch e { return e.message }
  "{experiment.design.masks} {experiment.results} {experiment.extra_columns}"
}

// Returns a sheet as someone might save it, with its columns in any order, and perhaps with notes.
fn saved_sheet(take rows: List<List<Text>>, edit rng: random.Rng) -> Text {
  notes = rng.choice<Str>(["", "dry", "two\nlines", "5\" nail"]) else panic("there are some")
  if notes != "" {
    for i, edit row in rows {
      row.push(if i == 0 { "notes" } else if i % 3 == 0 { notes } else { "" })
    }
  }

  var order = List.filled_by(rows[0].size, i => i)
  if rng.chance(0.5) { rng.shuffle(edit order) }
  text = as_csv(rows.map(row => order.map(i => row[i])))
  if rng.chance(0.5) { text } else { text.replace("\r\n", "\n") }
}

fn design_with_odd_levels(trials: Int, settings: Size, edit rng: random.Rng) -> Design {
  levels: List<(Text, Text)> = [
    ("low", "high"),
    ("1", "10"),
    ("3-4", "高い温度"),
    ("a long level", "a long level too"),
    ("'a", "b,c"),
  ]

  // One level with a comma puts quotes in half of the rows, which keeps them from the scanner.
  choices = if settings < 8 or rng.chance(0.3) { levels.size } else { levels.size - 1 }
  var study = study_of(trials, settings)
  for edit setting in study.settings { (setting.low, setting.high) = levels[rng.below(choices)] }
  Design(study, random_masks(trials, settings, edit rng))
}

// Reads the text in random pieces, and returns the outcome.
fn expect_reference_outcome(study: Study, text: Str, edit rng: random.Rng) -> Text {
  outcome = outcome_of(() => {
    var reader = SheetReader(study), piece = ""
    for c in text.chars {
      piece.push_char(c)
      if c == '\n' and rng.chance(0.3) { reader.add(replace(edit piece, "")) }
    }

    reader.add(piece)
    reader.finish()
  })

  expect outcome == outcome_of(() => reference_filled_sheet.read(study, text))
  outcome
}

fn with_typos(text: Str, count: Size, edit rng: random.Rng) -> Text {
  var chars = text.char_list()
  for _ in 0..count {
    at = rng.below(chars.size)
    extra = rng.choice("\",\r\n '1１H\u{feff}".char_list()) else panic("there are some")
    if rng.chance(0.3) { chars.remove(at) } else { chars.insert(at, extra) }
  }

  chars.map(c => "{c}").join("")
}

test "matches the reference on any sheet, in any pieces" (seed: u32) {
  var rng = random.new(seed)
  trials = each(2, 8, 32)
  design = design_with_odd_levels(trials, rng.between(1, trials - 1), edit rng)
  saved = saved_sheet(numbered_rows(design, seed), edit rng)
  text = with_typos(saved, each(0, 1, 2), edit rng)
  _ = expect_reference_outcome(design.study, text, edit rng)
}

type Change = capitals | typo | missing | repeated | replaced | altered | renumbered

// A word holds the levels of 64 settings.
test "refuses a missing, repeated or altered trial, however wide the sheet is" (seed: u32) {
  set_time_limit(120s)
  var rng = random.new(seed)
  (trials, settings) = each((32, 12), (128, 64), (128, 65), (256, 130))
  design = design_with_odd_levels(trials, settings, edit rng)
  var rows = numbered_rows(design, seed)
  (row, other) = (rng.between(1, trials / 2), rng.between(trials / 2 + 1, trials))
  column = 1 + if rng.chance(0.3) { settings } else { rng.between(1, settings) }
  change = each(Change.all)
  match change {
    :capitals => rows[row] = rows[row].map(cell => cell.upper_ascii())
    :typo => rows[row][column].add("x")
    :missing => _ = rows.remove(row)
    :repeated => rows.insert(other + 1, copy rows[row])
    :replaced => rows[other] = rows[row]
    :altered | :renumbered => {
      unlike = 1
        + (rows[1..].find_where(cells => cells[column] != rows[row][column]) else panic("half are"))
      if change == :altered {
        rows[row][column] = rows[unlike][column]
      } else {
        rows.edit_two(row, unlike, (edit a, edit b) => swap(edit a[1], edit b[1]))
      }
    }
  }

  outcome = expect_reference_outcome(design.study, saved_sheet(rows, edit rng), edit rng)
  expect outcome.contains(match change {
    :capitals => "{design.masks} {List.filled_by(trials, i => F64(10 * (i + 1)))}"
    :typo => "has to be"
    :missing => "is missing"
    :repeated | :replaced => "is already on line"
    :altered | :renumbered => "isn't at the level that was planned"
  })
}

// Reading it as CSV would hide a shortcut that refused every row.
test "the shortcut takes a plain row, and leaves a repeat of it" {
  study = study_of(2, 1)
  var reader = SheetReader(study)
  reader.add("trial,A,result\n")
  expect reader.rows.add_plain_row("2,low,5", line: 2)
  expect not reader.rows.add_plain_row("2,low,6", line: 3)
  expect reader.rows.results == [0.0, 5.0]
}

// The digit is worth 10 to the `power`, however the number is spelled.
test "a result is accepted just if it's written as 0, or is in range" (seed: u32) {
  var rng = random.new(seed)
  digit = each(0, rng.between(1, 9))
  power = each(-5000, rng.between(-330, -320), -61, -60, rng.between(-500, 59), 61)
  zeros = "0".repeat(rng.below(4))
  spellings: List<Text> = [
    "{zeros}{digit}e{power}",
    "-{digit}.{zeros}E{power}",
    " +.{zeros}{digit}e{power + zeros.size + 1} ",
    if power < 0 { "0.{"0".repeat(-power - 1)}{digit}" } else { "{digit}{"0".repeat(power)}" },
  ]
  is_sound = digit == 0 or -60 <= power < 60
  for number in spellings {
    // Quotes keep a row from the shortcut.
    for cell in [number, "\"{number}\""] {
      expect refusal(study_of(2, 1), "trial,A,result\n1,high,{cell}\n2,low,1\n")
        == if is_sound { "accepted" } else { "line 2: the result is too large or too small" }
    }
  }
}

test "an added column is kept as an extra one, or else refused for repeating a heading" (
  seed: u32,
) {
  var rng = random.new(seed), rows = small_rows()
  if each(false, true) {
    for edit row in rows { _ = row.remove(0) }
  }

  name = each("run", "trial", "result", "B", "runs", "Day")
  is_repeat = rows[0].has(name)
  letters = name.bytes
    .map(c => "{Char(c)}")
    .map(c => if rng.chance(0.5) { c.upper_ascii() } else { c.lower_ascii() })
  heading = " ".repeat(rng.below(2)) + letters.join("") + "\u{3000}".repeat(rng.below(2))
  (at, is_blank) = (rng.between(0, rows[0].size), each(false, true))
  for i, edit row in rows {
    row.insert(at, if i == 0 { heading } else if is_blank { "" } else { "lot {i % 2}" })
  }

  if is_repeat {
    expect refusal(small().study, as_csv(rows)) == "more than one column is named \"{name}\""
  } else {
    // A lone run column is the sheet's own.
    expect read(small().study, as_csv(rows)).extra_columns.size
      == Int(not is_blank and name != "run")
  }
}
