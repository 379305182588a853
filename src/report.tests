import csv
import random
import unicode
import ./experiment { Experiment }
import ./extra_column { ExtraColumn }
import ./measurement { Measurement }
import ./plan_report { write_plan }
import ./planner
import ./ranking { Ranking }
import ./ranking_report { write_ranking }
import ./reference_figure { by_hand }
import ./reference_report
import ./samples { all_pairs, blank_sheet, random_masks, study_of, trial_of }
import ./unit { Units }
import ./walsh

fn ranking_text(design: Design, ranking: Ranking, extra_columns: [ExtraColumn] = []) -> Text {
  var bytes = List<u8>()
  write_ranking(design, ranking, extra_columns, none, piece => bytes.extend(piece))
  bytes.into_text() else panic("a report is text")
}

// Works out each setting's and pair's column from the printed sheet, with no use of masks.
fn columns_by_name(design: Design) -> Map<Text, List<Bool>> {
  var rows = csv.rows(blank_sheet(design, 1), ',')
  heading = rows.remove(0)
  rows.sort_by(trial_of)
  var columns = Map<Text, List<Bool>>()
  for a in 2..heading.size - 1 {
    columns[heading[a]] = rows.map(row => row[a] == "high")
    for b in a + 1..heading.size - 1 {
      columns["{heading[a]} × {heading[b]}"] = rows.map(row => row[a] == row[b])
    }
  }

  columns
}

// Returns the names in the report's first entry.
fn top_names(report: Str) -> List<Text> {
  lines = report.lines()
  at = lines[2].find_bytes("Effect") else panic("the third line is the heading")
  var names: List<Text> = [lines[3][at..].trim_suffix(" (suspected)")]
  for line in lines[4..] { names.push(line.trim().strip_prefix("or ") else break) }
  names
}

test "a lone effect comes first, with just the effects whose columns match its own" (seed: u32) {
  var rng = random.new(seed)
  settings = rng.between(2, 20)
  design = planner.plan(study_of(32, settings, rng.sample(all_pairs(settings), rng.below(5))))
  columns = columns_by_name(design)
  real = rng.choice(columns.values()) else panic("there are settings")
  experiment = Experiment { design, results: real.map(high => if high { 7.5 } else { 5.0 }) }
  report = ranking_text(design, ranking.rank(experiment))
  expect report.lines()[3].starts_with("   1     +2.50  ####")
  expect report.lines().count(line => line.contains("#")) == 1
  expect top_names(report).sorted() == columns.keys().filter(name => columns[name] == real).sorted()
}

fn report_of(results: [F64]) -> Text {
  design = Design(study_of(4, 1), [1])
  ranking_text(design, ranking.rank(Experiment { design, results: results.map(r => r) }))
}

test "results that never change have no bars" {
  (result, mean) = each((0.0, "0"), (0.004, "0.00400"), (-1200.0, "-1200"))
  report = report_of([result; 4])
  expect report.starts_with("The mean of the 4 results is {mean}.")
  expect not report.contains("#")
}

// Both of the second bars are exactly 1.5 long.
test "a bar goes by floats, so an exact half can go either way" {
  (results, bar_text) = each(([35.0, 3.0, 32.0, 0.0], "##"), ([3.5, 0.3, 3.2, 0.0], "#"))
  expect report_of(results).lines()[4].words().get(2) == bar_text
}

test "a mask with no setting or pair is still listed" {
  expect top_names(report_of([1.0, 1.0, 2.0, 2.0])) == ["(noise, or three or more settings)"]
}

test "the largest and smallest results can be printed" {
  expect report_of([1e60, -1e60, 1e-60, 0.0]).contains("#")
  expect report_of([1.000_000_000_000_1e-60, 1e-60, 1e-60, 1e-60]).contains("#")
}

test "both reports match the reference's tables" (seed: u32) {
  var rng = random.new(seed)
  trials = each(2, 4, 16, 64, 512)
  masks = random_masks(trials, rng.between(1, 12), edit rng)
  var study = study_of(trials, masks.size, rng.sample(all_pairs(masks.size), rng.below(3)))
  for edit setting in study.settings { setting.name.add("温度".repeat(rng.below(8))) }
  design = Design(study, masks) catch _ { return }
  var plan = List<u8>()
  write_plan(design, piece => plan.extend(piece))
  expect plan.utf8() == reference_report.plan_report(design)

  unit = 10.0.powi(rng.between(-50, 50) / rng.between(1, 50))
  levels = rng.choice([1, 2, 1000]) else panic("there are three")
  numbers = List.filled_by(trials, _ => rng.below(levels) - levels / 2)
  results = numbers.map(number => Measurement(unit * F64(number)))
  ranked = ranking.rank(Experiment { design, results })
  extra_columns = List.filled_by(rng.below(4), i => ExtraColumn {
    name: "{i + 1}",
    mask: if rng.chance(0.3) { none } else { u16(rng.between(1, trials - 1)) },
  })

  expect ranking_text(design, ranked, extra_columns)
    == reference_report.ranking_report(design, numbers, ranked, extra_columns)
}

// So the reports can print names as they are.
test "a study refuses every character that a table would have to change" {
  var safe = "a"
  for code in 0..0x11_0000 {
    if Char.of(u32(code)) is some(c) and not c.is_unsafe_to_print() { safe.push_char(c) }
  }

  expect unicode.format_table([[safe]], []) == "{safe}\n"
}

fn expect_shown_as(units: Units, ranked: Ranking, shown: Str, plus: Str) {
  places = (shown.cut('.').1 else "").size
  digits = by_hand(Int(units.abs()), 4 * ranked.trials(), -ranked.unit.power, places)
  sign = if digits.to_float() == 0.0 { "" } else if units < 0 { "-" } else { plus }
  expect shown == "{sign}{digits}"
}

test "a number has its sign just if one of its shown digits isn't 0" (seed: u32) {
  var rng = random.new(seed)
  (trials, unit) = (each(4, 16), each(1e-40, 1e-3, 1.0))

  // The mean and the effects are of very different sizes, so some are too small to show.
  var totals = List.filled_by(trials, _ => rng.between(-9, 9) * 100.pow(rng.below(4)))
  walsh.transform(edit totals)
  results = totals.map(total => Measurement(unit * F64(total) / 100.0))
  design = Design(study_of(trials, 1), [1])
  ranked = ranking.rank(Experiment { design, results })
  lines = ranking_text(design, ranked).lines().map(line => line.words().map(word => copy word))
  first_row = 1 + (lines.find_where(words => words.has("Rank")) else panic("there's a heading"))
  expect_shown_as(ranked.mean, ranked, lines[0][7].trim_suffix("."), plus: "")
  for i, estimate in ranked.estimates {
    expect_shown_as(estimate.change, ranked, lines[first_row + i][1], plus: "+")
    expect lines[first_row + i][2..].has(binary(design, estimate.mask))
  }
}
