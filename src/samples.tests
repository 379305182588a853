// Studies, masks and sheets for the tests of several modules, and a slow and obvious check of an
// assignment.
import csv
import random { Rng }
import ./design { Design }
import ./experiment { Experiment }
import ./masks { Mask, TrialCount }
import ./sheet
import ./study { Pair, Setting, Study }
import ./walsh

// The settings are named A, B, C and so on, and then S26, S27 and so on.
pub fn study_of(trials: TrialCount, settings: Size, pairs: [(Int, Int)] = []) -> Study {
  Study {
    trials,
    settings: List.filled_by(settings, i => Setting { name: name_of(i), low: "low", high: "high" }),
    pairs: Set.of(pairs.map(((a, b)) => Pair { first: min(a, b), second: max(a, b) })).keys(),
  }
}

fn name_of(position: Int) -> Text {
  if position < 26 { "{Char(u8(65 + position))}" } else { "S{position}" }
}

pub fn has_no_collision(study: Study, masks: [Mask]) -> Bool {
  important =
    masks.map(mask => mask) + study.pairs.map(pair => masks[pair.first] ^ masks[pair.second])
  masks.size == study.settings.size
    and important.all(mask => 0 < mask < study.trials)
    and Set.of(important).size == important.size
}

pub fn all_pairs(settings: Size) -> List<(Int, Int)> {
  List.filled_by(settings, b => List.filled_by(b, a => (a, b))).flat_map(pairs => pairs)
}

pub fn separate_pairs(count: Size) -> List<(Int, Int)> {
  List.filled_by(count, i => (2 * i, 2 * i + 1))
}

pub fn all_masks(trials: TrialCount) -> List<Mask> { List.filled_by(trials - 1, i => u16(i + 1)) }

// Draws `count` different masks, or all of them if there are fewer.
pub fn random_masks(trials: TrialCount, count: Size, edit rng: Rng) -> List<Mask> {
  rng.sample(all_masks(trials), count)
}

// Draws `tries` pairs, and suspects each one that these masks can still keep apart.
pub fn random_study_for(trials: TrialCount, masks: [Mask], tries: Size, edit rng: Rng) -> Study {
  var pairs = List<(Int, Int)>()
  for pair in rng.sample(all_pairs(masks.size), tries) {
    if has_no_collision(study_of(trials, masks.size, pairs + [pair]), masks) { pairs.push(pair) }
  }

  study_of(trials, masks.size, pairs)
}

// It has up to seven settings, and usually some suspected pairs.
pub fn random_design(trials: TrialCount, edit rng: Rng) -> Design {
  masks = random_masks(trials, rng.between(1, 7), edit rng)
  Design(random_study_for(trials, masks, rng.below(12), edit rng), masks)
}

// Returns a study that's often tight enough to need backtracking. Some have settings with the same
// partners, or with none.
pub fn random_study(trials: TrialCount, edit rng: Rng) -> Study {
  settings = rng.between(1, min(trials - 1, min(4 * trials.isqrt(), 45)))
  room = max(0, trials - 1 - settings - rng.below(1 + trials / 3))
  if rng.below(2) == 0 {
    return study_of(trials, settings, rng.sample(all_pairs(settings), room))
  }

  // Two settings are partners if their kinds are, so those of one kind are interchangeable.
  kinds = List.filled_by(settings, _ => rng.below(settings))
  var pairs = List<(Int, Int)>()
  for _ in 0..room {
    (x, y) = (rng.below(settings), rng.below(settings))
    for a, kind in kinds {
      if kind != x { continue }
      for b in 0..settings {
        if kinds[b] == y and a != b and pairs.size < room { pairs.push((a, b)) }
      }
    }
  }

  study_of(trials, settings, pairs)
}

// Parts of a name or a level that a spreadsheet treats specially, and some that it doesn't.
pub table Piece | text: Str {
  mark          | "'"
  equals        | "="
  minus         | "-"
  at            | "@"
  comma         | ","
  semicolon     | ";"
  quote         | "\""
  space         | " "
  zero          | "0"
  letter        | "a"
  kanji         | "高"
  month         | "Mar"
}

pub fn blank_sheet(design: Design, seed: Int) -> Text {
  var bytes = List<u8>()
  sheet.write_blank_sheet(design, seed, piece => bytes.extend(piece))
  bytes.into_text() else panic("a sheet is text")
}

pub fn as_csv(rows: [List<Text>]) -> Text {
  var writer = csv.Writer.for_programs(',')
  for row in rows { writer.write_row(row) }
  writer.take_text()
}

// Makes up results with a mean of 0, and with these estimates for the masks from 1 up.
pub fn experiment_with(design: Design, estimates: [Int]) -> Experiment {
  var doubled = [0] + estimates
  walsh.transform(edit doubled)
  Experiment { design, results: doubled.map(total => F64(total) / 2.0) }
}

// Returns the file for a study that came from `study_of`.
pub fn study_text(study: Study) -> Text {
  "trials {study.trials}\n"
    + study.settings.map(setting => "setting {setting.name}\n").join("")
    + study.pairs.map(pair => "pair {name_of(pair.first)} * {name_of(pair.second)}\n").join("")
}

// Returns the trial of a row of a printed sheet, counting from 0.
pub fn trial_of(row: List<Text>) -> Int {
  (row[1].to_int() else panic("it's a trial's number")) - 1
}

// Returns the design's sheet, filled in. The results are in the order of the trials' numbers.
pub fn filled_rows(design: Design, results: [Text], seed: Int = 1) -> List<List<Text>> {
  var rows = csv.rows(blank_sheet(design, seed), ',')
  for edit row in rows[1..] { row[row.size - 1] = results[trial_of(row)] }
  rows
}

pub fn sheet_with(design: Design, results: [Text]) -> Text { as_csv(filled_rows(design, results)) }
