// A slow model of what `plan` and `rank` print, which builds each table whole. The real reports
// have to match, so change it with their rules, and keep it apart from their code.
import unicode
import ./design { Design, Effect }
import ./extra_column { ExtraColumn }
import ./masks { Mask }
import ./ranking { Ranking }
import ./reference_figure { by_hand }
import ./unit { Units, magnitude }

// Lists each mask that's in use, with all of its effects and the XOR that gives each pair.
pub fn plan_report(design: Design) -> Text {
  study = design.study
  suspected = study.pairs.map(pair => design.masks[pair.first] ^ design.masks[pair.second])
  others = List
    .filled_by(study.trials - 1, i => u16(i + 1))
    .filter(mask => design.important_effect(mask) is none)
  var rows = List<List<Text>>()
  add_section(edit rows, design, "Settings", design.masks)
  add_section(edit rows, design, "Suspected pairs", suspected)
  add_section(edit rows, design, "Other pairs", others)

  "{study.trials} trials keep {study.summary()} apart.\n"
    + unicode.format_table(rows, [])
    + "\n{footnote}"
}

const footnote: Str = """
  The trials can't tell apart the effects that are joined by "or", as they share a mask.
  Interactions of three or more settings aren't listed.

  """

fn add_section(edit rows: List<List<Text>>, design: Design, title: Str, masks: [Mask]) {
  var section = List<List<Text>>()
  for mask in masks {
    for i, effect in design.effects_with(mask) {
      shown_mask = if i == 0 { binary(design, mask) } else { "" }
      section.push([shown_mask, xor_of(design, effect), label(design, effect, is_first: i == 0)])
    }
  }

  if section.is_empty() { return }
  rows.push([])
  rows.push(["Mask", "XOR of", title])
  rows.append(section)
}

fn binary(design: Design, mask: Mask) -> Text {
  Int(mask).to_radix(2, design.study.trials.trailing_zeros())
}

fn xor_of(design: Design, effect: Effect) -> Text {
  :pair(pair) = effect else return ""
  "{binary(design, design.masks[pair.first])} ^ {binary(design, design.masks[pair.second])}"
}

fn label(design: Design, effect: Effect, is_first: Bool) -> Text {
  name = effect.name_in(design.study)
  if is_first { name } else { "  or {name}" }
}

// Lists every estimate, with all the settings, pairs and extra columns that it could belong to.
// `numbers` has the results, all in one unit of any size.
pub fn ranking_report(
  design: Design,
  numbers: [Int],
  ranking: Ranking,
  extra_columns: [ExtraColumn],
) -> Text {
  places = decimal_places(ranking)
  largest = as_float(ranking, ranking.estimates[0].change)
  var rows: List<List<Text>> = [["Rank", "Estimate", "Size", "Mask", "Effect"]]
  for i, estimate in ranking.estimates {
    followers = extra_columns.filter(column => column.mask == estimate.mask)
    names = names_with(design, estimate.mask) + followers.map(column => "  or column {column.name}")
    change = figure(ranking, estimate.change, places, plus: "+")
    rows.push([
      "{i + 1}",
      change,
      bar(as_float(ranking, estimate.change), largest),
      binary(design, estimate.mask),
      names[0],
    ])
    for name in names[1..] { rows.push(["", "", "", "", name]) }
  }

  mean = figure(ranking, ranking.mean, places)
  advice = "isn't in the study. If it's a setting, add it to see its pairs."
  "The mean of the {design.study.trials} results is {mean}.\n"
    + far_lines(numbers)
    + extra_columns.map(column => "Column {column.name} {advice}\n").join("")
    + "\n"
    + unicode.format_table(rows, [:right, :right])
    + "\n{estimate_footnote}{footnote}"
}

// A step of the rounded results has four units for each trial.
fn units_per_step(ranking: Ranking) -> Int { 4 * (ranking.estimates.size + 1) }

fn figure(ranking: Ranking, units: Units, places: Int, plus: Str = "") -> Text {
  by_hand(Int(units), units_per_step(ranking), -ranking.unit.power, places, plus)
}

fn as_float(ranking: Ranking, units: Units) -> F64 {
  scale = "1e{ranking.unit.power}".to_float() else panic("it's a number")
  F64(Int(units)) / F64(units_per_step(ranking)) / scale
}

fn far_lines(numbers: [Int]) -> Text {
  var lines = ""
  for trial, own in numbers {
    others = (numbers[..trial] + numbers[trial + 1..]).sorted()
    (lowest, highest) = (others[0], others[others.size - 1])
    nearest = others.map(other => (own - other).abs()).sorted()[0]
    if numbers.size >= 8
        and (own <= lowest or own >= highest)
        and nearest > 2 * (highest - lowest) {
      lines.add("The result of trial {trial + 1} is far from all the others. Check it.\n")
    }
  }

  lines
}

const estimate_footnote: Str = """
  An estimate is the mean result where its effect is high, less the mean where it's low.
  A pair is high where its two settings are both high or both low.

  """

fn names_with(design: Design, mask: Mask) -> List<Text> {
  var names = List<Text>()
  for i, effect in design.effects_with(mask) { names.push(label(design, effect, is_first: i == 0)) }
  if names.is_empty() { names.push("(noise, or three or more settings)") }
  if design.important_effect(mask) is some(:pair(_)) { names[0].add(" (suspected)") }
  names
}

// Shows two digits of the middle estimate, which is usually about the size of the noise, and three
// of the largest. If they're all 0, it shows the whole mean.
fn decimal_places(ranking: Ranking) -> Int {
  changes = ranking.estimates
    .map(estimate => as_float(ranking, estimate.change))
    .filter(change => change != 0.0)
  if changes.is_empty() {
    if ranking.mean == 0 { return 0 }
    mean = figure(ranking, ranking.mean, 100)
    exact = (mean.cut('.').1 else "").bytes.find_last_where(c => c != '0').map(at => at + 1) else 0
    return max(exact, 2 - magnitude(as_float(ranking, ranking.mean)))
  }

  max(0, max(1 - magnitude(changes[changes.size / 2]), 2 - magnitude(changes[0])))
}

const longest_bar = 16

fn bar(change: F64, largest: F64) -> Text {
  if change == 0.0 { return "" }
  length = (F64(longest_bar) * (change / largest).abs()).round().to_int(0, longest_bar)
    else panic("no estimate is larger than the first")
  "#".repeat(length)
}
