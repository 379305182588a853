// What `advise` should print, worked out slowly from the text that `rank` prints. It's for whole
// results and a few trials, so that floats are exact.
import ./design { Design }
import ./reference_figure { by_hand }

// `target` is far off for the lowest or the highest result. Returns none if the noise can't be
// judged.
pub fn expected_advice(
  design: Design,
  results: [F64],
  ranked: Str,
  target: F64,
  given_line: F64?,
  kept: [Bool?],
) -> Text? {
  [summary, whole_table, footnote] =
    ranked.split_text("\n\n").map(part => part) else panic("it has three parts")
  places = (summary.lines()[0].trim_suffix(".").cut('.').1 else "").size
  estimates = List.filled_by(results.size, mask => estimate(results, mask))
  line = given_line else try worked_out_line(estimates[1..].map(change => change.abs()))

  rows = whole_table.lines()
  mask_at = rows[0].find_bytes("Mask") else panic("it's the heading")
  var shown = "", unused = "", used = List<(List<Size>, F64)>(), count = 0
  for row in rows[1..] {
    if row[mask_at..].cut(' ').0.parse_digits(2) is some(mask) {
      if estimates[Int(mask)].abs() <= line { break }
      count += 1
      match settings_with(design, Int(mask)) {
        some(settings) => used.push((settings, estimates[Int(mask)]))
        none => unused.add("Rank {count} isn't used, as it has no setting or suspected pair.\n")
      }
    }

    shown.add("{row}\n")
  }

  mean = estimates[0] / 2.0
  best = all_levels(kept).sorted_by(highs => (predict(mean, used, highs) - target).abs())[0]
  var levels = "Best levels:\n"
  for i, setting in design.study.settings {
    level = if best[i] { "high" } else { "low" }
    if kept[i] is not none {
      levels.add("  {setting.name}: {level} (kept)\n")
    } else {
      levels.add(
        "  {setting.name}: {if used.any(term => term.0.has(i)) { level } else { "low or high" }}\n"
      )
    }
  }

  line_text = if given_line is none { figure(line, places) } else { "{line}" }
  predicted = figure(predict(mean, used, best), places)
  parts: List<Text> = [
    "{summary}\nEstimates larger than {line_text} stand out: {count} of {results.size - 1}.\n",
    if count == 0 { "" } else { "{rows[0]}\n{shown}" },
    unused,
    levels,
    "The predicted result is {predicted}. Run these levels to confirm it.\n",
    footnote,
  ]
  parts.filter(part => part != "").join("\n")
}

fn figure(number: F64, places: Int) -> Text {
  by_hand((number * 1024.0).to_int() else panic("it's small"), 1024, 0, places)
}

fn estimate(results: [F64], mask: Int) -> F64 {
  var total = 0.0
  for trial, result in results {
    total += if (mask & trial).count_ones() % 2 == 0 { result } else { -result }
  }

  total / F64(results.size / 2)
}

fn worked_out_line(sizes: [F64]) -> F64? {
  line = 3.5 * median(sizes.filter(size => not (size > 3.75 * median(sizes))))
  if sizes.size >= 7 and line > 0.0 { line } else { none }
}

fn median(sizes: [F64]) -> F64 {
  (sorted, half) = (sizes.sorted_by(size => size), sizes.size / 2)
  if sizes.size % 2 == 1 { sorted[half] } else { (sorted[half - 1] + sorted[half]) / 2.0 }
}

fn settings_with(design: Design, mask: Int) -> List<Size>? {
  if design.masks.find(u16(mask)) is some(i) { return [i] }
  for pair in design.study.pairs {
    if (design.masks[pair.first] ^ design.masks[pair.second]) == mask {
      return [pair.first, pair.second]
    }
  }

  none
}

// They're in the order in which ties are settled.
fn all_levels(kept: [Bool?]) -> List<List<Bool>> {
  var all: List<List<Bool>> = [[]]
  for level in kept {
    all = all.flat_map(
      start => [false, true]
        .filter(high => level is none or level == high)
        .map(high => start + [high])
    )
  }

  all
}

fn predict(mean: F64, used: [(List<Size>, F64)], highs: [Bool]) -> F64 {
  var total = mean
  for (settings, change) in used {
    total += if settings.count(i => not highs[i]) % 2 == 0 { change / 2.0 } else { -change / 2.0 }
  }

  total
}
