// The tables that people read.
import unicode
import ./design { Design, Effect }
import ./masks { Mask }

// Lists each mask that's in use, with all of its effects and the XOR that gives each pair.
pub fn plan_report(design: Design) -> Text {
  study = design.study
  suspected = study.pairs.map(pair => design.masks[pair.first] ^ design.masks[pair.second])
  others = List
    .filled_by(study.trials - 1, i => u16(i + 1))
    .filter(mask => design.important_effect(mask) is none)
  var rows = List<List<Text>>()
  add_section(edit rows, design, "Settings", design.masks)
  add_section(edit rows, design, "Suspected pairs", suspected)
  add_section(edit rows, design, "Other pairs", others)

  "{study.trials} trials keep {study.summary()} apart.\n"
    + unicode.format_table(rows, [])
    + "\n{footnote}"
}

const footnote: Str = """
  The trials can't tell apart the effects that are joined by "or", as they share a mask.
  Interactions of three or more settings aren't listed.

  """

fn add_section(edit rows: List<List<Text>>, design: Design, title: Str, masks: [Mask]) {
  var section = List<List<Text>>()
  for mask in masks {
    for i, effect in design.effects_with(mask) {
      shown_mask = if i == 0 { binary(design, mask) } else { "" }
      section.push([shown_mask, xor_of(design, effect), label(design, effect, is_first: i == 0)])
    }
  }

  if section.is_empty() { return }
  rows.push([])
  rows.push(["Mask", "XOR of", title])
  rows.append(section)
}

fn binary(design: Design, mask: Mask) -> Text {
  Int(mask).to_radix(2, design.study.trials.trailing_zeros())
}

fn xor_of(design: Design, effect: Effect) -> Text {
  :pair(pair) = effect else return ""
  "{binary(design, design.masks[pair.first])} ^ {binary(design, design.masks[pair.second])}"
}

fn label(design: Design, effect: Effect, is_first: Bool) -> Text {
  name = effect.name_in(design.study)
  if is_first { name } else { "  or {name}" }
}
