// What `plan` prints.
import ./design { Design }
import ./masks { Mask }
import ./output { Output, Snippet }
import ./report {
  add_left, add_name, binary, footnote, gap, mask_column_width, mask_digits, names_of, or_else,
}

// Lists each mask that's in use, with all of its effects and the XOR that gives each pair.
pub fn write_plan<E>(design: Design, write: fn([u8]) fails E) {
  study = design.study
  suspected = study.pairs.map(pair => design.masks[pair.first] ^ design.masks[pair.second])
  others = List
    .filled_by(study.trials - 1, i => u16(i + 1))
    .filter(mask => design.important_effect(mask) is none)
  layout = PlanLayout(design)
  var out = Output()
  out.add("{study.trials} trials keep {study.summary()} apart.\n")
  layout.add_section(edit out, "Settings", design.masks, write)
  layout.add_section(edit out, "Suspected pairs", suspected, write)
  layout.add_section(edit out, "Other pairs", others, write)
  out.add("\n{footnote}")
  out.flush(write)
}

// The widths include the gap after the column.
type PlanLayout {
  design: read Design,
  names: List<Snippet>,
  masks: List<Snippet>,
  mask_width: Size,
  xor_width: Size,
  no_mask: Snippet,
  after_xor: Snippet,
}

fn PlanLayout.new(design: Design) -> PlanLayout {
  xor_size = if design.masks.size < 2 { 0 } else { 2 * mask_digits(design) + " ^ ".size }
  xor_width = max("XOR of".size, xor_size) + gap
  mask_width = mask_column_width(design)
  PlanLayout {
    design,
    names: names_of(design),
    masks: design.masks.map(mask => Snippet(binary(design, mask))),
    mask_width,
    xor_width,
    no_mask: spaces(mask_width),
    after_xor: spaces(xor_width - xor_size),
  }
}

fn PlanLayout.add_section<E>(
  self,
  edit out: Output,
  title: Str,
  masks: [Mask],
  write: fn([u8]) fails E,
) {
  var has_heading = false
  for mask in masks {
    effects = @design.effects_with(mask)
    if effects.is_empty() { continue }
    if not replace(edit has_heading, true) {
      out.add("\n{"Mask".pad_end(@mask_width)}{"XOR of".pad_end(@xor_width)}{title}\n")
    }

    add_left(edit out, binary(@design, mask), @mask_width)
    for i, effect in effects {
      if i > 0 { out.add_snippet(@no_mask) }
      if effect is :pair(pair) {
        out.add_snippet(@masks[pair.first])
        out.add(" ^ ")
        out.add_snippet(@masks[pair.second])
        out.add_snippet(@after_xor)
      } else {
        out.add_repeated(' ', @xor_width)
      }

      if i > 0 { out.add(or_else) }
      add_name(edit out, @names, effect)
      out.end_line(write)
    }
  }
}

fn spaces(count: Size) -> Snippet { Snippet(" ".repeat(count)) }
