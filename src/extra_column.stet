// A column of a filled sheet that isn't in the study. A sheet can't tell a note from a setting that
// was left out, and either could be the real cause of an estimate, so both are treated alike.
part proofs/extra_column

import unicode
import ./masks { Mask, is_high, max_trials }
import ./walsh { contrast }

// `name` is ready to print after the word "column". `mask` is the one that it follows.
pub data ExtraColumn { name: Text, mask: Mask? }

// There are no blanks and two values, with one just where the mask is high.
spec fn follows(values: [Text], mask: Mask) -> Bool {
  0 < mask < values.size <= max_trials and every a, value in values {
    not value.is_empty() and every b, other in values {
      (value == other) == (is_high(mask, u16(a)) == is_high(mask, u16(b)))
    }
  }
}

// `values` has its cell in each trial, spelled so that those which match are equal, and a blank is
// empty. Returns none if they're all blank.
pub fn describe(position: Size, heading: Str, values: [Text]) -> ExtraColumn? {
  claim (result is not none) == any value in values { value.size > 0 }
  claim every mask: Mask {
    (result is some(column) and column.mask == mask) == follows(values, mask)
  }

  if values.all(value => value.is_empty()) { return none }
  ExtraColumn { name: name_of(position, heading), mask: followed_mask(values) }
}

fn name_of(position: Size, heading: Str) -> Text {
  words = unicode
    .split_where(heading, c => c.is_space() or c.is_unsafe_to_print())
    .filter(word => not word.is_empty())
  if words.is_empty() { "{position + 1}" } else { "\"{words.join(" ")}\"" }
}

// Every mask is high in the first trial. With that trial's value as 1 and the other as -1, a mask's
// contrast is the number of trials just if the two agree in all of them.
fn followed_mask(values: [Text]) -> Mask? {
  claim every mask: Mask { (result == mask) == follows(values, mask) }

  // Every mask but 0 is low in some trial, so a column with one value follows none.
  prove every mask: Mask {
    if 0 < mask < values.size {
      lowest_bit(mask) < values.size and not is_high(mask, lowest_bit(mask)) and is_high(mask, 0)
    }
  }

  high = values[0]
  low = try values.first_where(value => value != high)
  if values.any(value => value.is_empty() or (value != high and value != low)) { return none }
  var agreement = values.map(value => if value == high { 1 } else { -1 })
  spec signs = agreement
  walsh.transform(edit agreement)
  prove every mask: Mask {
    if mask < values.size { (agreement[mask] == values.size) == follows(values, mask) }
  } by {
    full_agreement(signs, mask)
  }

  prove every a: Mask {
    every b: Mask {
      if follows(values, a) and follows(values, b) { a == b }
    }
  } by {
    follows_one_mask(values, a, b)
  }

  u16(try agreement.find(values.size))
}
