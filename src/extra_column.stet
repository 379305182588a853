// A column of a filled sheet that isn't in the study. A sheet can't tell a note from a setting that
// was left out, and either could be the real cause of an estimate, so both are treated alike.
import unicode
import ./masks { Mask }
import ./walsh

// `name` is ready to print after the word "column". `mask` is the one that it follows.
pub data ExtraColumn { name: Text, mask: Mask? }

// `values` has its cell in each trial, spelled so that those which match are equal, and a blank is
// empty. Returns none if they're all blank.
pub fn describe(position: Size, heading: Str, values: [Text]) -> ExtraColumn? {
  if values.all(value => value.is_empty()) { return none }
  ExtraColumn { name: name_of(position, heading), mask: followed_mask(values) }
}

fn name_of(position: Size, heading: Str) -> Text {
  words = unicode
    .split_where(heading, c => c.is_space() or c.is_unsafe_to_print())
    .filter(word => not word.is_empty())
  if words.is_empty() { "{position + 1}" } else { "\"{words.join(" ")}\"" }
}

// Every mask is high in the first trial. With that trial's value as 1 and the other as -1, a mask's
// contrast is the number of trials just if the two agree in all of them.
fn followed_mask(values: [Text]) -> Mask? {
  high = values[0]
  low = try values.first_where(value => value != high)
  if values.any(value => value.is_empty() or (value != high and value != low)) { return none }
  var agreement = values.map(value => if value == high { 1 } else { -1 })
  walsh.transform(edit agreement)
  u16(try agreement.find(values.size))
}
