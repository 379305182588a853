// Draws columns that someone might add to a sheet.
import random { Rng }

// A column that someone adds, with a value for each trial. 0 is a blank.
pub data AddedColumn { typed_heading: Text, shown_heading: Text, values: List<Int> }

pub const spellings: [[Str; 3]; 4] = [
  ["", " ", "\u{3000}"],
  ["Monday", "MONDAY", " monday "],
  ["été", "ÉTÉ", "Été\t"],
  ["Mondya", "mondya\n", "MONDYA"],
]

// Most of them follow a mask, or nearly do.
pub fn random_column(trials: Size, edit rng: Rng) -> AddedColumn {
  (typed_heading, shown_heading) = rng.choice<(Str, Str)>([
    ("Day", "Day"),
    ("Run by", "Run by"),
    (" Work\r\n\tshift ", "Work shift"),
    ("\u{3000}作業者\u{2028}\u{a0}名", "作業者 名"),
    ("5\",\u{1b}[2J\u{202e}x\u{7f}", "5\", [2J x"),
    ("", ""),
    (" \u{7}\n", ""),
  ]) else panic("there are some")
  (mask, flip, odd_one) = (rng.below(trials), rng.below(2), rng.below(trials))
  var values = List.filled_by(trials, trial => 1 + ((mask & trial).count_ones() + flip) % 2)
  match rng.below(8) {
    0 | 1 => values[odd_one] = rng.below(4)
    2 => values = values.map(value => value - 1)
    3 => values = List.filled_by(trials, trial => if trial == odd_one { flip } else { 0 })
    4 => rng.shuffle(edit values)
    else => {}
  }

  AddedColumn { typed_heading, shown_heading, values }
}
