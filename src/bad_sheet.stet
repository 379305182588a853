// Says why a filled sheet is refused.
import ./masks { is_high }
import ./walsh

pub data BadSheet { message: Text }

pub fn mistake(line: Int, message: Str) -> BadSheet {
  BadSheet { message: "line {line}: {message}" }
}

// Says what's wrong with a column that follows no mask. With high as 1 and low as -1, its contrast
// for a mask is the number of trials in which the two agree, less the number in which they differ.
// So one transform finds the closest.
pub fn explain_levels(name: Str, highs: [Bool], lines: [Size]) -> BadSheet {
  var agreement = highs.map(high => if high { 1 } else { -1 })
  walsh.transform(edit agreement)
  closest =
    1 + (agreement[1..].find_max_by(n => n.abs()) else panic("there are two trials or more"))
  if agreement[closest] == -highs.size {
    return BadSheet {
      message: "{name} has its low and high levels the other way round in the study",
    }
  }

  // Two masks differ in half the trials, so if under a quarter are wrong, it's plain which they
  // are.
  if 2 * agreement[closest] > highs.size {
    for trial, high in highs {
      if high != is_high(u16(closest), u16(trial)) {
        return mistake(
          lines[trial],
          "{name} isn't at the level that was planned for trial {trial + 1}",
        )
      }
    }
  }

  BadSheet { message: "the levels of {name} aren't those of any run sheet" }
}
