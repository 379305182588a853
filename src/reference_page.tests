// What `rank --height` should print, worked out from just the text of the whole ranking.

pub fn expected_page(whole: Str, height: Int) -> Text {
  [summary, whole_table, footnote] =
    whole.split_text("\n\n").map(part => part) else panic("a ranking has three parts")
  lines = whole_table.lines()
  rows = lines[1..].map(line => line.words().list())
  if rows.size <= height { return whole }

  var shown = height
  while rows[shown][0] == "or" { shown -= 1 }
  left_out = rows[shown..].filter(words => words[0] != "or")
  (first, last) = (left_out[0], left_out[left_out.size - 1])
  ranks = if left_out.size == 1 {
    "Rank {first[0]} is"
  } else {
    "Ranks {first[0]} to {last[0]} are"
  }

  "{summary}\n\n{lines[..1 + shown].join("\n")}\n"
    + "{ranks} left out. The next estimate is {first[1]}.\n\n{footnote}"
}
