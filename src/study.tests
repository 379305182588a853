test "reads settings, levels and pairs" {
  text = """
    # Why do the lids warp?
    pair gate SIZE * Melt temperature

    trials 8
    setting Melt temperature | 220 °C | 240 °C
    setting Gate size
    """
  expect Study.parse(text) == Study {
    trials: 8,
    settings: [
      Setting { name: "Melt temperature", low: "220 °C", high: "240 °C" },
      Setting { name: "Gate size", low: "low", high: "high" },
    ],
    pairs: [Pair { first: 0, second: 1 }],
  }
}

test "reads a file typed in Japanese on Windows" {
  study = Study.parse(
    "\u{feff}trials　4\r\nsetting　温度｜低｜高\r\nsetting 圧力\r\npair 温度　×　圧力\r\n"
  )
  expect study.settings[0] == Setting { name: "温度", low: "低", high: "高" }
  expect study.pairs == [Pair { first: 0, second: 1 }]
}

test "a pair that two members name counts once" {
  expect Study.parse("trials 4\nsetting A\nsetting B\npair A * B\npair B ＊ A").pairs.size == 1
}

fn refusal(text: Str) -> Text {
  _ = Study.parse(text) catch e { return e.message }
  "accepted"
}

test "a study needs trials and a setting" {
  expect refusal("setting A") == `there's no line such as "trials 32"`
  expect refusal("trials 8") == `there's no line such as "setting Speed | slow | fast"`
  expect refusal("trials {each("12", "1", "-4", "131072", "many", "")}")
    == "line 1: trials must be a power of two from 2 to 65536, such as 16 or 32"
}

test "a mistake is reported with its line" {
  (line, message) = each(
    ("trials 8", "the number of trials was already given"),
    ("factor B", `expected "trials", "setting" or "pair", and then a space`),
    ("setting", `expected "setting NAME" or "setting NAME | LOW | HIGH"`),
    ("setting B | 1", `expected "setting NAME" or "setting NAME | LOW | HIGH"`),
    ("setting B | | 2", `expected "setting NAME" or "setting NAME | LOW | HIGH"`),
    ("setting B | on | ON", "the two levels are the same"),
    ("setting a", `"a" is already a setting`),
    ("setting Result", `the run sheet has its own column named "result"`),
    ("setting B × C", "a name can't have * or ×, which stand for a pair"),
    ("setting B\u{1b}[2J", "it has a control character"),
    ("pair A", `expected "pair NAME * NAME"`),
    ("pair A * A", "a pair needs two different settings"),
    ("pair A * B", `no setting is named "B"`),
  )
  expect refusal("trials 8\nsetting A\n{line}") == "line 3: {message}"
}

test "a comment that ends in a lone CR doesn't hide the pair after it" {
  expect refusal("trials 8\nsetting A\nsetting B\n# Sato's worry\rpair A * B\n")
    == "line 4: a line has to end in LF or CR LF"
}

// All that Unicode says must end a line, and so all that an editor may show as doing so.
table LineEnd         | text: Str {
  lf                  | "\n"
  cr_lf               | "\r\n"
  cr                  | "\r"
  vertical_tab        | "\u{b}"
  form_feed           | "\u{c}"
  next_line           | "\u{85}"
  line_separator      | "\u{2028}"
  paragraph_separator | "\u{2029}"
}

test "every line that an editor shows is read, or else the study is refused" {
  lines: [Str; 5] = ["", "# Why?", "# لماذا؟\u{200f}", "setting C", "pair A * B"]
  (first, end, second) = (each(lines), each(LineEnd.all), each(lines[..3]))
  third = each("setting D", "pair B * A")
  start = "trials 8\nsetting A\nsetting B\n"
  shown = Study.parse("{start}{first}\n{second}\n{third}")
  study = Study.parse("{start}{first}{end.text}{second}{end.text}{third}") catch _ {
    expect end != :lf and end != :cr_lf
    return
  }

  expect study == shown
}

test "no text makes the parser panic" (text: Text) {
  _ = refusal("trials 8\nsetting A\n{each("", "setting ", "pair A*")}{text}")
}
