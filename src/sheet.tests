import ./reference_sheet
import ./samples { Piece, blank_sheet, study_of }
import ./study { Study }

fn twelve() -> Design {
  Design(study_of(32, 12), [1, 2, 4, 8, 16, 7, 11, 13, 14, 19, 21, 31])
}

test "the printed columns are balanced, alone and in pairs" (seed: Int) {
  rows = csv.rows(blank_sheet(twelve(), seed), ',')
  expect rows[0].join(",") == "run,trial,A,B,C,D,E,F,G,H,I,J,K,L,result"
  runs = rows[1..]
  numbers = List.filled_by(32, i => "{i + 1}")
  expect runs.map(row => row[0]) == numbers
  expect runs.map(row => row[1]).sorted() == numbers.sorted()
  for a in 2..14 {
    expect runs.count(row => row[a] == "high") == 16
    for b in 2..a {
      for levels in ["low low", "low high", "high low", "high high"] {
        expect runs.count(row => "{row[a]} {row[b]}" == levels) == 8
      }
    }
  }
}

// The larger sheets are passed on in several pieces, and the long levels don't fit a snippet's
// head.
test "every printed level is the planned one, with quotes and without" {
  (trials, count) = each((4, 3), (32, 12), (64, 32), (64, 33), (256, 130))
  level = each("x", "a level that is rather long ", "a, ")
  var study = study_of(trials, count), rng = random.new(1)
  for i, edit setting in study.settings { (setting.low, setting.high) = ("{level}{i}", "y{i}") }
  masks = rng.sample(List.filled_by(trials - 1, i => u16(i + 1)), count)
  text = blank_sheet(Design(study, masks), 1)
  expect text.has('"') == level.has(',')

  runs = csv.rows(text, ',')[1..].sorted_by(row => (row[1].size, row[1][..]))
  expect runs.size == trials
  for trial, row in runs {
    levels = List.filled_by(count, i => {
      if is_high(masks[i], u16(trial)) { "y{i}" } else { "{level}{i}" }
    })

    expect row[1..].join("|") == "{trial + 1}|{levels.join("|")}|"
  }
}

test "the seed decides the order" {
  expect blank_sheet(twelve(), 1) == blank_sheet(twelve(), 1)
  expect blank_sheet(twelve(), 1) != blank_sheet(twelve(), 2)
}

test "a spreadsheet won't run, convert or garble a level" {
  study = Study.parse("trials 2\nsetting 温度 | =1+1 | 3-4")
  sheet = blank_sheet(Design(study, [1]), 1)
  expect sheet.starts_with("\u{feff}run,trial,温度,result\n")
  expect csv.rows(sheet, ',')[1..].map(row => row[2]).sorted() == ["'3-4", "'=1+1"]
}

test "a number is only marked if a spreadsheet would change it" {
  (levels, cells) = each(("-1 | 1.5", "-1 1.5"), ("0.50 | 2", "'0.50 2"))
  sheet = blank_sheet(Design(Study.parse("trials 2\nsetting Gap | {levels}"), [1]), 1)
  expect csv.rows(sheet, ',')[1..].map(row => row[2]).sorted().join(" ") == cells
}

test "a date, a time or a number with an exponent is marked, in a level or a name" {
  (setting, cell) = each(
    ("Lot | MAR12 | new", "'MAR12"),
    ("Lot | 1月2日 | new", "'1月2日"),
    ("Shift | 8 am | late", "'8 am"),
    ("Vacuum | 1e-7 | 0.5", "'1e-7"),
    ("3-4 | 1 | 2", "'3-4"),
  )
  sheet = blank_sheet(Design(Study.parse("trials 2\nsetting {setting}"), [1]), 1)
  expect csv.rows(sheet, ',').map(row => row[2]).has(cell)
}

test "matches the reference, whatever the levels are" (words: List<List<Piece>>, seed: Int) {
  var text = "trials 64\n", rng = random.new(seed)
  for i in 0..rng.between(1, 40) {
    low = if words.get(i) is some(word) { word.map(piece => piece.text).join("") } else { "" }
    text.add(
      "setting S{i} | {low}{i} | {rng.choice(["on", "true", "3-4", "a long level"]) else ""}\n"
    )
  }

  study = Study.parse(text)
  design = Design(study, rng.sample(List.filled_by(63, i => u16(i + 1)), study.settings.size))
  expect blank_sheet(design, seed) == reference_sheet.blank_sheet(design, seed)
}

// Writing a cell at a time would hide a failure to prepare the levels.
test "levels are prepared unless a cell is quoted, or isn't its level" {
  design = Design(Study.parse("trials 2\nsetting Gap | 3-4 | wide"), [1])
  expect plain_levels(design, "1,1,'3-4,", "1,1,wide,") is not none
  expect plain_levels(design, "1,1,'3-4,\"\"", "1,1,wide,") is none
  expect plain_levels(design, "1,1,wide,", "1,1,'3-4,") is none
}
