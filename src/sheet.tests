import ./filled_sheet
import ./reference_sheet
import ./samples { Piece, blank_sheet, random_masks, study_of }
import ./study { Study }

fn twelve() -> Design {
  Design(study_of(32, 12), [1, 2, 4, 8, 16, 7, 11, 13, 14, 19, 21, 31])
}

test "the printed columns are balanced, alone and in pairs" (seed: Int) {
  rows = csv.rows(blank_sheet(twelve(), seed), ',')
  expect rows[0].join(",") == "run,trial,A,B,C,D,E,F,G,H,I,J,K,L,result"
  runs = rows[1..]
  numbers = List.filled_by(32, i => "{i + 1}")
  expect runs.map(row => row[0]) == numbers
  expect runs.map(row => row[1]).sorted() == numbers.sorted()
  for a in 2..14 {
    expect runs.count(row => row[a] == "high") == 16
    for b in 2..a {
      for levels in ["low low", "low high", "high low", "high high"] {
        expect runs.count(row => "{row[a]} {row[b]}" == levels) == 8
      }
    }
  }
}

// The larger sheets are passed on in several pieces, and the long levels don't fit a snippet's
// head.
test "every printed level is the planned one, with quotes and without" {
  (trials, count) = each((4, 3), (32, 12), (64, 32), (64, 33), (256, 130))
  level = each("x", "a level that is rather long ", "a, ")
  var study = study_of(trials, count), rng = random.new(1)
  for i, edit setting in study.settings { (setting.low, setting.high) = ("{level}{i}", "y{i}") }
  masks = random_masks(trials, count, edit rng)
  text = blank_sheet(Design(study, masks), 1)
  expect text.has('"') == level.has(',')

  runs = csv.rows(text, ',')[1..].sorted_by(row => (row[1].size, row[1][..]))
  expect runs.size == trials
  for trial, row in runs {
    levels = List.filled_by(count, i => {
      if is_high(masks[i], u16(trial)) { "y{i}" } else { "{level}{i}" }
    })

    expect row[1..].join("|") == "{trial + 1}|{levels.join("|")}|"
  }
}

test "the seed decides the order" {
  expect blank_sheet(twelve(), 1) == blank_sheet(twelve(), 1)
  expect blank_sheet(twelve(), 1) != blank_sheet(twelve(), 2)
}

test "a spreadsheet won't run, convert or garble a level" {
  study = Study.parse("trials 2\nsetting 温度 | =1+1 | 3-4")
  sheet = blank_sheet(Design(study, [1]), 1)
  expect sheet.starts_with("\u{feff}run,trial,温度,result\n")
  expect csv.rows(sheet, ',')[1..].map(row => row[2]).sorted() == ["'3-4", "'=1+1"]
}

test "a number is only marked if a spreadsheet would change it" {
  (levels, cells) = each(("-1 | 1.5", "-1 1.5"), ("0.50 | 2", "'0.50 2"))
  sheet = blank_sheet(Design(Study.parse("trials 2\nsetting Gap | {levels}"), [1]), 1)
  expect csv.rows(sheet, ',')[1..].map(row => row[2]).sorted().join(" ") == cells
}

test "a date, a time or a number with an exponent is marked, in a level or a name" {
  (setting, cell) = each(
    ("Lot | MAR12 | new", "'MAR12"),
    ("Lot | 1月2日 | new", "'1月2日"),
    ("Shift | 8 am | late", "'8 am"),
    ("Vacuum | 1e-7 | 0.5", "'1e-7"),
    ("3-4 | 1 | 2", "'3-4"),
  )
  expect printed_cells([setting]).has(cell)
}

// What a spreadsheet does with a cell depends on which of these it is.
type Converted = padded | exponent | too_long | numeric_date | named_month | japanese_date | time

fn converted_cell(kind: Converted, edit rng: random.Rng) -> Text {
  (a, b) = (rng.between(1, 12), rng.between(1, 28))
  months = "JAN Feb march Apr May JUNE Jul August Sept oct Nov December".split(' ').list()
  month = months[rng.below(12)]
  spellings: List<Text> = match kind {
    :padded => ["0{a}", "{a}.{b}0", "+{a}", "-0"]
    :exponent => ["{a % 9 + 1}e-{b}", "{a % 9 + 1}e+{b}", "-1.5e-{b}", "{a}E{b}"]
    :too_long => ["{a}00000000001", "0.{b}000000001"]
    :numeric_date => ["{a}-{b}", "{a}/{b}", "2027-{a}-{b}"]
    :named_month => ["{month}{b}", "{month} {b}", "{b} {month}", "{b}-{month}-27"]
    :japanese_date => ["{a}月{b}日", "2027年{a}月"]
    :time => ["{a}:30", "{a} am", "{a}:30 PM", "{a}時", "{a}時{b}分"]
  }

  rng.choice(spellings) else panic("each kind has some")
}

// Returns the name and the two levels, as the sheet has them.
fn printed_cells(words: [Text]) -> List<Text> {
  sheet = blank_sheet(Design(Study.parse("trials 2\nsetting {words.join(" | ")}"), [1]), 1)
  csv.rows(sheet, ',').map(row => row[2])
}

test "what a spreadsheet would convert is marked, whatever is in its column" (seed: u32) {
  var rng = random.new(seed)
  var words: List<Text> = ["Gap", each("-40", "thin"), "77.5"]
  cell = converted_cell(each(Converted.all), edit rng)
  words[each(0..3)] = cell
  expect printed_cells(words).has("'{cell}")
}

test "a word, or an amount with its unit, has no mark" {
  var words: List<Text> = ["Gap", "thin", "77"]
  words[each(0..3)] = each("220 °C", "5 mm", "3 amps", "Mark 2", "May", "2時間", "3か月", "10分")
  expect printed_cells(words).sorted() == words.sorted()
}

test "matches the reference, whatever the levels are" (words: List<List<Piece>>, seed: Int) {
  var text = "trials 64\n", rng = random.new(seed)
  for i in 0..rng.between(1, 40) {
    low = if words.get(i) is some(word) { word.map(piece => piece.text).join("") } else { "" }
    text.add(
      "setting S{i} | {low}{i} | {rng.choice(["on", "true", "3-4", "a long level"]) else ""}\n"
    )
  }

  study = Study.parse(text)
  design = Design(study, random_masks(64, study.settings.size, edit rng))
  expect blank_sheet(design, seed) == reference_sheet.blank_sheet(design, seed)
}

// Writing a cell at a time would hide a failure to prepare the levels.
test "levels are prepared unless a cell is quoted, or isn't its level" {
  design = Design(Study.parse("trials 2\nsetting Gap | 3-4 | wide"), [1])
  expect plain_levels(design, "'3-4", "wide") is not none
  expect plain_levels(design, "\"'3-4\"", "wide") is none
  expect plain_levels(design, "wide", "'3-4") is none
  expect spelled_levels(twelve().study.settings[..2], [:words, :words], high: false) == "low,low"
}

test "a blank sheet with a result typed at the end of each row is accepted" (
  words: [List<Piece>; 6],
  seed: Int,
) {
  cells = words.map(pieces => pieces.map(piece => piece.text).join(""))
  text = "trials 4\nsetting A{cells[0]} | {cells[1]}1 | {cells[2]}2\nsetting {cells[3]}B | {cells[4]}x | {cells[5]}y"
  study = Study.parse(text)
  lines = blank_sheet(Design(study, [1, 2]), seed).lines().map(line => copy line)
  var typed = "{lines[0]}\n"
  for line in lines[1..] {
    expect line.ends_with(",")
    typed.add("{line}-{csv.rows(line, ',')[0][1]}.5\n")
  }

  experiment = filled_sheet.read(study, typed)
  expect experiment.design.masks == [1, 2] and experiment.results == [-1.5, -2.5, -3.5, -4.5]
}
