// Columns of a filled sheet that aren't in the study.
import random
import server/scenarios { CommandResult }
import ../design { Design }
import ../samples { as_csv, filled_rows, random_masks, study_of, study_text, trial_of }
import ./added_columns { AddedColumn, random_column, spellings }
import ./studies {
  bake_days, bakes, four_settings, gate_results, three_settings, two_days, two_days_ranking,
}
import ./tool { refused, reported_as, run_on, with_tool }

fn without_line(text: Str, unwanted: Str) -> Text {
  text.lines().filter(line => line.trim() != unwanted).join("\n")
}

test "an extra column of days is named, and listed under a mask that it follows" with scenarios {
  other_order = """
    run,trial,Heat,Time,Rack,Gate,result,Day
    1,5,high,high,low,low,11.5,Monday
    2,8,low,low,low,low,7.2,Monday
    3,1,high,high,high,high,12.4,Monday
    4,3,high,low,high,low,12.0,Monday
    5,2,low,high,high,low,8.1,Tuesday
    6,7,high,low,low,high,11.8,Tuesday
    7,4,low,low,high,high,8.3,Tuesday
    8,6,low,high,low,high,7.9,Tuesday
    """
  with_tool(() => {
    expect run_on("rank", four_settings, two_days) == reported_as(two_days_ranking)
    expect run_on("rank", four_settings, other_order)
      == reported_as(without_line(two_days_ranking, `or column "Day"`))
  })
}

test "an extra column doesn't hide an altered trial" with scenarios {
  with_tool(() => {
    expect run_on("rank", four_settings, two_days.replace("4,2,low", "4,2,high"))
      == refused(2, "sheet: line 5: Heat isn't at the level that was planned for trial 2")
  })
}

test "a dropped setting is named as an extra column, even with a blank cell" with scenarios {
  expected = """
    The mean of the 8 results is 9.90.
    Column "Gate" isn't in the study. If it's a setting, add it to see its pairs.

    Rank  Estimate  Size              Mask  Effect
       1     +4.05  ################  001   Heat
       2     +0.60  ##                100   Rack
       3     +0.40  ##                111   (noise, or three or more settings)
                                              or column "Gate"
       4     +0.15  #                 010   Time
       5     -0.10                    011   Heat × Time
       6     -0.05                    101   Heat × Rack
       7     -0.05                    110   Time × Rack
    """
  with_tool(() => {
    expect run_on("rank", three_settings, gate_results.replace("high,12.4", ",12.4"))
      == reported_as(without_line(expected, `or column "Gate"`))
    expect run_on("rank", three_settings, gate_results) == reported_as(expected)
  })
}

test "extra columns come in order, by a tidy heading or else by position" with scenarios {
  filled = """
    " Work
    shift ",run,trial,Heat,Time,Rack,Gate,result,Remarks,
    EARLY,1,5,high,high,low,low,11.5,,b
    early,2,8,low,low,low,low,7.2,,b
    EARLY,3,1,high,high,high,high,12.4,,b
    late,4,3,high,low,high,low,12.0,,a
    late,5,2,low,high,high,low,8.1,,a
    late,6,7,high,low,low,high,11.8,,a
    EARLY,7,4,low,low,high,high,8.3,,b
    late,8,6,low,high,low,high,7.9,,a

    """
  expected = """
    The mean of the 8 results is 9.90.
    Column "Work shift" isn't in the study. If it's a setting, add it to see its pairs.
    Column 10 isn't in the study. If it's a setting, add it to see its pairs.

    Rank  Estimate  Size              Mask  Effect
       1     +4.05  ################  001   Heat
       2     +0.60  ##                100   Rack
       3     +0.40  ##                111   Gate
       4     +0.15  #                 010   Time
       5     -0.10                    011   Heat × Time (suspected)
                                              or Rack × Gate
                                              or column "Work shift"
                                              or column 10
       6     -0.05                    101   Heat × Rack
                                              or Time × Gate
       7     -0.05                    110   Heat × Gate
                                              or Time × Rack
    """
  with_tool(() => {
    expect run_on("rank", "{four_settings}pair Heat * Time\n", filled) == reported_as(expected)
  })
}

test "a second column headed Run is refused" with scenarios {
  with_tool(() => {
    expect run_on("rank", bakes, bake_days.replace("Day", "Run"))
      == refused(2, `sheet: more than one column is named "run"`)
  })
}

fn AddedColumn.follows(self, mask: Int) -> Bool {
  var where_high = Set<Int>(), where_low = Set<Int>()
  for trial, value in @values {
    if (mask & trial).count_ones() % 2 == 0 { where_high.add(value) } else { where_low.add(value) }
  }

  not @values.has(0) and where_high.size == 1 and where_low.size == 1 and where_high != where_low
}

// Takes the ranking of a sheet with no extra columns, and only inserts lines. `added` has an item
// for each column of the new sheet.
fn with_column_lines(plain: Str, added: [AddedColumn?]) -> Text {
  var named = List<(Text, AddedColumn)>()
  for at, item in added {
    if item is some(column) and column.values.any(value => value != 0) {
      heading = column.shown_heading
      named.push((if heading == "" { "{at + 1}" } else { "\"{heading}\"" }, column))
    }
  }

  lines = plain.lines()
  blank = lines.find("") else panic("a blank line comes before the table")
  mask_at = lines[blank + 1].find_bytes("Mask") else panic("it's the heading")
  indent = " ".repeat(lines[blank + 1].size - "Effect".size + 2)
  var text = "{lines[..blank].join("\n")}\n", mask = 0
  for (name, _) in named {
    text.add("Column {name} isn't in the study. If it's a setting, add it to see its pairs.\n")
  }

  for i in blank..lines.size {
    text.add("{lines[i]}\n")
    if not lines[i].starts_with(" ") { continue }  // It isn't a row of the table.
    if lines[i][mask_at..].cut(' ').0.parse_digits(2) is some(own) { mask = Int(own) }
    if lines[i + 1].trim().starts_with("or ") { continue }
    for (name, column) in named {
      if column.follows(mask) { text.add("{indent}or column {name}\n") }
    }
  }

  text
}

test "any extra columns add just their own lines to a ranking" (seed: u32) with scenarios {
  var rng = random.new(seed)
  trials = each(2, 4, 8, 32)
  masks = random_masks(trials, rng.between(1, 6), edit rng)
  design = Design(study_of(trials, masks.size), masks)
  study = study_text(design.study)
  var rows = filled_rows(design, List.filled_by(trials, _ => "{rng.below(20)}"), seed)
  plain = as_csv(rows)

  order = rows[1..].map(trial_of)
  var added: List<AddedColumn?> = rows[0].map(_ => none)
  for _ in 0..rng.between(1, 8) {
    (column, at) = (random_column(trials, edit rng), rng.between(0, added.size))
    rows[0].insert(at, column.typed_heading)
    for i, trial in order {
      rows[i + 1].insert(at, spellings[column.values[trial]][rng.below(3)])
    }

    added.insert(at, column)
  }

  with_tool(() => {
    stdout = with_column_lines(run_on("rank", study, plain).stdout, added)
    expect run_on("rank", study, as_csv(rows)) == CommandResult { stdout }
  })
}
