// `rank --height`, which cuts the table off.
import random
import server/scenarios { CommandResult, run_command, write_file }
import ../reference_page { expected_page }
import ../samples { as_csv, filled_rows, random_design, study_text, trial_of }
import ./added_columns { random_column, spellings }
import ./studies {
  four_settings, gate_results, lids, lids_results, oven, oven_results, three_settings, two_days,
  two_days_ranking, two_settings,
}
import ./tool { refused, reported_as, run_on, with_tool }

test "--height cuts the table off, and says which ranks are left out" with scenarios {
  expected = """
    The mean of the 32 results is 1.187.

    Rank  Estimate  Size              Mask   Effect
       1    -0.489  ################  10000  Cooling time
       2    +0.321  ##########        00001  Mold temperature
       3    -0.191  ######            10001  Mold temperature × Cooling time (suspected)
                                               or Hold pressure × Regrind
                                               or Back pressure × Drying time
                                               or Screw speed × Gate
       4    -0.151  #####             00010  Hold pressure
    Ranks 5 to 31 are left out. The next estimate is +0.037.
    """
  with_tool(() => {
    expect run_on("rank", lids, lids_results, "--height 7") == reported_as(expected)
  })
}

// The ranking of `two_days`, with this many lines below its heading, and then `last_line`.
fn two_days_cut(lines: Size, last_line: Str) -> CommandResult {
  reported_as("{two_days_ranking.lines()[..4 + lines].join("\n")}\n{last_line}")
}

test "--height counts an extra column's line in the table, but not above it" with scenarios {
  with_tool(() => {
    expect run_on("rank", four_settings, two_days, "--height 1")
      == two_days_cut(1, "Ranks 2 to 7 are left out. The next estimate is +0.60.")
    expect run_on("rank", four_settings, two_days, "--height 9")
      == two_days_cut(9, "Rank 7 is left out. The next estimate is -0.05.")
  })
}

test "--height never shows an estimate with only part of its list" with scenarios {
  with_tool(() => {
    // Seven lines would lose one of rank 6's pairs, and eight would lose its column.
    expect run_on("rank", four_settings, two_days, "--height {each(6, 7, 8)}")
      == two_days_cut(6, "Ranks 6 to 7 are left out. The next estimate is -0.05.")
  })
}

test "--height stops at the first rank that doesn't fit, though a later one would" with scenarios {
  filled = """
    run,trial,Heat,Time,Rack,Gate,result
    1,5,high,high,low,low,15.7
    2,8,low,low,low,low,12.1
    3,1,high,high,high,high,16.1
    4,3,high,low,high,low,8.2
    5,2,low,high,high,low,12.0
    6,7,high,low,low,high,7.6
    7,4,low,low,high,high,11.7
    8,6,low,high,low,high,12.4
    """
  expected = """
    The mean of the 8 results is 11.98.

    Rank  Estimate  Size              Mask  Effect
       1     +4.15  ################  010   Time
    Ranks 2 to 7 are left out. The next estimate is +3.85.
    """
  with_tool(() => {
    expect run_on("rank", four_settings, filled, "--height 2") == reported_as(expected)
  })
}

test "a table that fits its --height is unchanged" with scenarios {
  with_tool(() => {
    for height in ["11", "12", "1000000", "+011", "1 --height 11"] {
      expect run_on("rank", four_settings, two_days, "--height {height}")
        == reported_as(two_days_ranking)
    }
  })
}

test "--height counts the line of a mask with no setting or pair" with scenarios {
  expected = """
    The mean of the 8 results is 9.90.
    Column "Gate" isn't in the study. If it's a setting, add it to see its pairs.

    Rank  Estimate  Size              Mask  Effect
       1     +4.05  ################  001   Heat
       2     +0.60  ##                100   Rack
       3     +0.40  ##                111   (noise, or three or more settings)
       4     +0.15  #                 010   Time
       5     -0.10                    011   Heat × Time
       6     -0.05                    101   Heat × Rack
    Rank 7 is left out. The next estimate is -0.05.
    """
  with_tool(() => {
    expect run_on("rank", three_settings, gate_results.replace("high,12.4", ",12.4"), "--height 6")
      == reported_as(expected)
  })
}

test "a next estimate of zero has no sign" with scenarios {
  filled = """
    run,trial,Heat,Time,result
    1,3,high,low,12
    2,2,low,high,8
    3,1,high,high,12
    4,4,low,low,8

    """
  expected = """
    The mean of the 4 results is 10.00.

    Rank  Estimate  Size              Mask  Effect
       1     +4.00  ################  01    Heat
    Ranks 2 to 3 are left out. The next estimate is 0.00.
    """
  with_tool(() => {
    expect run_on("rank", two_settings, filled, "--height 1") == reported_as(expected)
  })
}

test "if rank 1 doesn't fit, the table is just its heading" with scenarios {
  filled = "run,trial,Heat,result,Day\n1,1,high,3,Monday\n2,2,low,1,Tuesday\n"
  expected = """
    The mean of the 2 results is 2.00.
    Column "Day" isn't in the study. If it's a setting, add it to see its pairs.

    Rank  Estimate  Size              Mask  Effect
    Rank 1 is left out. The next estimate is +2.00.
    """
  with_tool(() => {
    expect run_on("rank", "trials 2\nsetting Heat\n", filled, "--height 1") == reported_as(expected)
  })
}

test "a --height that isn't a whole number from 1 to 1,000,000 is refused" with scenarios {
  with_tool(() => {
    for bad in ["0", "-1", "1000001"] {
      expect run_on("rank", four_settings, two_days, "--height {bad}")
        == refused(2, "--height: it has to be from 1 to 1000000 (see --help)")
    }

    for bad in ["''", "tall", "1.5", "1e3", "1,000", "７"] {
      expect run_command("rank no files --height {bad}")
        == refused(2, "--height has to be an integer (see --help)")
    }
  })
}

test "--height doesn't hide an altered trial" with scenarios {
  with_tool(() => {
    expect run_on("rank", four_settings, two_days.replace("4,2,low", "4,2,high"), "--height 1")
      == refused(2, "sheet: line 5: Heat isn't at the level that was planned for trial 2")
  })
}

test "the other commands don't take --height" with scenarios {
  with_tool(() => {
    write_file("results", oven_results)
    for command in ["plan oven", "sheet oven", "advise oven results --want low --line 1"] {
      expect run_command("{command} --height 5")
        == refused(2, "unknown option --height (see --help)")
    }
  })
}

test "at every --height, rank prints a slow cut of the whole ranking" (seed: u32) with scenarios {
  var rng = random.new(seed)
  trials = each(2, 4, 8, 16)
  design = random_design(trials, edit rng)
  results = List.filled_by(trials, _ => "{rng.between(-3, 3)}e{rng.between(-4, 4)}")
  var rows = filled_rows(design, results)
  for _ in 0..rng.below(5) {
    column = random_column(trials, edit rng)
    rows[0].push(column.typed_heading)
    for edit row in rows[1..] { row.push(spellings[column.values[trial_of(row)]][0]) }
  }

  with_tool(() => {
    whole = run_on("rank", study_text(design.study), as_csv(rows)).stdout
    for height in 1..=whole.lines().size {
      expect run_command("rank study sheet --height {height}")
        == CommandResult { stdout: expected_page(whole, height) }
    }
  })
}
