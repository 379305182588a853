// Pointing out a result that's far from all the others.
import random
import server/scenarios { CommandResult }
import ../filled_sheet
import ../ranking
import ../reference_advice { expected_advice }
import ../reference_report
import ../samples { random_design, sheet_with, study_text }
import ./studies { bake_days, bakes, lids, lids_results }
import ./tool { reported_as, run_on, with_tool }

test "advise points out a slipped decimal point, and still uses the result" with scenarios {
  expected = """
    The mean of the 32 results is 1.66.
    The result of trial 21 is far from all the others. Check it.
    Estimates larger than 3.33 stand out: 0 of 31.

    Best levels:
      Melt temperature: 220 °C or 240 °C
      Mold temperature: 40 °C or 60 °C
      Injection speed: 50 mm/s or 80 mm/s
      Hold pressure: 40 MPa or 60 MPa
      Hold time: 3 s or 6 s
      Cooling time: 10 s or 20 s
      Back pressure: 5 MPa or 10 MPa
      Screw speed: 60 rpm or 100 rpm
      Drying time: 2 h or 4 h
      Regrind: none or one fifth
      Gate: narrow or wide
      Resin lot: old or new

    The predicted result is 1.66. Run these levels to confirm it.
    """
  with_tool(() => {
    expect run_on("advise", lids, lids_results.replace("1.67", "16.7"), "--want low")
      == reported_as(expected)
  })
}

test "a smaller slip, or two slips, aren't pointed out" with scenarios {
  slipped = each(
    lids_results.replace("1.67", "0.167"),
    lids_results.replace("1.67", "16.7").replace("1.31", "13.1"),
  )
  with_tool(() => { expect run_on("rank", lids, slipped).stdout.lines()[1] == "" })
}

test "a far result comes before the extra columns, and takes none of the --height" with scenarios {
  expected = """
    The mean of the 8 results is 45.8.
    The result of trial 4 is far from all the others. Check it.
    Column "Day" isn't in the study. If it's a setting, add it to see its pairs.

    Rank  Estimate  Size              Mask  Effect
       1     +14.9  ################  001   Heat
       2     +13.2  ##############    010   Time
                                              or column "Day"
    Ranks 3 to 7 are left out. The next estimate is -11.2.
    """
  with_tool(() => {
    expect run_on("rank", bakes, bake_days.replace("48.7", "4.87"), "--height 3")
      == reported_as(expected)
  })
}

test "a result is pointed out just if it's far, and no other line changes" (seed: u32)
    with scenarios {
  var rng = random.new(seed)
  trials = each(4, 8, 16)
  design = random_design(trials, edit rng)

  // One or two results are put at about twice the range from the rest, above or below them.
  (lowest, range) = (rng.between(-50, 500), rng.below(6))
  var numbers = List.filled_by(trials, _ => lowest + rng.between(0, range))
  for _ in 0..each(1, 2) {
    distance = 2 * range + rng.between(-1, 2)
    numbers[rng.below(trials)] = if rng.chance(0.5) {
      lowest + range + distance
    } else {
      lowest - distance
    }
  }

  study = study_text(design.study)
  with_tool(() => {
    for exponent in [-1, rng.between(-60, 50), 0] {
      filled = sheet_with(design, numbers.map(number => "{number}e{exponent}"))
      ranked = ranking.rank(filled_sheet.read(design.study, filled))
      whole = reference_report.ranking_report(design, numbers, ranked, [])
      expect run_on("rank", study, filled) == CommandResult { stdout: whole }
      if exponent != 0 { continue }

      (results, kept) = (numbers.map(number => F64(number)), design.masks.map<Bool?>(_ => none))
      expect run_on("advise", study, filled, "--want high --line 1").stdout
        == expected_advice(design, results, whole, 1e6, 1.0, kept)
    }
  })
}
