// `advise`, with its `--want`, `--line` and `--keep`.
import random
import server/scenarios { CommandResult }
import ../design { Design }
import ../reference_advice { expected_advice }
import ../samples { experiment_with, random_design, sheet_with, study_of, study_text }
import ./studies { lids, lids_results, three_settings, with_results }
import ./tool { refused, reported_as, run_on, with_tool }

const welds: Str = embed "../../examples/welds.txt"
const weld_results: Str = embed "../../examples/welds-results.csv"

const weld_advice: Str = """
  The mean of the 16 results is 498.9.
  Column "Day" isn't in the study. If it's a setting, add it to see its pairs.
  Estimates larger than 5.7 stand out: 5 of 15.

  Rank  Estimate  Size              Mask  Effect
     1     +79.3  ################  0001  Current
     2     -52.8  ###########       0011  Current × Time (suspected)
     3     -36.5  #######           0100  Force
                                            or column "Day"
     4     +30.5  ######            0111  Tip × Coating
     5     +23.3  #####             0010  Time

  Rank 4 isn't used, as it has no setting or suspected pair.

  Best levels:
    Current: strong
    Time: short
    Force: light
    Tip: flat or domed
    Coating: bare or zinc

  The predicted result is 571.5. Run these levels to confirm it.
  """

const cuts: Str = """
  trials 8
  setting Feed | slow | fast
  setting Blade | old | new
  setting Clamp
  pair Feed * Blade
  """

const cuts_sheet: Str = """
  run,trial,Feed,Blade,Clamp,result
  1,1,fast,new,high,
  2,2,slow,new,high,
  3,6,slow,new,low,
  4,8,slow,old,low,
  5,7,fast,old,low,
  6,4,slow,old,high,
  7,5,fast,new,low,
  8,3,fast,old,high,
  """

test "advise shows what stands out, and the best levels" with scenarios {
  expected = """
    The mean of the 32 results is 1.187.
    Estimates larger than 0.055 stand out: 4 of 31.

    Rank  Estimate  Size              Mask   Effect
       1    -0.489  ################  10000  Cooling time
       2    +0.321  ##########        00001  Mold temperature
       3    -0.191  ######            10001  Mold temperature × Cooling time (suspected)
                                               or Hold pressure × Regrind
                                               or Back pressure × Drying time
                                               or Screw speed × Gate
       4    -0.151  #####             00010  Hold pressure

    Best levels:
      Melt temperature: 220 °C or 240 °C
      Mold temperature: 40 °C
      Injection speed: 50 mm/s or 80 mm/s
      Hold pressure: 60 MPa
      Hold time: 3 s or 6 s
      Cooling time: 20 s
      Back pressure: 5 MPa or 10 MPa
      Screw speed: 60 rpm or 100 rpm
      Drying time: 2 h or 4 h
      Regrind: none or one fifth
      Gate: narrow or wide
      Resin lot: old or new

    The predicted result is 0.802. Run these levels to confirm it.
    """
  with_tool(() => {
    expect run_on("advise", lids, lids_results, "--want low") == reported_as(expected)
  })
}

test "a suspected pair can outweigh a setting, and another pair isn't used" with scenarios {
  with_tool(() => {
    expect run_on("advise", welds, weld_results, "--want high") == reported_as(weld_advice)
  })
}

test "naming a pair puts its estimate to use, with the same sheet" with scenarios {
  expected = weld_advice
    .replace("Tip × Coating", "Tip × Coating (suspected)")
    .replace("Rank 4 isn't used, as it has no setting or suspected pair.\n\n", "")
    .replace("flat or domed", "flat")
    .replace("bare or zinc", "bare")
    .replace("571.5", "586.8")
  with_tool(() => {
    expect run_on("advise", "{welds}\npair Tip * Coating", weld_results, "--want high")
      == reported_as(expected)
  })
}

test "each estimate that stands out and isn't used has a line that says so" with scenarios {
  filled = """
    run,trial,Heat,Time,Rack,result
    1,5,high,high,low,-4.2
    2,8,low,low,low,-5.0
    3,1,high,high,high,-2.0
    4,3,high,low,high,-4.6
    5,2,low,high,high,-5.0
    6,7,high,low,low,-4.4
    7,4,low,low,high,-4.0
    8,6,low,high,low,-4.8
    """
  expected = """
    The mean of the 8 results is -4.250.
    Estimates larger than 0.7 stand out: 3 of 7.

    Rank  Estimate  Size              Mask  Effect
       1    +0.900  ################  001   Heat
       2    +0.900  ################  011   Heat × Time
       3    +0.900  ################  111   (noise, or three or more settings)

    Rank 2 isn't used, as it has no setting or suspected pair.
    Rank 3 isn't used, as it has no setting or suspected pair.

    Best levels:
      Heat: low
      Time: low or high
      Rack: low or high

    The predicted result is -4.700. Run these levels to confirm it.
    """
  with_tool(() => {
    expect run_on("advise", three_settings, filled, "--want -５ --line 0.7")
      == reported_as(expected)
  })
}

test "advise comes nearest to a number, and a tie goes to the first low level" with scenarios {
  filled = with_results(cuts_sheet, "11.4 11.0 9.6 9.2 9.6 10.6 10.0 11.0")
  expected = """
    The mean of the 8 results is 10.30.
    Estimates larger than 0 stand out: 3 of 7.

    Rank  Estimate  Size              Mask  Effect
       1     +1.40  ################  100   Clamp
       2     +0.40  #####             001   Feed
       3     +0.40  #####             010   Blade

    Best levels:
      Feed: slow
      Blade: new
      Clamp: high

    The predicted result is 11.00. Run these levels to confirm it.
    """
  with_tool(() => {
    expect run_on("advise", cuts, filled, "--want 11.1 --line 0") == reported_as(expected)

    // 11.2 is just halfway to the next prediction.
    expect run_on("advise", cuts, filled, "--want 11.2 --line 0") == reported_as(expected)
    expect run_on("advise", cuts, filled, "--want 11.20000000000000000001 --line 0")
      == reported_as(expected.replace("slow", "fast").replace("11.00", "11.40"))
  })
}

test "with under 8 trials a line is needed, and an estimate on it isn't shown" with scenarios {
  study = "trials 4\nsetting Heat\nsetting Time | short | long\npair Heat * Time\n"
  filled = """
    run,trial,Heat,Time,result
    1,1,high,long,2.65
    2,3,high,short,1.65
    3,4,low,short,2.35
    4,2,low,long,1.35
    """
  expected = """
    The mean of the 4 results is 2.00.
    Estimates larger than 0.3 stand out: 1 of 3.

    Rank  Estimate  Size              Mask  Effect
       1     +1.00  ################  11    Heat × Time (suspected)

    Best levels:
      Heat: low
      Time: long

    The predicted result is 1.50. Run these levels to confirm it.
    """
  with_tool(() => {
    expect run_on("advise", study, filled, "--want low --line 0.3") == reported_as(expected)
    expect run_on("advise", study, filled, "--want -5 --line ' +30E-2 '")
      == reported_as(expected.replace("0.3", "+30E-2"))
    expect run_on("advise", study, filled, "--want low")
      == refused(2, "the noise can't be judged, as there are fewer than 8 trials. Give --line")
  })
}

test "if nothing stands out, there's no table, and any levels will do" with scenarios {
  filled = with_results(cuts_sheet, "10.2 9.9 10.3 10.0 10.1 10.6 9.7 10.4")
  expected = """
    The mean of the 8 results is 10.150.
    Estimates larger than 0.700 stand out: 0 of 7.

    Best levels:
      Feed: slow or fast
      Blade: old or new
      Clamp: low or high

    The predicted result is 10.150. Run these levels to confirm it.
    """
  with_tool(() => {
    expect run_on("advise", cuts, filled, "--want low") == reported_as(expected)
  })
}

test "a worked-out line of 0 is refused" with scenarios {
  with_tool(() => {
    expect run_on("advise", cuts, with_results(cuts_sheet, "1 1 0 0 0 0 0 0"), "--want low")
      == refused(2, "the noise can't be judged, as too many estimates are 0. Give --line")
  })
}

test "25 settings to choose are refused" with scenarios {
  design = Design(study_of(32, 25), [
    1, 2, 5, 8, 16, 30, 15, 19, 11, 12, 6, 13, 27, 24, 31, 3, 28, 17, 18, 20, 7, 9, 26, 21, 22,
  ])
  results = [
    325, 156, 150, 159, 154, 149, 149, 150, 173, 160, 144, 133, 136, 151, 165, 186, 118, 105, 161,
    182, 161, 156, 190, 167, 142, 173, 103, 216, 167, 190, 170, 159,
  ]
  filled = sheet_with(design, results.map(result => "{result}"))
  with_tool(() => {
    expect run_on("advise", study_text(design.study), filled, "--want high --line 0") == refused(
      2,
      "there are 25 settings to choose, and the most is 24. Raise --line, or keep some with --keep",
    )
  })
}

test "a missing or malformed --want or --line is refused" with scenarios {
  with_tool(() => {
    missing = run_on("advise", welds, weld_results, "")
    expect missing.exit_code == 2 and missing.stdout == "" and missing.stderr.contains("--want")
    for bad in ["''", "best", "--line=1", "LOW", "nan", "1,5", "1e61", "1e-400"] {
      expect run_on("advise", welds, weld_results, "--want {bad}")
        == refused(2, "--want has to be low, high, 0, or a number from 1e-60 to 1e60 in size")
    }

    for bad in ["''", "low", "-0.1", "inf", "1e61", "1e-400"] {
      expect run_on("advise", welds, weld_results, "--want low --line {bad}")
        == refused(2, "--line has to be 0, or a number from 1e-60 to 1e60")
    }
  })
}

test "advise refuses the files that rank does, in the same words" with scenarios {
  (study, filled) = each(
    ("{welds}\npair Tip * Door", "{weld_results}"),
    ("{welds}", weld_results.replace("521", "")),
    ("{welds}", weld_results.replace("2,4,weak", "2,4,strong")),
  )
  with_tool(() => {
    expected = run_on("rank", study, filled)
    expect expected.exit_code == 2
    expect run_on("advise", study, filled, "--want low") == expected
  })
}

test "a kept setting stays at its level, and the others are chosen to suit it" with scenarios {
  expected = """
    The mean of the 16 results is 498.9.
    Column "Day" isn't in the study. If it's a setting, add it to see its pairs.
    Estimates larger than 5.7 stand out: 5 of 15.

    Rank  Estimate  Size              Mask  Effect
       1     +79.3  ################  0001  Current
       2     -52.8  ###########       0011  Current × Time (suspected)
       3     -36.5  #######           0100  Force
                                              or column "Day"
       4     +30.5  ######            0111  Tip × Coating
       5     +23.3  #####             0010  Time

    Rank 4 isn't used, as it has no setting or suspected pair.

    Best levels:
      Current: weak (kept)
      Time: long
      Force: light
      Tip: domed (kept)
      Coating: bare or zinc

    The predicted result is 515.5. Run these levels to confirm it.
    """
  with_tool(() => {
    expect run_on(
      "advise",
      welds,
      weld_results,
      "--want high --keep 'current | WEAK' --keep 'Tip|domed'",
    ) == reported_as(expected)
  })
}

test "a --keep can be typed just as the study was" with scenarios {
  study = welds.replace("Tip | flat", "-電極\u{3000}形｜É＊2")
  filled = weld_results.replace("Tip", "-電極 形").replace("flat", "É*2")
  with_tool(() => {
    advised = run_on("advise", study, filled, "--want high --keep '-電極\u{3000}形｜é＊2\u{3000}'")
    expect advised.stdout.lines().has("  -電極 形: É*2 (kept)")
  })
}

test "a --keep that's malformed, unknown or repeated is refused by name" with scenarios {
  (keeps, message) = each(
    ("Tip", `expected "NAME | LEVEL", and not "Tip"`),
    ("'Tip | '", `expected "NAME | LEVEL", and not "Tip | "`),
    ("'|flat'", `expected "NAME | LEVEL", and not "|flat"`),
    ("'Tip|flat|domed'", `expected "NAME | LEVEL", and not "Tip|flat|domed"`),
    ("'Day | Monday'", `no setting is named "Day"`),
    ("'Tip | high'", `Tip has to be "flat" or "domed", and not "high"`),
    ("'Tip | flat' --keep 'TIP | domed'", `"Tip" is kept twice`),
    ("'Tip | flat' --keep 'Tip | flat'", `"Tip" is kept twice`),
  )
  with_tool(() => {
    expect run_on("advise", welds, weld_results, "--want low --keep {keeps}")
      == refused(2, "--keep: {message}")
  })
}

test "advise prints what a slow reading of the ranking gives" (seed: u32) with scenarios {
  var rng = random.new(seed)
  trials = each(4, 8, 32)
  design = random_design(trials, edit rng)

  // There are few sizes, so ties are common, and so are estimates on the line.
  estimates =
    List.filled_by(trials - 1, _ => rng.between(-3, 3) * if rng.chance(0.4) { 7 } else { 1 })
  results = experiment_with(design, estimates).results.map(result => 500.0 + result)
  (study, filled) =
    (study_text(design.study), sheet_with(design, results.map(result => "{result}")))

  near = F64(rng.between(1960, 2040)) / 4.0
  (want, target) = rng.choice<(Text, F64)>([("low", -1e6), ("high", 1e6), ("{near}", near)])
    else panic("there are three")
  line = if rng.chance(0.5) { some(F64(rng.below(16)) / 2.0) } else { none }
  kept = design.masks.map(_ => if rng.chance(0.25) { some(rng.chance(0.5)) } else { none })
  var options = "--want {want}"
  if line is some(given) { options.add(" --line {given}") }
  for i, setting in design.study.settings {
    if kept[i] is some(high) {
      options.add(" --keep '{setting.name}|{if high { "high" } else { "low" }}'")
    }
  }

  with_tool(() => {
    advised = run_on("advise", study, filled, options)
    why = if trials < 8 { "there are fewer than 8 trials" } else { "too many estimates are 0" }
    match expected_advice(
      design,
      results,
      run_on("rank", study, filled).stdout,
      target,
      line,
      kept,
    ) {
      some(stdout) => expect advised == CommandResult { stdout }
      none => expect advised == refused(2, "the noise can't be judged, as {why}. Give --line")
    }
  })
}
