// The digits, signs and bars of the numbers that `rank` and `advise` print.
import random
import server/scenarios
import ../design { Design }
import ../reference_figure { by_hand }
import ../samples { all_masks, sheet_with, study_of, study_text }
import ./studies {
  bakes, bakes_sheet, lids, lids_results, three_settings, two_settings, with_results,
}
import ./tool { reported_as, run_on, with_tool }

test "a tiny estimate or mean is shown as zero, with no sign" with scenarios {
  filled = """
    run,trial,Heat,Time,result
    1,1,high,high,1
    2,4,low,low,-1.001
    3,2,low,high,0e-400
    4,3,high,low,0

    """
  expected = """
    The mean of the 4 results is 0.00.

    Rank  Estimate  Size              Mask  Effect
       1     +1.00  ################  01    Heat
       2     +1.00  ################  10    Time
       3      0.00                    11    Heat × Time
    """
  with_tool(() => {
    expect run_on("rank", two_settings, filled) == reported_as(expected)
  })
}

test "when every estimate is 0, the mean and the prediction are shown in full" with scenarios {
  expected = """
    The mean of the 8 results is 100.25.
    Estimates larger than 0.1 stand out: 0 of 7.

    Best levels:
      Heat: 180 °C or 200 °C
      Time: short or long
      Rack: low or high

    The predicted result is 100.25. Run these levels to confirm it.
    """
  with_tool(() => {
    expect run_on(
      "advise",
      bakes,
      with_results(bakes_sheet, "100.25 ".repeat(8)),
      "--want low --line 0.1",
    ) == reported_as(expected)
  })
}

test "huge estimates are right to their last digit" with scenarios {
  lines = lids_results.utf8_lossy().lines().map(line => "{line}")
  huge = "{lines[0]}\n" + lines[1..].map(line => "{line}e18\n").join("")
  expected = """
    The mean of the 32 results is 1187187500000000000.

    Rank             Estimate  Size              Mask   Effect
       1  -489375000000000000  ################  10000  Cooling time
       2  +320625000000000000  ##########        00001  Mold temperature
    Ranks 3 to 31 are left out. The next estimate is -190625000000000000.
    """
  with_tool(() => {
    expect run_on("rank", lids, huge, "--height 2") == reported_as(expected)
  })
}

// The mean is 2.2375.
const halfway_results: Str = "2.1 2.9 2.0 2.1 2.2 2.1 2.3 2.2"

test "a half goes away from zero" with scenarios {
  expected = """
    The mean of the 8 results is 2.238.

    Rank  Estimate  Size              Mask  Effect
       1    +0.275  ################  001   Heat
       2    +0.275  ################  010   Time
       3    +0.225  #############     101   Heat × Rack
       4    +0.175  ##########        011   Heat × Time (suspected)
       5    +0.125  #######           100   Rack
       6    +0.125  #######           110   Time × Rack
       7    +0.125  #######           111   (noise, or three or more settings)
    """
  with_tool(() => {
    expect run_on("rank", bakes, with_results(bakes_sheet, halfway_results))
      == reported_as(expected)
    expect run_on("rank", bakes, with_results(bakes_sheet, halfway_results.replace("2.", "-2.")))
      == reported_as(expected.replace("2.238", "-2.238").replace("+", "-"))
  })
}

test "a bar is rounded to the nearest #, and may have none" with scenarios {
  filled = """
    run,trial,Heat,Time,Rack,result
    1,5,high,high,low,5.4453125
    2,8,low,low,low,4.5390625
    3,1,high,high,high,5.4765625
    4,3,high,low,high,5.5546875
    5,2,low,high,high,4.4609375
    6,7,high,low,low,5.5234375
    7,4,low,low,high,4.5703125
    8,6,low,high,low,4.4296875
    """
  expected = """
    The mean of the 8 results is 5.000.

    Rank  Estimate  Size              Mask  Effect
       1    +1.000  ################  001   Heat
       2    -0.094  ##                010   Time
       3    +0.031  #                 100   Rack
       4    +0.016                    011   Heat × Time
       5     0.000                    101   Heat × Rack
       6     0.000                    110   Time × Rack
       7     0.000                    111   (noise, or three or more settings)
    """
  with_tool(() => {
    expect run_on("rank", three_settings, filled) == reported_as(expected)
  })
}

// Returns the word that follows `before` in a report, without any full stop.
fn word_after(report: Str, before: Str) -> Text {
  after = report.cut_text(before).1 else panic("the report says \"{before}\"")
  (after.words().first() else panic("a word follows")).trim_suffix(".")
}

fn decimals_in(number: Str) -> Int { (number.cut('.').1 else "").size }

fn twice_the_median(sorted: [Int]) -> Int {
  sorted[(sorted.size - 1) / 2] + sorted[sorted.size / 2]
}

test "every shown number is right to its last digit" (seed: u32) with scenarios {
  var rng = random.new(seed)
  (trials, exponent) = (each(8, 16), each(rng.between(-60, 45), rng.between(-6, 1)))

  // These have too few digits to be rounded. Each mask is a setting's, so every estimate is used.
  (base, spread) = (rng.between(-999, 999) * 10.pow(rng.below(11)), 9 * 10.pow(rng.below(12)))
  numbers = List.filled_by(trials, trial => {
    base + rng.between(-spread, spread) + spread * (trial % 2 * 5 - trial / 2 % 2 * 3)
  })

  design = Design(study_of(trials, trials - 1), all_masks(trials))
  (study, filled) =
    (study_text(design.study), sheet_with(design, numbers.map(number => "{number}e{exponent}")))

  contrasts = List
    .filled_by(trials - 1, i => {
      List.filled_by(trials, t => numbers[t] * (1 - ((i + 1) & t).count_ones() % 2 * 2)).sum()
    })
    .sorted_by(contrast => -contrast.abs())
  sizes = contrasts.map(contrast => contrast.abs())
  four_lines = 7 * twice_the_median(sizes.filter(size => 8 * size <= 15 * twice_the_median(sizes)))
  highest = numbers.sum() + sizes.filter(size => 4 * size > four_lines).sum()

  with_tool(() => {
    ranked = run_on("rank", study, filled).stdout
    mean = word_after(ranked, "results is")
    places = decimals_in(mean)
    expect mean == by_hand(numbers.sum(), trials, exponent, places)

    changes = contrasts.map(contrast => by_hand(contrast, trials / 2, exponent, places, plus: "+"))
    for i, change in changes {
      expect word_after(ranked, "\n{"{i + 1}".pad_start(4)} ") == change
    }

    cut = run_on("rank", study, filled, "--height {trials / 2}").stdout
    expect word_after(cut, "The next estimate is") == changes[1]

    advised =
      run_on("advise", study, filled, "--want high{if four_lines == 0 { " --line 0" } else { "" }}")
    expect word_after(advised.stdout, "results is") == mean
    expect word_after(advised.stdout, "predicted result is")
      == by_hand(highest, trials, exponent, places)
    expect word_after(advised.stdout, "larger than")
      == if four_lines == 0 { "0" } else { by_hand(four_lines, 2 * trials, exponent, places) }
  })
}

test "a result that never changes is shown exactly, with no needless decimals" (seed: u32)
    with scenarios {
  var rng = random.new(seed)
  digits = each(1, 2, 3, rng.between(4, 13), 14)
  number = (10 * rng.between(10.pow(digits - 1) / 10, 10.pow(digits - 1) - 1) + rng.between(1, 9))
    * each(1, -1)
  exponent = each(rng.between(-60, 45), rng.between(-15, 1))

  // A shorter one is padded to three digits.
  shown = by_hand(number, 1, exponent, max(0, max(3 - digits, 0) - exponent))
  with_tool(() => {
    filled = with_results(bakes_sheet, "{number}e{exponent} ".repeat(8))
    expect word_after(run_on("rank", bakes, filled).stdout, "results is") == shown
    advised = run_on("advise", bakes, filled, "--want low --line 0").stdout
    expect word_after(advised, "predicted result is") == shown
  })
}
