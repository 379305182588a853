// These tests run the real main on a simulated machine.
import random { Rng }
import server/scenarios { CommandResult, run_command, write_file }
import ./reference_advice { expected_advice }
import ./reference_report
import ./samples { random_design, sheet_with, study_text }
import ./end_to_end/studies {
  bake_days, bakes, bakes_sheet, lids, lids_results, oven, oven_results, with_results,
}
import ./end_to_end/tool { refused, reported_as, run_on, with_tool }

test "a sheet that's read in pieces ranks as one that's read whole" with scenarios {
  // One row's note is longer than a piece, and the others' have line breaks.
  var long = ""
  for i, line in oven_results.lines() {
    long.add("{line},\"{if i == 3 { "é".repeat(50_000) } else { "note\n".repeat(500 * i) }}\"\n")
  }

  with_tool(() => {
    write_file("results", oven_results)
    write_file("long", long)
    named = "Column 8 isn't in the study. If it's a setting, add it to see its pairs."
    stdout = run_command("rank oven results").stdout.replace("\nRank", "{named}\n\nRank")
    expect run_command("rank oven long") == CommandResult { stdout }

    // Reading it whole would hide a failure to read it in pieces.
    expect read_in_pieces(Study.parse(oven), "long") is not none

    write_file("long", concat([long, "9,9", [u8(0xff)]]))
    expect run_command("rank oven long") == refused(2, "long: it has to be saved as UTF-8")
  })
}

// The oven's study with 4,096 trials, and the lines of its filled sheet. Each line has 64 bytes, so
// a piece has 1,024 of them. Trial n is on line n + 1.
fn long_study() -> Text { oven.replace("trials 8", "trials 4096") }

fn long_sheet(quote: Str, ending: Str) -> List<Text> {
  rows = oven_results.lines()[1..].map(line => line.split(',').list()).sorted_by(row => row[1])
  cells = ["trial,Heat,Time,Fan,Rack,result"]
    + List.filled_by(4096, i => "{i + 1},{rows[i % 8][2..].join(",")}")
  cells.map(line => {
    "{line},{quote}{" ".repeat(63 - line.size - 2 * quote.size - ending.size)}{quote}{ending}"
  })
}

test "a large sheet is read in pieces, wherever they end" with scenarios {
  lines = long_sheet(each("", "\""), each("\n", "\r\n"))
  study = Study.parse(long_study())
  whole = filled_sheet.read(study, lines.join(""))
  with_tool(() => {
    // Blank lines move the end of the first piece through a line ending, and into a character.
    for blanks in [0, 1, 2, 54, 63] {
      write_file("long", "\n".repeat(blanks) + lines.join("").trim_end())
      expect read_in_pieces(study, "long") == whole
    }

    write_file("long", lines.join("") + "\n".repeat(piece_size - 64))
    expect read_in_pieces(study, "long") == whole
  })
}

test "a large sheet with a missing, repeated or altered trial is refused" with scenarios {
  set_time_limit(120s)
  (quote, ending) = each(("", "\n"), ("\"", "\r\n"))
  lines = long_sheet(quote, ending)
  with_tool(() => {
    write_file("oven", long_study())
    for trial in [1, 1023, 1024, 2500, 4096] {
      (before, own, after) = (lines[..trial].join(""), lines[trial], lines[trial + 1..].join(""))
      write_file("long", before + after)
      expect run_command("rank oven long") == refused(2, "long: trial {trial} is missing")

      write_file("long", before + own + after + own.trim_end())
      expect run_command("rank oven long")
        == refused(2, "long: line 4098: trial {trial} is already on line {trial + 1}")

      altered = if own.contains(",on,") {
        own.replace(",on,", ",off,")
      } else {
        own.replace(",off,", ",on,")
      }

      write_file("long", before + altered + after)
      expect run_command("rank oven long") == refused(
        2,
        "long: line {trial + 1}: Fan isn't at the level that was planned for trial {trial}",
      )
    }
  })
}

test "advise points out a slipped decimal point, and still uses the result" with scenarios {
  expected = """
    The mean of the 32 results is 1.66.
    The result of trial 21 is far from all the others. Check it.
    Estimates larger than 3.33 stand out: 0 of 31.

    Best levels:
      Melt temperature: 220 °C or 240 °C
      Mold temperature: 40 °C or 60 °C
      Injection speed: 50 mm/s or 80 mm/s
      Hold pressure: 40 MPa or 60 MPa
      Hold time: 3 s or 6 s
      Cooling time: 10 s or 20 s
      Back pressure: 5 MPa or 10 MPa
      Screw speed: 60 rpm or 100 rpm
      Drying time: 2 h or 4 h
      Regrind: none or one fifth
      Gate: narrow or wide
      Resin lot: old or new

    The predicted result is 1.66. Run these levels to confirm it.
    """
  with_tool(() => {
    expect run_on("advise", lids, lids_results.replace("1.67", "16.7"), "--want low")
      == reported_as(expected)
  })
}

test "a smaller slip, or two slips, aren't pointed out" with scenarios {
  slipped = each(
    lids_results.replace("1.67", "0.167"),
    lids_results.replace("1.67", "16.7").replace("1.31", "13.1"),
  )
  with_tool(() => { expect run_on("rank", lids, slipped).stdout.lines()[1] == "" })
}

test "a far result comes before the extra columns, and takes none of the --height" with scenarios {
  expected = """
    The mean of the 8 results is 45.8.
    The result of trial 4 is far from all the others. Check it.
    Column "Day" isn't in the study. If it's a setting, add it to see its pairs.

    Rank  Estimate  Size              Mask  Effect
       1     +14.9  ################  001   Heat
       2     +13.2  ##############    010   Time
                                              or column "Day"
    Ranks 3 to 7 are left out. The next estimate is -11.2.
    """
  with_tool(() => {
    expect run_on("rank", bakes, bake_days.replace("48.7", "4.87"), "--height 3")
      == reported_as(expected)
  })
}

test "a result is pointed out just if it's far, and no other line changes" (seed: u32)
    with scenarios {
  var rng = random.new(seed)
  trials = each(4, 8, 16)
  design = random_design(trials, edit rng)

  // One or two results are put at about twice the range from the rest, above or below them.
  (lowest, range) = (rng.between(-50, 500), rng.below(6))
  var numbers = List.filled_by(trials, _ => lowest + rng.between(0, range))
  for _ in 0..each(1, 2) {
    distance = 2 * range + rng.between(-1, 2)
    numbers[rng.below(trials)] = if rng.chance(0.5) {
      lowest + range + distance
    } else {
      lowest - distance
    }
  }

  study = study_text(design.study)
  with_tool(() => {
    for exponent in [-1, rng.between(-60, 50), 0] {
      filled = sheet_with(design, numbers.map(number => "{number}e{exponent}"))
      ranked = ranking.rank(filled_sheet.read(design.study, filled))
      whole = reference_report.ranking_report(design, numbers, ranked, [])
      expect run_on("rank", study, filled) == CommandResult { stdout: whole }
      if exponent != 0 { continue }

      (results, kept) = (numbers.map(number => F64(number)), design.masks.map<Bool?>(_ => none))
      expect run_on("advise", study, filled, "--want high --line 1").stdout
        == expected_advice(design, results, whole, 1e6, 1.0, kept)
    }
  })
}

test "numbers can be typed in full width, or partly so" with scenarios {
  filled = with_results(bakes_sheet, "４．６ ＋８．９ －１．２ -0.8 ４.4 ０．３ ９．３ ５ｅ－１")
  expected = """
    The mean of the 8 results is 3.25.
    Estimates larger than ０．５ stand out: 3 of 7.

    Rank  Estimate  Size              Mask  Effect
       1     +7.10  ################  001   Heat
       2     +3.00  #######           010   Time
       3     +1.60  ####              011   Heat × Time (suspected)

    Best levels:
      Heat: 200 °C
      Time: short
      Rack: low or high

    The predicted result is 4.50. Run these levels to confirm it.
    """
  with_tool(() => {
    expect run_on(
      "advise",
      bakes.replace("trials 8", "trials ８"),
      filled,
      "--want ４．５ --line ０．５",
    ) == reported_as(expected)
  })
}

// Puts some of the characters in their full-width forms.
fn partly_wide(ascii: Str, edit rng: Rng) -> Text {
  ascii.bytes
    .map(c => {
      "{Char.of(u32(c) + if rng.chance(0.6) { 0xfee0 } else { 0 }) else panic("it's a character")}"
    })
    .join("")
}

// Most are sound, but some are out of range, and some aren't numbers.
fn random_number(edit rng: Rng) -> Text {
  parts: List<List<Text>> = [
    ["", "", "+", "-"],
    ["{rng.below(1000)}", "{rng.below(100)}.{rng.below(100)}", ".{rng.below(10)}", "0", "1.2.3"],
    ["", "", "", "e{rng.below(3)}", "E-{rng.below(3)}", "e+61", "E-400"],
  ]
  parts.map(choices => choices[rng.below(choices.size)]).join("")
}

test "a number means the same in any mix of widths" (seed: u32) with scenarios {
  var rng = random.new(seed)
  place = each("trials", "result", "want", "line")
  plain = if place == "trials" {
    each("8", "+008", "-8", "8.0", "12", "131072")
  } else {
    random_number(edit rng)
  }

  wide = partly_wide(plain, edit rng)
  with_tool(() => {
    [as_plain, as_wide] = [plain, wide].map(typed => {
      run_on(
        "advise",
        if place == "trials" { bakes.replace("trials 8", "trials {typed}") } else { bakes },
        with_results(
          bakes_sheet,
          "{if place == "result" { typed } else { "7" }} 90 -12 -8 44 3 93 5",
        ),
        "--want {if place == "want" { typed } else { "45" }} --line {if place == "line" { typed } else { "5" }}",
      )
    }) else panic("there are two")

    // A given line, and a result that isn't a number, are shown as typed.
    expect as_wide == CommandResult {
      exit_code: as_plain.exit_code,
      stdout: if place == "line" {
        as_plain.stdout.replace("than {plain}", "than {wide}")
      } else {
        as_plain.stdout
      },
      stderr: as_plain.stderr.replace("\"{plain}\"", "\"{wide}\""),
    }
  })
}

test "other forms of digits aren't numbers, and other cells and options aren't widened"
    with scenarios {
  with_tool(() => {
    for odd in ["1²", "①", "−1", "ー１", "１。５", "１，５"] {
      expect run_on("rank", bakes, bake_days.replace("52.1", odd))
        == refused(2, "sheet: line 2: the result has to be a number, and not \"{odd}\"")
    }

    expect run_on("rank", bakes, bake_days.replace("1,7,", "1,７,"))
      == refused(2, `sheet: line 2: the trial has to be from 1 to 8, and not "７"`)
    expect run_on("rank", bakes, bake_days.replace("1,7,200", "1,7,２００"))
      == refused(2, `sheet: line 2: Heat has to be "180 °C" or "200 °C", and not "２００ °C"`)
    expect run_command("sheet oven --seed １").exit_code == 2
    expect run_command("plan oven --effort １").exit_code == 2
  })
}

test "an ASCII minus before a full-width digit isn't taken for an option" with scenarios {
  with_tool(() => {
    expected = run_on("advise", bakes, bake_days, "--want -.5 --line 0").stdout
    expect run_on("advise", bakes, bake_days, "--want -．５ --line -０")
      == CommandResult { stdout: expected.replace("than 0", "than -０") }
    expect run_on("advise", bakes, bake_days, "--want -．８e＋６１")
      == refused(2, "--want has to be low, high, 0, or a number from 1e-60 to 1e60 in size")
  })
}
