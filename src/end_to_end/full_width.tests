// Numbers that are typed in full width.
import random { Rng }
import server/scenarios { CommandResult, run_command }
import ./studies { bake_days, bakes, bakes_sheet, oven, with_results }
import ./tool { refused, reported_as, run_on, with_tool }

test "numbers can be typed in full width, or partly so" with scenarios {
  filled = with_results(bakes_sheet, "４．６ ＋８．９ －１．２ -0.8 ４.4 ０．３ ９．３ ５ｅ－１")
  expected = """
    The mean of the 8 results is 3.25.
    Estimates larger than ０．５ stand out: 3 of 7.

    Rank  Estimate  Size              Mask  Effect
       1     +7.10  ################  001   Heat
       2     +3.00  #######           010   Time
       3     +1.60  ####              011   Heat × Time (suspected)

    Best levels:
      Heat: 200 °C
      Time: short
      Rack: low or high

    The predicted result is 4.50. Run these levels to confirm it.
    """
  with_tool(() => {
    expect run_on(
      "advise",
      bakes.replace("trials 8", "trials ８"),
      filled,
      "--want ４．５ --line ０．５",
    ) == reported_as(expected)
  })
}

// Puts some of the characters in their full-width forms.
fn partly_wide(ascii: Str, edit rng: Rng) -> Text {
  ascii.bytes
    .map(c => {
      "{Char.of(u32(c) + if rng.chance(0.6) { 0xfee0 } else { 0 }) else panic("it's a character")}"
    })
    .join("")
}

// Most are sound, but some are out of range, and some aren't numbers.
fn random_number(edit rng: Rng) -> Text {
  parts: List<List<Text>> = [
    ["", "", "+", "-"],
    ["{rng.below(1000)}", "{rng.below(100)}.{rng.below(100)}", ".{rng.below(10)}", "0", "1.2.3"],
    ["", "", "", "e{rng.below(3)}", "E-{rng.below(3)}", "e+61", "E-400"],
  ]
  parts.map(choices => choices[rng.below(choices.size)]).join("")
}

test "a number means the same in any mix of widths" (seed: u32) with scenarios {
  var rng = random.new(seed)
  place = each("trials", "result", "want", "line")
  plain = if place == "trials" {
    each("8", "+008", "-8", "8.0", "12", "131072")
  } else {
    random_number(edit rng)
  }

  wide = partly_wide(plain, edit rng)
  with_tool(() => {
    [as_plain, as_wide] = [plain, wide].map(typed => {
      run_on(
        "advise",
        if place == "trials" { bakes.replace("trials 8", "trials {typed}") } else { bakes },
        with_results(
          bakes_sheet,
          "{if place == "result" { typed } else { "7" }} 90 -12 -8 44 3 93 5",
        ),
        "--want {if place == "want" { typed } else { "45" }} --line {if place == "line" { typed } else { "5" }}",
      )
    }) else panic("there are two")

    // A given line, and a result that isn't a number, are shown as typed.
    expect as_wide == CommandResult {
      exit_code: as_plain.exit_code,
      stdout: if place == "line" {
        as_plain.stdout.replace("than {plain}", "than {wide}")
      } else {
        as_plain.stdout
      },
      stderr: as_plain.stderr.replace("\"{plain}\"", "\"{wide}\""),
    }
  })
}

test "other forms of digits aren't numbers, and other cells and options aren't widened"
    with scenarios {
  with_tool(() => {
    for odd in ["1²", "①", "−1", "ー１", "１。５", "１，５"] {
      expect run_on("rank", bakes, bake_days.replace("52.1", odd))
        == refused(2, "sheet: line 2: the result has to be a number, and not \"{odd}\"")
    }

    expect run_on("rank", bakes, bake_days.replace("1,7,", "1,７,"))
      == refused(2, `sheet: line 2: the trial has to be from 1 to 8, and not "７"`)
    expect run_on("rank", bakes, bake_days.replace("1,7,200", "1,7,２００"))
      == refused(2, `sheet: line 2: Heat has to be "180 °C" or "200 °C", and not "２００ °C"`)
    expect run_command("sheet oven --seed １").exit_code == 2
    expect run_command("plan oven --effort １").exit_code == 2
  })
}

test "an ASCII minus before a full-width digit isn't taken for an option" with scenarios {
  with_tool(() => {
    expected = run_on("advise", bakes, bake_days, "--want -.5 --line 0").stdout
    expect run_on("advise", bakes, bake_days, "--want -．５ --line -０")
      == CommandResult { stdout: expected.replace("than 0", "than -０") }
    expect run_on("advise", bakes, bake_days, "--want -．８e＋６１")
      == refused(2, "--want has to be low, high, 0, or a number from 1e-60 to 1e60 in size")
  })
}
