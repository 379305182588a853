// `rank`, and the small sheets that it refuses. main.tests has the large ones.
import server/scenarios { CommandResult, run_command, write_file }
import ./studies { four_settings, oven, oven_results, two_days, two_settings }
import ./tool { refused, reported_as, run_on, with_tool }

test "rank finds the effects, and lists what each could be confused with" with scenarios {
  expected = """
    The mean of the 8 results is 50.0.

    Rank  Estimate  Size              Mask  Effect
       1     +10.0  ################  001   Heat
       2      -4.0  ######            100   Fan
       3      +2.0  ###               011   Heat × Time (suspected)
                                              or Fan × Rack
       4       0.0                    010   Time
       5       0.0                    101   Heat × Fan
                                              or Time × Rack
       6       0.0                    110   Heat × Rack
                                              or Time × Fan
       7       0.0                    111   Rack

    An estimate is the mean result where its effect is high, less the mean where it's low.
    A pair is high where its two settings are both high or both low.
    The trials can't tell apart the effects that are joined by "or", as they share a mask.
    Interactions of three or more settings aren't listed.

    """
  with_tool(() => {
    write_file("results", oven_results)
    expect run_command("rank oven results") == CommandResult { stdout: expected }
  })
}

test "a sheet can have moved columns, other capitals, spaces and no run column" with scenarios {
  filled = """
    \u{feff} result,GATE,trial,Heat ,Time,Rack
    13.5,low,5,high,high,low
     7.4,LOW,8,Low ,low,low
    14.2,high,1,high,high,high
     12.6,LOW,3,High ,low,high
    9.1,low,2,low,high,high
     12.9,HIGH,7,High ,low,low
    8.8,high,4,low,low,high
     8.3,HIGH,6,Low ,high,low
    """
  expected = """
    The mean of the 8 results is 10.85.

    Rank  Estimate  Size              Mask  Effect
       1     +4.90  ################  001   Heat
       2     +0.85  ###               010   Time
       3     +0.65  ##                100   Rack
       4     -0.45  #                 101   Heat × Rack
                                              or Time × Gate
       5     +0.40  #                 111   Gate
       6     +0.25  #                 011   Heat × Time
                                              or Rack × Gate
       7     +0.10                    110   Heat × Gate
                                              or Time × Rack
    """
  with_tool(() => {
    expect run_on("rank", four_settings, filled.replace("\n", "\r\n")) == reported_as(expected)
  })
}

test "rank refuses a sheet with no results" with scenarios {
  with_tool(() => {
    write_file("blank", run_command("sheet oven").stdout)
    expect run_command("rank oven blank") == refused(2, "blank: line 2: the result is missing")
  })
}

test "rank refuses a study whose pairs share a mask on the sheet" with scenarios {
  study = "{four_settings}pair Heat * Time\npair Rack * Gate\n"
  filled = """
    run,trial,Heat,Time,Rack,Gate,result
    1,5,high,high,low,low,13.5
    2,8,low,low,low,low,7.4
    3,1,high,high,high,high,14.2
    4,3,high,low,high,low,12.6
    5,2,low,high,high,low,9.1
    6,7,high,low,low,high,12.9
    7,4,low,low,high,high,8.8
    8,6,low,high,low,high,8.3
    """
  with_tool(() => {
    expect run_on("rank", study, filled) == refused(
      2,
      `sheet: these trials can't tell "Heat × Time" from "Rack × Gate", and the study names both`,
    )
  })
}

test "a result of 1e-400 is refused as too small" with scenarios {
  filled = """
    run,trial,Heat,Time,result
    1,1,high,high,1
    2,4,low,low,3
    3,2,low,high,1e-400
    4,3,high,low,2

    """
  with_tool(() => {
    expect run_on("rank", two_settings, filled)
      == refused(2, "sheet: line 4: the result is too large or too small")
  })
}

test "a row with only a note is refused" with scenarios {
  with_tool(() => {
    expect run_on("rank", four_settings, "{two_days},,,,,,,Checked by Sato\n")
      == refused(2, `sheet: line 10: the trial has to be from 1 to 8, and not ""`)
  })
}
