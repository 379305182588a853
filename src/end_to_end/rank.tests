// `rank`, and the small sheets that it refuses. main.tests has the large ones.
import server/scenarios { CommandResult, run_command, write_file }
import ./studies { four_settings, oven, oven_results, two_days, two_settings }
import ./tool { refused, run_on, with_tool }

test "rank finds the effects, and lists what each could be confused with" with scenarios {
  expected = """
    The mean of the 8 results is 50.0.

    Rank  Estimate  Size              Mask  Effect
       1     +10.0  ################  001   Heat
       2      -4.0  ######            100   Fan
       3      +2.0  ###               011   Heat × Time (suspected)
                                              or Fan × Rack
       4       0.0                    010   Time
       5       0.0                    101   Heat × Fan
                                              or Time × Rack
       6       0.0                    110   Heat × Rack
                                              or Time × Fan
       7       0.0                    111   Rack

    An estimate is the mean result where its effect is high, less the mean where it's low.
    A pair is high where its two settings are both high or both low.
    The trials can't tell apart the effects that are joined by "or", as they share a mask.
    Interactions of three or more settings aren't listed.

    """
  with_tool(() => {
    write_file("results", oven_results)
    expect run_command("rank oven results") == CommandResult { stdout: expected }
  })
}

test "rank refuses a sheet with no results" with scenarios {
  with_tool(() => {
    write_file("blank", run_command("sheet oven").stdout)
    expect run_command("rank oven blank") == refused(2, "blank: line 2: the result is missing")
  })
}

test "a result of 1e-400 is refused as too small" with scenarios {
  filled = """
    run,trial,Heat,Time,result
    1,1,high,high,1
    2,4,low,low,3
    3,2,low,high,1e-400
    4,3,high,low,2

    """
  with_tool(() => {
    expect run_on("rank", two_settings, filled)
      == refused(2, "sheet: line 4: the result is too large or too small")
  })
}

test "a row with only a note is refused" with scenarios {
  with_tool(() => {
    expect run_on("rank", four_settings, "{two_days},,,,,,,Checked by Sato\n")
      == refused(2, `sheet: line 10: the trial has to be from 1 to 8, and not ""`)
  })
}
