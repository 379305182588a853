// `sheet`, and the blank sheet that it prints.
import server/scenarios { CommandResult, run_command, write_file }
import ./studies { oven }
import ./studies { lids, lids_results }
import ./tool { run_on, with_tool }

test "sheet prints the trials in a shuffled order" with scenarios {
  expected = """
    run,trial,Heat,Time,Fan,Rack,result
    1,5,200 °C,long,off,low,
    2,8,180 °C,short,off,low,
    3,1,200 °C,long,on,high,
    4,3,200 °C,short,on,low,
    5,2,180 °C,long,on,low,
    6,7,200 °C,short,off,high,
    7,4,180 °C,short,on,high,
    8,6,180 °C,long,off,high,

    """
  with_tool(() => {
    expect run_command("sheet oven --seed 1") == CommandResult { stdout: "\u{feff}{expected}" }
  })
}

// README.md relies on this.
test "the lids results are on the sheet of seed 7" with scenarios {
  lines = lids_results.utf8_lossy().lines().map(line => "{line}")
  stdout = "\u{feff}{lines[0]}\n" + lines[1..].map(line => "{line.cut_last(',').0},\n").join("")
  with_tool(() => {
    write_file("study", lids)
    expect run_command("sheet study --seed 7") == CommandResult { stdout }
  })
}

test "with no seed, sheet says how to get the same order again" with scenarios {
  with_tool(() => {
    first = run_command("sheet oven")
    option = first.stderr.trim().trim_prefix("To print this order again, add ")
    expect run_command("sheet oven {option}") == CommandResult { stdout: first.stdout }
  })
}

test "a row with a negative level ends in a bare comma, where a result can be typed"
    with scenarios {
  expected = """
    run,trial,Chiller,Fan,result
    1,1,5,on,
    2,4,"-5","off",
    3,2,"-5","on",
    4,3,5,off,

    """
  study = "trials 4\nsetting Chiller | -5 | 5\nsetting Fan | off | on\n"
  with_tool(() => {
    write_file("study", study)
    expect run_command("sheet study --seed 1") == CommandResult { stdout: expected }
    ranked = run_on("rank", study, expected.replace(",\n", ",7\n"))
    expect ranked.stdout.starts_with("The mean of the 4 results is 7.00.")

    // Sheets used to be printed with "" there.
    earlier = expected.replace("\",\n", "\",\"7\"\n").replace(",\n", ",7\n")
    expect run_on("rank", study, earlier) == ranked
  })
}

test "an amount in yen, or a date with an era's initial, has no mark" with scenarios {
  study = """
    trials 4
    setting Price | ¥100 | ¥200
    setting Made | R6.1.2 | H30/4/1
    setting Lot | 007 | new
    """
  expected = """
    run,trial,Price,Made,Lot,result
    1,1,¥200,H30/4/1,new,
    2,4,¥100,R6.1.2,new,
    3,2,¥100,H30/4/1,"'007",
    4,3,¥200,R6.1.2,"'007",

    """
  with_tool(() => {
    write_file("study", study)
    expect run_command("sheet study --seed 1") == CommandResult { stdout: "\u{feff}{expected}" }
  })
}
