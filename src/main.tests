// Reading a large sheet in pieces. The other tests of the whole command are in end_to_end/.
import server/scenarios { CommandResult, run_command, write_file }
import ./end_to_end/studies { oven, oven_results }
import ./end_to_end/tool { refused, with_tool }

test "a sheet that's read in pieces ranks as one that's read whole" with scenarios {
  // One row's note is longer than a piece, and the others' have line breaks.
  var long = ""
  for i, line in oven_results.lines() {
    long.add("{line},\"{if i == 3 { "é".repeat(50_000) } else { "note\n".repeat(500 * i) }}\"\n")
  }

  with_tool(() => {
    write_file("results", oven_results)
    write_file("long", long)
    named = "Column 8 isn't in the study. If it's a setting, add it to see its pairs."
    stdout = run_command("rank oven results").stdout.replace("\nRank", "{named}\n\nRank")
    expect run_command("rank oven long") == CommandResult { stdout }

    // Reading it whole would hide a failure to read it in pieces.
    expect read_in_pieces(Study.parse(oven), "long") is not none

    write_file("long", concat([long, "9,9", [u8(0xff)]]))
    expect run_command("rank oven long") == refused(2, "long: it has to be saved as UTF-8")
  })
}

// The oven's study with 4,096 trials, and the lines of its filled sheet. Each line has 64 bytes, so
// a piece has 1,024 of them. Trial n is on line n + 1.
fn long_study() -> Text { oven.replace("trials 8", "trials 4096") }

fn long_sheet(quote: Str, ending: Str) -> List<Text> {
  rows = oven_results.lines()[1..].map(line => line.split(',').list()).sorted_by(row => row[1])
  cells = ["trial,Heat,Time,Fan,Rack,result"]
    + List.filled_by(4096, i => "{i + 1},{rows[i % 8][2..].join(",")}")
  cells.map(line => {
    "{line},{quote}{" ".repeat(63 - line.size - 2 * quote.size - ending.size)}{quote}{ending}"
  })
}

test "a large sheet is read in pieces, wherever they end" with scenarios {
  lines = long_sheet(each("", "\""), each("\n", "\r\n"))
  study = Study.parse(long_study())
  whole = filled_sheet.read(study, lines.join(""))
  with_tool(() => {
    // Blank lines move the end of the first piece through a line ending, and into a character.
    for blanks in [0, 1, 2, 54, 63] {
      write_file("long", "\n".repeat(blanks) + lines.join("").trim_end())
      expect read_in_pieces(study, "long") == whole
    }

    write_file("long", lines.join("") + "\n".repeat(piece_size - 64))
    expect read_in_pieces(study, "long") == whole
  })
}

test "a large sheet with a missing, repeated or altered trial is refused" with scenarios {
  set_time_limit(120s)
  (quote, ending) = each(("", "\n"), ("\"", "\r\n"))
  lines = long_sheet(quote, ending)
  with_tool(() => {
    write_file("oven", long_study())
    for trial in [1, 1023, 1024, 2500, 4096] {
      (before, own, after) = (lines[..trial].join(""), lines[trial], lines[trial + 1..].join(""))
      write_file("long", before + after)
      expect run_command("rank oven long") == refused(2, "long: trial {trial} is missing")

      write_file("long", before + own + after + own.trim_end())
      expect run_command("rank oven long")
        == refused(2, "long: line 4098: trial {trial} is already on line {trial + 1}")

      altered = if own.contains(",on,") {
        own.replace(",on,", ",off,")
      } else {
        own.replace(",off,", ",on,")
      }

      write_file("long", before + altered + after)
      expect run_command("rank oven long") == refused(
        2,
        "long: line {trial + 1}: Fan isn't at the level that was planned for trial {trial}",
      )
    }
  })
}
