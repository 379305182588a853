// Runs the real main on a simulated machine. The other files in this folder each test one topic
// that way, or hold what several topics share.
import server/scenarios { CommandResult, run_command, write_file }
import ../main
import ./studies { oven }

pub fn with_tool(scene: fn()) {
  scenarios.run(main.main, autostart: false, files: [("oven", oven)], scene)
}

// Runs `rank` or `advise` on these two files.
pub fn run_on(command: Str, study: Str, sheet_text: [u8], options: Str = "") -> CommandResult {
  write_file("study", study)
  write_file("sheet", sheet_text)
  run_command("{command} study sheet {options}")
}

pub fn refused(exit_code: u8, message: Str) -> CommandResult {
  CommandResult { exit_code, stderr: "fewtrials: {message}\n" }
}

// A whole ranking or advice, given all that comes before its footnotes.
pub fn reported_as(top: Str) -> CommandResult {
  stdout = """
    {top}

    An estimate is the mean result where its effect is high, less the mean where it's low.
    A pair is high where its two settings are both high or both low.
    The trials can't tell apart the effects that are joined by "or", as they share a mask.
    Interactions of three or more settings aren't listed.

    """
  CommandResult { stdout }
}
