// The command line. This is the only module that reads files or prints.
import cli
import io
import system
import ./advice { Advice, Request }
import ./advice_report { write_advice }
import ./design { Design }
import ./experiment { Experiment }
import ./filled_sheet { SheetReader }
import ./keep
import ./page { Height }
import ./plan_report { write_plan }
import ./planner { Effort }
import ./ranking { Ranking }
import ./ranking_report { write_ranking }
import ./sheet
import ./study { Study }

// Plans a two-level experiment with few trials and many settings, and ranks what it finds.
type Command =
  | plan(study: cli.File, PlanOptions)    // show the masks, and which effects share them
  | sheet(study: cli.File, SheetOptions)  // print a shuffled run sheet, as CSV
  // rank the effects, from a sheet with its results
  | rank(study: cli.File, sheet: cli.File, RankOptions)
  // say which effects stand out, and which levels to run
  | advise(study: cli.File, sheet: cli.File, AdviseOptions)

data PlanOptions {
  effort: Effort = 1,  // search N times as long before giving up
}

data SheetOptions {
  effort: Effort = 1,  // search N times as long before giving up
  seed: Int?,          // shuffle the same way as an earlier sheet
}

data RankOptions {
  height: Height?,  // show only the first ranks that fit in N lines
}

// With `AnyText`, a value such as -５ isn't taken for an option.
data AdviseOptions {
  want: cli.AnyText,  // aim for the lowest result, the highest, or the nearest to NUMBER
  line: cli.AnyText?,  // let estimates larger than this stand out, in place of judging the noise
  keep: List<cli.AnyText>,  // hold a setting at a level, as in "Gate | wide"
}

Command is cli.Cli
PlanOptions is cli.Cli
SheetOptions is cli.Cli
RankOptions is cli.Cli

AdviseOptions is cli.Cli {
  want as "--want low|high|NUMBER", line as "--line NUMBER", keep as "--keep NAME|LEVEL"
}

table Exit    | code: u8 {
  impossible  | 1
  bad_input   | 2
  output_lost | 3
  gave_up     | 4
}

data Failure { exit: Exit, message: Text }

fn bad_file(file: cli.File, message: Str) -> Failure {
  Failure { exit: :bad_input, message: "{file.text()}: {message}" }
}

fn read_text(file: cli.File) -> Text {
  io.read_text(file.path()) catch e {
    if e.reason is :not_utf8 { fail bad_file(file, "it has to be saved as UTF-8") }
    fail Failure { exit: :bad_input, message: "{e.unquoted()}" }
  }
}

fn read_study(file: cli.File) -> Study {
  text = read_text(file)
  Study.parse(text) catch e { fail bad_file(file, e.message) }
}

const piece_size = 64 * 1024

// Returns none unless it's a large file with nothing wrong in it. Reading it whole then says what
// the trouble is, or tries again if the file was changed meanwhile.
fn read_in_pieces(study: Study, path: Path) -> Experiment? {
  {
    stat = try io.stat(path)
    if stat.kind != :file or stat.size <= piece_size { return none }
    file = io.open(path)
    file.fail_if_changed(() => {
      var reader = SheetReader(study), buffer = List.filled(piece_size, u8(0)), at = 0
      loop {
        size = file.read_at(at, edit buffer)
        is_last = size < buffer.size
        end = if is_last { size } else { buffer.find_last('\n').map(last => last + 1) else 0 }
        reader.add(try buffer[..end].utf8())
        if is_last { return reader.finish() }
        if end == 0 { buffer.grow_to(2 * size, 0) }
        at += end
      }
    })
  } catch _ {
    none
  }
}

fn read_experiment(study: Study, file: cli.File) -> Experiment {
  if read_in_pieces(study, file.path()) is some(experiment) { return experiment }
  text = read_text(file)
  filled_sheet.read(study, text) catch e { fail bad_file(file, e.message) }
}

fn plan(study: Study, effort: Effort) -> Design {
  planner.plan(study, effort) catch reason {
    subject = study.summary()
    fail match reason {
      :impossible => Failure {
        exit: :impossible,
        message: "{study.trials} trials can't keep {subject} apart. Add trials or drop some",
      }
      :gave_up => Failure {
        exit: :gave_up,
        message: "gave up on keeping {subject} apart, though it may be possible. "
          + "Add trials, drop some, or raise --effort",
      }
    }
  }
}

fn new_seed() -> Int {
  seed = Random.below(1_000_000_000)
  io.print_error("To print this order again, add --seed {seed}")
  seed
}

// What to print. Nothing is printed until all of the input has been checked.
type Answer =
  | plan(Design)
  | sheet(Design, seed: Int)
  | ranking(Experiment, Ranking, Height?)
  | advice(Experiment, Ranking, Advice)

fn advise(study: cli.File, filled: cli.File, options: AdviseOptions) -> Answer {
  request = Request.parse(options.want.text(), options.line.map(typed => typed.text()))
  experiment = read_experiment(read_study(study), filled)
  kept = keep.kept_levels(experiment.design.study, options.keep.map(typed => typed.text()))
  ranked = ranking.rank(experiment)
  advised = advice.advise(experiment.design, ranked, request, kept)
  :advice(experiment, ranked, advised)
}

fn run(command: Command) -> Answer {
  match command {
    :plan(study, options) => :plan(plan(read_study(study), options.effort))
    :sheet(study, options) => {
      design = plan(read_study(study), options.effort)
      :sheet(design, options.seed else new_seed())
    }
    :rank(study, filled, options) => {
      experiment = read_experiment(read_study(study), filled)
      ranked = ranking.rank(experiment)
      :ranking(experiment, ranked, options.height)
    }
    :advise(study, filled, options) => advise(study, filled, options) catch advice.Refusal(e) {
      fail Failure { exit: :bad_input, message: e.message }
    }
  }
}

fn print(answer: Answer, write: fn([u8]) fails io.Error) {
  match answer {
    :plan(design) => write_plan(design, write)
    :sheet(design, seed) => sheet.write_blank_sheet(design, seed, write)
    :ranking(experiment, ranked, height) =>
      write_ranking(experiment.design, ranked, experiment.extra_columns, height, write)
    :advice(experiment, ranked, advised) =>
      write_advice(experiment.design, ranked, advised, experiment.extra_columns, write)
  }
}

fn stop(exit: Exit, message: Str) -> u8 {
  io.report(exit.code, "fewtrials: {system.unquoted_line(message)}")
}

pub fn main() -> u8 {
  command = cli.read<Command>("fewtrials") catch e { return cli.report(e) }
  answer = run(command) catch e { return stop(e.exit, e.message) }
  io.with_stdout(write => print(answer, write)) catch e {
    return stop(:output_lost, "the output is incomplete: {e.text()}")
  }

  0
}
