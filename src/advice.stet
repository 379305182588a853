// What stands out in an experiment, and which levels to run next.
import ./choices { Goal, max_settings }
import ./design { Design }
import ./noise
import ./number { Number }
import ./prediction { Best, Term }
import ./ranking { Estimate, Ranking, is_largest_first }
import ./unit { Unit, Units }

pub type Want = low | high | near(Number)

pub data Request { want: Want, line: Number? }

pub data Refusal { message: Text }

pub type Line = given(Number) | worked_out(Units)

// The first `standing_out` estimates of the ranking are above the line.
pub data Advice { line: Line, standing_out: Size, best: Best }

pub fn Request.parse(want: Str, line: Text?) -> Request {
  Request {
    want: parse_want(want),
    line: if line is some(text) { some(parse_line(text)) } else { none },
  }
}

fn parse_want(text: Str) -> Want {
  if text == "low" { return :low }
  if text == "high" { return :high }
  if Number.parse(text) is some(target) { return :near(target) }
  fail Refusal { message: "--want has to be low, high, 0, or a number from 1e-60 to 1e60 in size" }
}

fn parse_line(text: Str) -> Number {
  if Number.parse(text) is some(line) and not line.is_negative() { return line }
  fail Refusal { message: "--line has to be 0, or a number from 1e-60 to 1e60" }
}

// `kept` has an item for each setting, which is true if it's kept high.
pub fn advise(design: Design, ranking: Ranking, request: Request, kept: [Bool?]) -> Advice {
  proved require is_largest_first(ranking.estimates)
  claim if succeeds and request.line is some(given) { result.line == :given(given) }
  claim if succeeds {
    every i, estimate in ranking.estimates {
      (i < result.standing_out) == noise.is_above(estimate, result.line.in_units(ranking.unit))
    }
  }

  claim if succeeds {
    used = used_terms(design, ranking.estimates[..result.standing_out])
    prediction.is_best(result.best, ranking.mean, used, kept, request.want.goal(ranking.unit))
  }

  line = line_for(request, ranking)
  standing_out = noise.count_above(ranking, line.in_units(ranking.unit))
  terms = used_terms(design, ranking.estimates[..standing_out])
  best = prediction.best_levels(
    ranking.mean,
    terms,
    kept,
    request.want.goal(ranking.unit),
  ) catch e {
    fail Refusal {
      message: "there are {e.count} settings to choose, and the most is {max_settings}. "
        + "Raise --line, or keep some with --keep",
    }
  }

  Advice { line, standing_out, best }
}

fn line_for(request: Request, ranking: Ranking) -> Line {
  if request.line is some(given) { return :given(given) }
  units = noise.work_out_line(ranking) catch e {
    why: Text = match e {
      :too_few_trials => "there are fewer than {noise.min_trials} trials"
      :no_noise => "too many estimates are 0"
    }

    fail Refusal { message: "the noise can't be judged, as {why}. Give --line" }
  }

  :worked_out(units)
}

fn Line.in_units(self, unit: Unit) -> Units {
  match self {
    :given(given) => given.in_units(unit)
    :worked_out(units) => units
  }
}

fn Want.goal(self, unit: Unit) -> Goal {
  match self {
    :low => :lowest
    :high => :highest
    :near(target) => :nearest(target.in_units(unit))
  }
}

fn used_terms(design: Design, standing_out: [Estimate]) -> List<Term> {
  claim every highs: List<Bool> {
    prediction.predicted(0, result, highs)
      == standing_out.sum(estimate => share(estimate, design, highs))
  }

  standing_out.filter_map(estimate => {
    design.important_effect(estimate.mask).map(effect => Term { effect, half: estimate.change / 2 })
  })
}

// What an estimate that stands out adds to the prediction for some levels.
spec fn share(estimate: Estimate, design: Design, highs: [Bool]) -> Int {
  effect = design.important_effect(estimate.mask) else return 0
  half = estimate.change / 2
  if prediction.is_high_with(effect, highs) { half } else { -half }
}
