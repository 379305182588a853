// Chooses a study's masks. The choice depends only on the study, so every command gets the same
// one.
import ./design { Design }
import ./draws { Draws }
import ./masks { Mask }
import ./polish { Confusion, polish }
import ./search { Goal, Problem, Searcher }
import ./study { Pair, Study }

pub type NoPlan = impossible | gave_up

// Each unit of effort allows a second or two of searching. The search only stops at a dead end, so
// a huge study can take much longer.
pub type Effort = Int where 1 <= it <= Int.max_value() / work_per_effort

const work_per_effort = 400_000_000
const shortest_attempt = 10_000

// Looking for a better assignment is optional, so it gets a small and fixed amount of work.
const improving_rounds = 60
const improving_work = 50_000_000
const improving_attempt = 50_000

pub fn plan(study: Study, effort: Effort = 1) -> Design {
  claim if succeeds { result.study == study }
  claim if fails :impossible { find_masks failed :impossible }

  masks = separate_every_pair(study) else separate_important_effects(study, effort)
  Design(study, masks) catch _ { panic("the search keeps the important effects apart") }
}

fn separate_important_effects(study: Study, effort: Effort) -> List<Mask> {
  problem = Problem(study)
  improve(problem, find_masks(problem, effort * work_per_effort))
}

// An unlucky early choice can cost a search far more than starting again would. So most attempts
// are short, and a few are long enough to show that there's no answer.
fn find_masks(problem: Problem, total_work: Int) -> List<Mask> {
  // Neither running out of work nor missing a higher goal is taken for impossible.
  claim if fails :impossible { Searcher.attempt returned :impossible }
  claim before Searcher.new(_, goal) { goal == :nothing_more }

  var draws = Draws(), work_left = total_work, attempt = 0
  var searcher = Searcher(problem, :nothing_more)
  while work_left > 0 {
    attempt += 1

    // Each length of attempt is four times the last, and a quarter as common.
    length = shortest_attempt << (attempt.trailing_zeros() / 2 * 2)
    var work = min(length, work_left)
    work_left -= work
    match searcher.attempt(edit draws, edit work) {
      :found(masks) => return masks
      :impossible => fail NoPlan.impossible
      :unfinished => work_left += work  // It may have gone past 0.
    }
  }

  fail NoPlan.gave_up
}

// With trials to spare, every pair can have its own mask, and nothing is better than that.
fn separate_every_pair(study: Study) -> List<Mask>? {
  count = study.settings.size
  if count * (count + 1) / 2 >= study.trials { return none }
  var pairs = List<Pair>(), draws = Draws()
  for second in 0..count {
    for first in 0..second { pairs.push(Pair { first, second }) }
  }

  widened = Problem(Study { ..study, pairs })

  // Odd masks go first, as they also keep each pair apart from every three settings.
  for goal in [Goal.odd_masks, Goal.nothing_more] {
    var searcher = Searcher(widened, goal), work = improving_attempt
    if searcher.attempt(edit draws, edit work) is :found(masks) { return masks }
  }

  none
}

// Returns the least confused of many polished assignments, or `first` if none is better.
fn improve(problem: Problem, first: [Mask]) -> List<Mask> {
  var draws = Draws(), work_left = improving_work, no_work = 0
  var best = polish(problem, first, edit no_work)
  var searchers = Goal.all.map(goal => Searcher(problem, goal)), is_possible = [true; 3]
  for _ in 0..improving_rounds {
    for i, edit searcher in searchers {
      if not is_possible[i] { continue }
      if work_left <= 0 or best.confusion == Confusion {} { return best.masks }
      var work = improving_attempt
      outcome = searcher.attempt(edit draws, edit work)
      work_left -= improving_attempt - work
      match outcome {
        :found(masks) => {
          candidate = polish(problem, masks, edit work_left)
          if candidate.confusion < best.confusion { best = candidate }
        }
        :impossible => is_possible[i] = false
        :unfinished => {}
      }
    }
  }

  best.masks
}
