// Chooses a study's masks. The choice depends only on the study, so every command gets the same
// one.
import random
import ./design { Design }
import ./masks { Mask }
import ./search { search }
import ./study { Study }

pub type NoPlan = impossible | gave_up

// Each unit of effort allows a second or two of searching.
pub type Effort = Int where 1 <= it <= Int.max_value() / work_per_effort

const work_per_effort = 400_000_000
const shortest_attempt = 10_000

pub fn plan(study: Study, effort: Effort = 1) -> Design {
  claim if succeeds { result.study == study }

  masks = find_masks(study, effort * work_per_effort)
  Design(study, masks) catch _ { panic("the search keeps the important effects apart") }
}

// An unlucky early choice can cost a search far more than starting again would. So most attempts
// are short, and a few are long enough to show that there's no answer.
fn find_masks(study: Study, total_work: Int) -> List<Mask> {
  var rng = random.new(1), work_left = total_work, attempt = 0
  while work_left > 0 {
    attempt += 1

    // Each length of attempt is four times the last, and a quarter as common.
    length = shortest_attempt << (attempt.trailing_zeros() / 2 * 2)
    var work = min(length, work_left)
    work_left -= work
    match search(study, edit rng, edit work) {
      :found(masks) => return masks
      :impossible => fail NoPlan.impossible
      :unfinished => work_left += work  // It may have gone past 0.
    }
  }

  fail NoPlan.gave_up
}
