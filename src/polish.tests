import random
import ./draws { Draws }
import ./reference_polish { reference_polish }
import ./samples {
  all_pairs, has_no_collision, random_masks, random_study, random_study_for, study_of,
}
import ./search { Searcher }
import ./study { Study }

// Compares every effect with every other.
fn plain_confusion(study: Study, masks: [Mask]) -> Confusion {
  pair_masks = all_pairs(masks.size).map(((a, b)) => masks[a] ^ masks[b])
  sharing = pair_masks.map(mask => pair_masks.count(other => other == mask) - 1)
  Confusion {
    of_settings: pair_masks.count(mask => masks.has(mask)),
    of_suspected_pairs: study.pairs.sum(pair => {
      pair_masks.count(mask => mask == (masks[pair.first] ^ masks[pair.second])) - 1
    }),
    of_all_pairs: sharing.sum() / 2,
  }
}

test "moves a setting off the mask of a pair" {
  var work = 1000
  expect polish(Problem(study_of(8, 3)), [1, 2, 3], edit work).confusion == Confusion {}
}

test "with no work, it only counts" {
  var work = 0
  expect polish(Problem(study_of(8, 3)), [1, 2, 3], edit work)
    == Candidate { masks: [1, 2, 3], confusion: Confusion { of_settings: 3 } }
}

test "ends with no collision, no more confusion, and no move that would help" (seed: u32) {
  var rng = random.new(seed), work = Int.max_value()
  masks = random_masks(16, rng.between(1, 9), edit rng)
  study = random_study_for(16, masks, rng.below(8), edit rng)
  polished = polish(Problem(study), masks, edit work)
  expect has_no_collision(study, polished.masks)
  expect polished.confusion == plain_confusion(study, polished.masks)
  expect polished.confusion <= plain_confusion(study, masks)
  for setting in 0..masks.size {
    var moved = copy polished.masks
    for mask in 1..16 {
      moved[setting] = u16(mask)
      expect not has_no_collision(study, moved)
        or plain_confusion(study, moved) >= polished.confusion
    }
  }
}

fn expect_reference_moves(study: Study, most_work: Int) {
  problem = Problem(study)
  var searcher = Searcher(problem, :nothing_more), draws = Draws(), search_work = 10_000
  :found(masks) = searcher.attempt(edit draws, edit search_work) else return
  var work = most_work, reference_work = most_work
  expect polish(problem, masks, edit work) == reference_polish(study, masks, edit reference_work)
  expect work == reference_work
}

test "matches the reference in its moves and its work" (seed: u32) {
  var rng = random.new(seed)
  study = random_study(each(2, 4, 16, 32, 64, 128, 256), edit rng)
  expect_reference_moves(study, each(rng.below(3000), Int.max_value()))
}

test "matches the reference with many settings" {
  var rng = random.new(1)
  (trials, settings) = each((64, 55), (128, 100), (128, 127), (512, 150), (1024, 600))
  pairs = rng.sample(all_pairs(settings), (trials - settings) / 8)
  expect_reference_moves(study_of(trials, settings, pairs), 3_000_000)
}
