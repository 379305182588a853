import random
import ./samples { all_pairs, has_no_collision, study_of }

// Compares every effect with every other.
fn plain_confusion(study: Study, masks: [Mask]) -> Confusion {
  pair_masks = all_pairs(masks.size).map(((a, b)) => masks[a] ^ masks[b])
  sharing = pair_masks.map(mask => pair_masks.count(other => other == mask) - 1)
  Confusion {
    of_settings: pair_masks.count(mask => masks.has(mask)),
    of_suspected_pairs: study.pairs.sum(pair => {
      pair_masks.count(mask => mask == (masks[pair.first] ^ masks[pair.second])) - 1
    }),
    of_all_pairs: sharing.sum() / 2,
  }
}

test "moves a setting off the mask of a pair" {
  var work = 1000
  expect polish(study_of(8, 3), [1, 2, 3], edit work).confusion == Confusion {}
}

test "with no work, it only counts" {
  var work = 0
  expect polish(study_of(8, 3), [1, 2, 3], edit work)
    == Candidate { masks: [1, 2, 3], confusion: Confusion { of_settings: 3 } }
}

test "ends with no collision, no more confusion, and no move that would help" (seed: u32) {
  var rng = random.new(seed), work = Int.max_value()
  masks = rng.sample(List.filled_by(15, i => u16(i + 1)), rng.between(1, 9))
  var suspected = List<(Int, Int)>()
  for pair in rng.sample(all_pairs(masks.size), rng.below(8)) {
    if has_no_collision(study_of(16, masks.size, suspected + [pair]), masks) {
      suspected.push(pair)
    }
  }

  study = study_of(16, masks.size, suspected)
  polished = polish(study, masks, edit work)
  expect has_no_collision(study, polished.masks)
  expect polished.confusion == plain_confusion(study, polished.masks)
  expect polished.confusion <= plain_confusion(study, masks)
  for setting in 0..masks.size {
    var moved = copy polished.masks
    for mask in 1..16 {
      moved[setting] = u16(mask)
      expect not has_no_collision(study, moved)
        or plain_confusion(study, moved) >= polished.confusion
    }
  }
}
