// What it means for masks to keep a study's important effects apart, and why counting can show that
// none do. Nothing here is run.
part proofs/parity

import ./masks { Mask, TrialCount, max_trials }
import ./study { Pair, Study }

pub spec fn keeps_apart(study: Study, masks: [Mask]) -> Bool {
  masks.size == study.settings.size and are_apart(important_masks(study.pairs, masks), study.trials)
}

pub spec fn is_impossible(study: Study) -> Bool {
  every masks: List<Mask> { not keeps_apart(study, masks) }
}

// The settings' masks, and then the pairs'.
pub spec fn important_masks(pairs: [Pair], masks: [Mask]) -> [Mask] {
  masks + pairs.map(pair => mask_of_pair(pair, masks))
}

pub spec fn mask_of_pair(pair: Pair, masks: [Mask]) -> Mask {
  (masks.get(pair.first) else 0) ^ (masks.get(pair.second) else 0)
}

pub spec fn are_apart(masks: [Mask], trials: Int) -> Bool {
  opaque

  every j, mask in masks {
    0 < mask < trials and every i in 0..j { masks[i] != mask }
  }
}

pub proof fn one_more_apart(masks: [Mask], count: Int, trials: Int) {
  require 0 <= count < masks.size, are_apart(masks[..count], trials), 0 < masks[count] < trials
  claim if masks[..count].has(masks[count]) {
    not are_apart(masks, trials)
  } else {
    are_apart(masks[..count + 1], trials)
  }
}

pub proof fn pair_has_a_mask(study: Study, masks: [Mask], at: Int) {
  require masks.size == study.settings.size, 0 <= at < study.pairs.size

  spec all = important_masks(study.pairs, masks)

  require are_apart(all[..masks.size + at], study.trials)

  claim 0 < all[masks.size + at] < study.trials
  claim all[masks.size + at] == masks[study.pairs[at].first] ^ masks[study.pairs[at].second]

  (pair, earlier) = (study.pairs[at], all[..masks.size + at])
  xor_is_a_mask(earlier[pair.first], earlier[pair.second], study.trials)
}

proof fn xor_is_a_mask(a: Mask, b: Mask, trials: TrialCount) {
  require a < trials, b < trials, a != b
  claim 0 < (a ^ b) < trials by bits
}

pub spec fn partner_count(pairs: [Pair], setting: Int) -> Int {
  pairs.count(pair => pair.first == setting or pair.second == setting)
}

// An assignment leaves 0 or more masks spare. From four trials up, those and the settings with an
// even number of partners never come to just one or two.
pub proof fn counts_of_an_assignment(study: Study, partners: [List<Size>], masks: [Mask]) {
  require keeps_apart(study, masks), partners.size == masks.size
  require every i, others in partners { others.size == partner_count(study.pairs, i) }

  spec spare_masks = study.trials - 1 - study.settings.size - study.pairs.size
  spec left = partners.count(others => others.size % 2 == 0) + spare_masks
  claim spare_masks >= 0
  claim study.trials < 4 or (left != 1 and left != 2)

  taken = important_masks(study.pairs, masks)
  (even, unused) = (uncanceled(study.pairs, masks, masks.size), spare(taken, study.trials))
  taken_and_spare_are_all(taken, study.trials)
  uncanceled_are_counted(study, partners, masks, masks.size)
  if study.trials >= 4 {
    all_masks_cancel(study.trials)
    pairs_cancel_settings(study.pairs, masks)
    few_masks_never_cancel(even, unused, study.trials)
  }
}
