// Why each mask that the proved search passes over is a dead end.
part of proved_search

proof fn no_next_mask(study: Study, placed: [Mask]) {
  require placed.size < study.settings.size
  require every next in 1..study.trials { is_dead_end(study, placed + [u16(next)]) }
  claim is_dead_end(study, placed)

  prove every masks: List<Mask> {
    if placed.is_prefix_of(masks) and keeps_apart(study, masks) { false }
  } by {
    next = masks[placed.size]
    prove important_masks(study.pairs, masks)[placed.size] == next
    prove is_dead_end(study, placed + [u16(Int(next))])
    prove (placed + [next]).is_prefix_of(masks)
  }
}

proof fn collision_is_dead_end(study: Study, placed: [Mask], mask: Mask) {
  require is_taken(study, placed, mask) or any partner: Mask {
    is_partner(study, placed, partner) and is_taken(study, placed, mask ^ partner)
  }

  claim is_dead_end(study, placed + [mask])

  prove every masks: List<Mask> {
    if (placed + [mask]).is_prefix_of(masks) and keeps_apart(study, masks) { false }
  } by {
    prove masks[placed.size] == mask and placed == masks[..placed.size]
    later_effect_is_free(study, masks, placed, placed.size)
    prove every at, pair in study.pairs {
      if pair.second == placed.size { not is_taken(study, placed, mask ^ placed[pair.first]) }
    } by {
      later_effect_is_free(study, masks, placed, masks.size + at)
    }
  }
}

proof fn later_effect_is_free(study: Study, masks: [Mask], placed: [Mask], at: Int) {
  spec all = important_masks(study.pairs, masks)

  require keeps_apart(study, masks), placed.is_prefix_of(masks), placed.size <= at < all.size
  require at < masks.size or study.pairs[at - masks.size].second >= placed.size

  claim not is_taken(study, placed, all[at])

  prove every i, mask in placed { all[i] == mask }
  prove every i, pair in study.pairs {
    if pair.second < placed.size { all[masks.size + i] == mask_of_pair(pair, placed) }
  }
}

// XORs `change` into a mask that's low in the trial.
spec fn relabeled(mask: Mask, change: Mask, trial: Trial) -> Mask {
  opaque

  if is_high(mask, trial) { mask } else { mask ^ change }
}

// If a trial has every placed setting high, and both `mask` and `failed` low, then relabeling turns
// an assignment that goes on with the one into an assignment that goes on with the other.
proof fn relabeled_is_dead_end(
  study: Study,
  placed: [Mask],
  mask: Mask,
  failed: Mask,
  trial: Trial,
) {
  require every other in placed { is_high(other, trial) }
  require not is_high(mask, trial),
    not is_high(failed, trial),
    mask < study.trials,
    failed < study.trials
  require is_dead_end(study, placed + [failed])
  claim is_dead_end(study, placed + [mask])

  change = mask ^ failed
  xor_is_interaction(mask, failed, trial)
  prove change < study.trials and mask ^ change == failed by bits
  prove every masks: List<Mask> {
    if (placed + [mask]).is_prefix_of(masks) and keeps_apart(study, masks) { false }
  } by {
    others = masks.map(own => relabeled(own, change, trial))
    relabeling_keeps_apart(study, masks, others, change, trial)
    prove every i, own in placed { masks[i] == own and others[i] == own }
    prove masks[placed.size] == mask and others[placed.size] == failed
    prove (placed + [failed]).is_prefix_of(others)
  }
}

proof fn relabeling_keeps_apart(
  study: Study,
  masks: [Mask],
  others: [Mask],
  change: Mask,
  trial: Trial,
) {
  require keeps_apart(study, masks), change < study.trials, is_high(change, trial)
  require others == masks.map(own => relabeled(own, change, trial))
  claim keeps_apart(study, others)

  (before, after) = (important_masks(study.pairs, masks), important_masks(study.pairs, others))
  prove every pair in study.pairs {
    mask_of_pair(pair, others) == relabeled(mask_of_pair(pair, masks), change, trial)
  } by {
    relabeling_keeps_xor(masks[pair.first], masks[pair.second], change, trial)
  }

  prove every i, mask in after { mask == relabeled(before[i], change, trial) }
  prove every i, mask in after {
    0 < mask < study.trials and relabeled(mask, change, trial) == before[i]
  } by {
    relabeling_undoes_itself(before[i], change, trial, study.trials)
  }
}

proof fn relabeling_keeps_xor(a: Mask, b: Mask, change: Mask, trial: Trial) {
  claim relabeled(a ^ b, change, trial)
    == relabeled(a, change, trial) ^ relabeled(b, change, trial) by bits
}

proof fn relabeling_undoes_itself(mask: Mask, change: Mask, trial: Trial, trials: TrialCount) {
  require 0 < mask < trials, change < trials, is_high(change, trial)
  claim 0 < relabeled(mask, change, trial) < trials by bits
  claim relabeled(relabeled(mask, change, trial), change, trial) == mask by bits
}
