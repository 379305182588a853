// A slow search that's proved to miss no assignment. The tests hold the real search's "impossible"
// against it, so it shares none of that code. It places the settings in order, and has no groups,
// no span and no counting.
part proofs/dead_ends

import ./assignment { important_masks, is_impossible, keeps_apart, mask_of_pair }
import ./masks { Mask, Trial, TrialCount, is_high, xor_is_interaction }
import ./study { Study }

pub fn find_assignment(study: Study) -> List<Mask>? {
  claim if result is none { is_impossible(study) }

  complete(study, [])
}

// No assignment begins with these masks.
spec fn is_dead_end(study: Study, placed: [Mask]) -> Bool {
  opaque

  every masks: List<Mask> {
    not (placed.is_prefix_of(masks) and keeps_apart(study, masks))
  }
}

fn complete(study: Study, placed: [Mask]) -> List<Mask>? {
  claim if result is none { is_dead_end(study, placed) }

  if placed.size >= study.settings.size { return copy placed }
  taken = taken_masks(study, placed)
  partners = partners_masks(study, placed)
  trials = trials_with_all_high(study, placed)
  var failed = List<Mask>()
  for number in 1..study.trials {
    invariant every earlier in 1..number { is_dead_end(study, placed + [u16(earlier)]) }
    invariant every other in failed { other < number and is_dead_end(study, placed + [other]) }

    mask = u16(number)
    if taken[mask] or partners.any(partner => taken[mask ^ partner]) {
      proof collision_is_dead_end(study, placed, mask)
      continue
    }

    if failed.first_where(other => are_both_low(trials, mask, other)) is some(other) {
      prove every trial in trials {
        if not is_high(mask, trial) and not is_high(other, trial) {
          is_dead_end(study, placed + [mask])
        }
      } by {
        relabeled_is_dead_end(study, placed, mask, other, trial)
      }

      continue
    }

    if complete(study, placed + [mask]) is some(masks) { return masks }
    failed.push(mask)
  }

  proof no_next_mask(study, placed)
  none
}

// A placed setting has this mask, or a suspected pair of placed settings does.
spec fn is_taken(study: Study, placed: [Mask], mask: Mask) -> Bool {
  placed.has(mask) or any pair in study.pairs {
    pair.second < placed.size and mask_of_pair(pair, placed) == mask
  }
}

fn taken_masks(study: Study, placed: [Mask]) -> List<Bool> {
  claim every mask: Mask {
    if result.get(mask) == true { is_taken(study, placed, mask) }
  }

  var taken = List.filled(study.trials, false)
  for mask in placed { taken[mask] = true }
  for pair in study.pairs {
    if pair.second < placed.size { taken[placed[pair.first] ^ placed[pair.second]] = true }
  }

  taken
}

// A partner of the next setting has this mask.
spec fn is_partner(study: Study, placed: [Mask], mask: Mask) -> Bool {
  any pair in study.pairs { pair.second == placed.size and placed[pair.first] == mask }
}

fn partners_masks(study: Study, placed: [Mask]) -> List<Mask> {
  claim every mask in result { is_partner(study, placed, mask) }

  var masks = List<Mask>()
  for pair in study.pairs {
    if pair.second == placed.size { masks.push(placed[pair.first]) }
  }

  masks
}

fn trials_with_all_high(study: Study, placed: [Mask]) -> List<Trial> {
  claim every trial in result {
    every mask in placed { is_high(mask, trial) }
  }

  List
    .filled_by(study.trials, trial => u16(trial))
    .filter(trial => placed.all(mask => is_high(mask, trial)))
}

fn are_both_low(trials: [Trial], a: Mask, b: Mask) -> Bool {
  trials.any(trial => not is_high(a, trial) and not is_high(b, trial))
}
