// The XOR of all the masks is 0, and it's also the XOR of the spare and the uncanceled ones.
part of assignment

// The masks of the settings that have an even number of partners.
spec fn uncanceled(pairs: [Pair], masks: [Mask], count: Int) -> [Mask] {
  claim every mask in result {
    any i in 0..min(count, masks.size) { masks[i] == mask }
  }

  if count <= 0 or count > masks.size { return [] }
  earlier = uncanceled(pairs, masks, count - 1)
  if partner_count(pairs, count - 1) % 2 == 0 { earlier + [masks[count - 1]] } else { earlier }
}

// The masks below `end` that aren't 0 or taken.
spec fn spare(taken: [Mask], end: Int) -> [Mask] {
  claim are_apart(result, end) and every mask in result { not taken.has(mask) }

  if end <= 1 or end > max_trials { return [] }
  earlier = spare(taken, end - 1)
  if taken.has(u16(end - 1)) { earlier } else { earlier + [u16(end - 1)] }
}

spec fn xor_of(masks: [Mask]) -> Mask {
  last = masks.last() else return 0
  xor_of(masks[..masks.size - 1]) ^ last
}

proof fn few_masks_never_cancel(a: [Mask], b: [Mask], trials: Int) {
  require are_apart(a, trials), are_apart(b, trials), every mask in a { not b.has(mask) }
  claim if 1 <= a.size + b.size <= 2 { xor_of(a) != xor_of(b) }
}

proof fn uncanceled_are_counted(study: Study, partners: [List<Size>], masks: [Mask], count: Int) {
  require are_apart(masks, study.trials), 0 <= count <= partners.size == masks.size
  require every i, others in partners { others.size == partner_count(study.pairs, i) }

  spec even = uncanceled(study.pairs, masks, count)
  claim even.size == partners[..count].count(others => others.size % 2 == 0)
  claim are_apart(even, study.trials)

  decreases count

  if count > 0 { uncanceled_are_counted(study, partners, masks, count - 1) }
}

proof fn taken_and_spare_are_all(taken: [Mask], trials: TrialCount) {
  require are_apart(taken, trials)
  claim spare(taken, trials).size == trials - 1 - taken.size
  claim xor_of(spare(taken, trials)) ^ xor_of(taken) == xor_of(spare([], trials))
  decreases taken.size

  if taken.last() is some(last) {
    earlier = taken[..taken.size - 1]
    prove taken == earlier + [last]
    taken_and_spare_are_all(earlier, trials)
    one_more_taken(earlier, last, trials)
  } else {
    all_are_spare(trials)
  }
}

proof fn one_more_taken(taken: [Mask], mask: Mask, end: Int) {
  require mask != 0, not taken.has(mask), 1 <= end <= max_trials
  claim spare(taken + [mask], end).size == spare(taken, end).size - Int(mask < end)
  claim xor_of(spare(taken + [mask], end))
    == xor_of(spare(taken, end)) ^ (if mask < end { mask } else { 0 })
  decreases end

  if end > 1 {
    one_more_taken(taken, mask, end - 1)
    last = u16(end - 1)
    one_more_spare(taken, last)
    one_more_spare(taken + [mask], last)
    xor_in_any_order(xor_of(spare(taken, last)), mask, last)
  }
}

proof fn one_more_spare(taken: [Mask], last: Mask) {
  claim xor_of(spare(taken, last + 1))
    == if taken.has(last) { xor_of(spare(taken, last)) } else { xor_of(spare(taken, last)) ^ last }
}

proof fn xor_in_any_order(a: Mask, b: Mask, c: Mask) {
  claim (a ^ b) ^ c == (a ^ c) ^ b == a ^ (b ^ c) by bits
  claim a ^ b == (a ^ c) ^ (b ^ c) by bits
}

proof fn all_are_spare(end: Int) {
  require 1 <= end <= max_trials
  claim spare([], end).size == end - 1
  claim xor_of(spare([], end)) == xor_of(spare([], end - 1)) ^ u16(end - 1)
}

proof fn all_masks_cancel(end: Int) {
  require 0 <= end <= max_trials, end % 4 == 0
  claim xor_of(spare([], end)) == 0
  decreases end

  if end > 0 {
    all_masks_cancel(end - 4)
    all_are_spare(end - 3)
    all_are_spare(end - 2)
    all_are_spare(end - 1)
    all_are_spare(end)
  }
}

proof fn pairs_cancel_settings(pairs: [Pair], masks: [Mask]) {
  require every pair in pairs { pair.second < masks.size }
  claim xor_of(important_masks(pairs, masks)) == xor_of(uncanceled(pairs, masks, masks.size))
  decreases pairs.size

  if pairs.last() is some(last) {
    earlier = pairs[..pairs.size - 1]
    pairs_cancel_settings(earlier, masks)
    one_more_pair(earlier, last, masks, masks.size)
  } else {
    prove every count in 0..=masks.size { uncanceled(pairs, masks, count) == masks[..count] }
  }
}

proof fn one_more_pair(pairs: [Pair], pair: Pair, masks: [Mask], count: Int) {
  require 0 <= count <= masks.size
  claim xor_of(uncanceled(pairs + [pair], masks, count))
    == xor_of(uncanceled(pairs, masks, count)) ^ mask_of_pair(pair, masks[..count])
  decreases count

  if count > 0 {
    last = count - 1
    one_more_pair(pairs, pair, masks, last)
    one_more_setting(pairs, masks, last)
    one_more_setting(pairs + [pair], masks, last)
    (is_in_pair, before) =
      (pair.first == last or pair.second == last, mask_of_pair(pair, masks[..last]))
    prove mask_of_pair(pair, masks[..count])
      == if is_in_pair { before ^ masks[last] } else { before }
    xor_in_any_order(xor_of(uncanceled(pairs, masks, last)), before, masks[last])
  }
}

proof fn one_more_setting(pairs: [Pair], masks: [Mask], last: Int) {
  require 0 <= last < masks.size

  spec before = xor_of(uncanceled(pairs, masks, last))
  claim xor_of(uncanceled(pairs, masks, last + 1))
    == if partner_count(pairs, last) % 2 == 0 { before ^ masks[last] } else { before }
}
