// The search as it was first written, with no shortcuts for speed. A study has to keep its masks
// from one release to the next, so the real one has to match its answers, its work and its draws.
import random { Rng }
import ./mask_set { MaskSet }
import ./masks { Mask }
import ./search { Goal, Outcome }
import ./study { Study }

// Searches until it knows the answer, or meets a dead end with no work left. `work` counts down, by
// about one for each word of a set that's filtered.
pub fn reference_search(study: Study, goal: Goal, edit rng: Rng, edit work: Int) -> Outcome {
  if spare_masks(study) < 0 or breaks_parity(study) { return :impossible }

  // One setting's pairs all have different masks, and these goals let no setting have any of them.
  if goal != :nothing_more and 2 * study.settings.size > study.trials { return :impossible }
  match study.trials {
    2..=64 => search_in<1>(study, goal, edit rng, edit work)
    65..=256 => search_in<4>(study, goal, edit rng, edit work)
    257..=1024 => search_in<16>(study, goal, edit rng, edit work)
    1025..=8192 => search_in<128>(study, goal, edit rng, edit work)
    else => search_in<1024>(study, goal, edit rng, edit work)
  }
}

fn spare_masks(study: Study) -> Int { study.trials - 1 - study.settings.size - study.pairs.size }

// From four trials up, the XOR of all the masks is 0. A setting is in that XOR once by itself and
// once for each partner, so it cancels if it has an odd number of them. The other settings and the
// spare masks then have to XOR to 0, which one or two different masks can't do. Backtracking takes
// very long to find that out.
fn breaks_parity(study: Study) -> Bool {
  uncanceled = study.partners().count(others => others.size % 2 == 0) + spare_masks(study)
  study.trials >= 4 and 1 <= uncanceled <= 2
}

// Settings that have the same partners, apart from each other. They can trade masks freely, so a
// mask that fails for one of them fails for all.
type Group { members: List<Size>, placed: Size = 0 }

// One setting's turn in the search, with what's needed to take it back.
type Step<words> {
  group: Size,
  setting: Size,
  untried: MaskSet<words>,
  allowed_before: MaskSet<words>,
  fit_goal_before: MaskSet<words>,
  span: Int,  // The masks of the earlier steps XOR to just the masks below this power of two.
}

type Search<words> {
  trials: Int,
  goal: Goal,
  partners: List<List<Size>>,
  groups: List<Group>,
  masks: List<Mask>,              // This has 0 for a setting that isn't placed.
  free: MaskSet<words>,           // No important effect has these masks.
  fit_goal: MaskSet<words>,       // The goal lets the next setting have these masks.
  allowed: List<MaskSet<words>>,  // For each group, this has the masks that haven't failed.
  steps: List<Step<words>> = [],
}

fn search_in<words>(study: Study, goal: Goal, edit rng: Rng, edit work: Int) -> Outcome {
  var state = start<words>(study, goal)
  while state.steps.size < state.masks.size {
    state.begin_step(edit work)
    while not state.place_next_mask(edit rng) {
      state.abandon_step()
      if state.steps.is_empty() { return :impossible }
      if work <= 0 { return :unfinished }
      state.take_back_mask()
    }
  }

  :found(state.masks)
}

fn start<words>(study: Study, goal: Goal) -> Search<words> {
  var free = mask_set.empty<words>(), fit_goal = mask_set.empty<words>()
  for mask in 1..study.trials {
    free.add(u16(mask))
    if goal != :odd_masks or mask.count_ones() % 2 == 1 { fit_goal.add(u16(mask)) }
  }

  partners = study.partners()
  groups = group_settings(partners)
  Search {
    trials: study.trials,
    masks: List.filled(partners.size, u16(0)),
    allowed: List.filled(groups.size, free),
    partners,
    groups,
    free,
    goal,
    fit_goal,
  }
}

// Returns the groups, starting with the one whose settings have the most partners.
fn group_settings(partners: [List<Size>]) -> List<Group> {
  var groups = List<Group>(), by_partners = Map<List<Size>, Size>()
  for setting, others in partners {
    // If two members are partners, their lists only match once each is added to its own.
    with_itself = (others + [setting]).sorted()
    if (by_partners.get(others) else by_partners.get(with_itself)) is some(group) {
      groups[group].members.push(setting)
    } else {
      by_partners[others] = groups.size
      by_partners[with_itself] = groups.size
      groups.push(Group { members: [setting] })
    }
  }

  groups.sort_by(group => -partners[group.members[0]].size)
  groups
}

// Chooses the next setting. If any group has too few masks left, the step has none to try.
fn Search.begin_step(edit self, edit work: Int) {
  var chosen = 0, untried = mask_set.empty<words>(), fewest = Int.max_value()
  for index, group in @groups {
    setting = group.members.get(group.placed) else continue

    // Settings with no partners go last, since any mask that's left will do for them.
    if @partners[setting].is_empty() and fewest != Int.max_value() { break }
    var open = @free
    open.keep(@fit_goal)
    open.keep(@allowed[index])
    for partner in @partners[setting] {
      if @masks[partner] != 0 { open.keep_xored(@free, @masks[partner]) }
    }

    work -= words * (1 + @partners[setting].size)
    count = open.size()
    if count < group.members.size - group.placed {
      (chosen, untried) = (index, mask_set.empty<words>())
      break
    }

    if count < fewest { (chosen, untried, fewest) = (index, open, count) }
  }

  if @goal == :clear_settings { work -= @masks.size }
  setting = @groups[chosen].members[@groups[chosen].placed]
  span = if @steps.last() is some(last) {
    max(last.span, 1 << @masks[last.setting].bit_width())
  } else {
    1
  }

  @groups[chosen].placed += 1
  @steps.push(Step {
    group: chosen,
    setting,
    untried,
    allowed_before: @allowed[chosen],
    fit_goal_before: @fit_goal,
    span,
  })
}

// Returns false if the latest step has no masks left to try.
fn Search.place_next_mask(edit self, edit rng: Rng) -> Bool {
  edit step = @steps[@steps.size - 1]
  mask = step.next_mask(@trials, edit rng) else return false
  step.untried.remove(mask)
  @free.remove(mask)
  for partner in @partners[step.setting] {
    if @masks[partner] != 0 { @free.remove(mask ^ @masks[partner]) }
  }

  if @goal == :clear_settings {
    for other in @masks {
      if other != 0 { @fit_goal.remove(mask ^ other) }
    }
  }

  @masks[step.setting] = mask
  true
}

// Every mask outside the span is as good as any other, so only the least of them is tried. It goes
// first, as it can't be confused with anything so far.
fn Step.next_mask(self, trials: Int, edit rng: Rng) -> Mask? {
  if @span < trials and @untried.has(u16(@span)) { return u16(@span) }
  if @untried.first_from(u16(rng.below(@span))) is some(mask) and mask < @span { return mask }
  if @untried.first_from(0) is some(mask) and mask < @span { mask } else { none }
}

fn Search.take_back_mask(edit self) {
  step = @steps[@steps.size - 1]
  mask = replace(edit @masks[step.setting], 0)
  @free.add(mask)
  for partner in @partners[step.setting] {
    if @masks[partner] != 0 { @free.add(mask ^ @masks[partner]) }
  }

  @fit_goal = step.fit_goal_before
  @allowed[step.group].remove(mask)
}

fn Search.abandon_step(edit self) {
  step = @steps.pop() else panic("a step was begun")
  @groups[step.group].placed -= 1
  @allowed[step.group] = step.allowed_before
}
