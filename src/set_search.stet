// The search for a study of any size. It keeps one state, and takes each step back as it retreats.
import ./draws { Draws }
import ./mask_set { MaskSet }
import ./masks { Mask }
import ./search { Goal, Outcome, Problem }

pub fn search(problem: Problem, goal: Goal, edit draws: Draws, edit work: Int) -> Outcome {
  match problem.trials {
    2..=64 => search_in<1>(problem, goal, edit draws, edit work)
    65..=128 => search_in<2>(problem, goal, edit draws, edit work)
    129..=256 => search_in<4>(problem, goal, edit draws, edit work)
    257..=512 => search_in<8>(problem, goal, edit draws, edit work)
    513..=1024 => search_in<16>(problem, goal, edit draws, edit work)
    1025..=4096 => search_in<64>(problem, goal, edit draws, edit work)
    4097..=8192 => search_in<128>(problem, goal, edit draws, edit work)
    else => search_in<1024>(problem, goal, edit draws, edit work)
  }
}

// From this many words, a step's untried masks are worked out again when the search comes back to
// it. Keeping them would take most of the program's memory.
const large_set = 64

// One setting's turn in the search, with what's needed to take it back.
type Step {
  group: Size,
  setting: Size,
  span: Int,  // The masks of the earlier steps XOR to just the masks below this power of two.
  failed_before: Size,
  unfit_before: Size,
}

// How far the search has got with one group.
type Progress<words> { placed: Size = 0, failures: Size = 0, failed: MaskSet<words> }

type Search<words> {
  problem: read Problem,
  goal: Goal,
  masks: List<Mask>,  // This has 0 for a setting that isn't placed.
  progress: List<Progress<words>>,
  free: MaskSet<words>,      // No important effect has these masks.
  fit_goal: MaskSet<words>,  // The goal lets the next setting have these masks.
  untried: MaskSet<words>,   // These are left for the latest step.
  earlier_untried: List<MaskSet<words>> = [],
  steps: List<Step> = [],
  failed_in_order: List<Mask> = [],
  unfit_in_order: List<Mask> = [],  // The steps took these out of `fit_goal`.
}

simd fn search_in<words>(
  problem: Problem,
  goal: Goal,
  edit draws: Draws,
  edit work: Int,
) -> Outcome {
  var state = start<words>(problem, goal)
  while state.steps.size < state.masks.size {
    state.begin_step(edit work)
    while not state.place_next_mask(edit draws) {
      state.abandon_step()
      if state.steps.is_empty() { return :impossible }
      if work <= 0 { return :unfinished }
      state.take_back_mask()
    }
  }

  :found(state.masks)
}

fn start<words>(problem: Problem, goal: Goal) -> Search<words> {
  var free = mask_set.empty<words>(), fit_goal = mask_set.empty<words>()
  for mask in 1..problem.trials {
    free.add(u16(mask))
    if goal != :odd_masks or mask.count_ones() % 2 == 1 { fit_goal.add(u16(mask)) }
  }

  Search {
    problem,
    goal,
    masks: List.filled(problem.partners.size, u16(0)),
    progress: List.filled(problem.groups.size, Progress { failed: mask_set.empty<words>() }),
    free,
    fit_goal,
    untried: mask_set.empty<words>(),
  }
}

// Chooses the next setting. If any group has too few masks left, the step has none to try.
inline fn Search.begin_step(edit self, edit work: Int) {
  var usable = copy @free
  usable.keep(@fit_goal)
  usable_count = usable.size()

  var chosen = 0, fewest = Int.max_value()
  for index, group in @problem.groups {
    setting = group.get(@progress[index].placed) else continue
    partners = @problem.partners[setting]

    // Settings with no partners go last, since any mask that's left will do for them.
    if partners.is_empty() and fewest != Int.max_value() { break }
    work -= @problem.work_to_filter(setting)

    // In a large study, most groups have nothing of their own to narrow them.
    is_narrowed = words < large_set
      or @progress[index].failures > 0
      or partners.any(partner => @masks[partner] != 0)
    var count = usable_count
    if is_narrowed {
      open = @open_masks(index, setting)
      count = open.size()
      if count < fewest { @untried = open }
    } else if count < fewest {
      @untried = usable
    }

    if count < group.size - @progress[index].placed {
      (chosen, @untried) = (index, mask_set.empty<words>())
      break
    }

    if count < fewest { (chosen, fewest) = (index, count) }
  }

  if @goal == :clear_settings { work -= @masks.size }
  setting = @problem.groups[chosen][@progress[chosen].placed]
  span = if @steps.last() is some(last) {
    max(last.span, 1 << @masks[last.setting].bit_width())
  } else {
    1
  }

  @progress[chosen].placed += 1
  @steps.push(Step {
    group: chosen,
    setting,
    span,
    failed_before: @failed_in_order.size,
    unfit_before: @unfit_in_order.size,
  })
}

// Returns the masks that a setting could take, and that haven't failed for its group.
inline fn Search.open_masks(self, group: Size, setting: Size) -> MaskSet<words> {
  var open = @free
  open.keep(@fit_goal)
  open.remove_all(@progress[group].failed)
  for partner in @problem.partners[setting] {
    if @masks[partner] != 0 { open.keep_xored(@free, @masks[partner]) }
  }

  open
}

// Returns false if the latest step has no masks left to try.
inline fn Search.place_next_mask(edit self, edit draws: Draws) -> Bool {
  step = @steps[@steps.size - 1]
  mask = @next_mask(step.span, edit draws) else return false
  @free.remove(mask)
  for partner in @problem.partners[step.setting] {
    if @masks[partner] != 0 { @free.remove(mask ^ @masks[partner]) }
  }

  if @goal == :clear_settings {
    for other in @masks {
      if other != 0 and @fit_goal.has(mask ^ other) {
        @fit_goal.remove(mask ^ other)
        @unfit_in_order.push(mask ^ other)
      }
    }
  }

  @masks[step.setting] = mask
  if words < large_set { @earlier_untried.push(@untried) }
  true
}

// Every mask outside the span is as good as any other, so only the least of them is tried. It goes
// first, as it can't be confused with anything so far.
inline fn Search.next_mask(self, span: Int, edit draws: Draws) -> Mask? {
  if span < @problem.trials and @untried.has(u16(span)) { return u16(span) }
  if @untried.first_from(u16(draws.below(span))) is some(mask) and mask < span { return mask }
  if @untried.first_from(0) is some(mask) and mask < span { mask } else { none }
}

inline fn Search.take_back_mask(edit self) {
  step = @steps[@steps.size - 1]
  mask = replace(edit @masks[step.setting], 0)
  @free.add(mask)
  for partner in @problem.partners[step.setting] {
    if @masks[partner] != 0 { @free.add(mask ^ @masks[partner]) }
  }

  for unfit in @unfit_in_order[step.unfit_before..] { @fit_goal.add(unfit) }
  @unfit_in_order.truncate(step.unfit_before)
  @progress[step.group].failed.add(mask)
  @progress[step.group].failures += 1
  @failed_in_order.push(mask)
  @untried = @earlier_untried.pop() else @open_masks(step.group, step.setting)
  @untried.remove(mask)
}

inline fn Search.abandon_step(edit self) {
  step = @steps.pop() else panic("a step was begun")
  edit progress = @progress[step.group]
  progress.placed -= 1
  progress.failures -= @failed_in_order.size - step.failed_before
  for mask in @failed_in_order[step.failed_before..] { progress.failed.remove(mask) }
  @failed_in_order.truncate(step.failed_before)
}
