// The search for a study of up to 128 trials and 31 groups. It takes the same steps as set_search,
// several times as fast.
import ./board { Board, Lanes, Roster, Step, charged_lanes, most_groups, narrowed }
import ./draws { Draws }
import ./lanes { LaneSet, SmallMask }
import ./masks { Mask }
import ./search { Goal, Outcome, Problem }
import ./sweep { Forecast, Sweeper, Swept, can_sweep }

pub fn fits(problem: Problem) -> Bool {
  problem.trials <= 128 and problem.groups.size <= most_groups<2>()
}

pub type LaneSearch = one(SearchState<1>) | two(SearchState<2>) | four(SearchState<4>)

pub fn LaneSearch.new(problem: Problem, goal: Goal) -> LaneSearch {
  require fits(problem)

  match problem.trials >> dropped_bits(goal) {
    1..=32 => :one(SearchState<1>(problem, goal))
    64 => :two(SearchState<2>(problem, goal))
    else => :four(SearchState<4>(problem, goal))
  }
}

pub fn LaneSearch.attempt(
  edit self,
  problem: Problem,
  edit draws: Draws,
  edit work: Int,
) -> Outcome {
  match edit self {
    :one(state) => state.attempt(problem, edit draws, edit work)
    :two(state) => state.attempt(problem, edit draws, edit work)
    :four(state) => state.attempt(problem, edit draws, edit work)
  }
}

// With odd masks, a setting's low bit follows from its others, and so does a pair's. The sets leave
// it out, which halves them and keeps their order.
fn dropped_bits(goal: Goal) -> DroppedBits { u8(goal == :odd_masks) }

// What lasts from one attempt to the next. Each set of masks takes `planes` words of 32 bits.
type SearchState<planes> {
  roster: Roster<2>,
  first: Board<planes, 2>,
  first_work: Int,
  trials: Int,
  settings: Size,
  dropped_bits: DroppedBits,
  sweeper: Sweeper<planes, 1>,
  forecasts: List<Forecast>,
  draws: Draws = Draws(),
  work: Int = 0,
  path: List<Choice> = [],  // When it finds an assignment, this has its steps, from the last.
}

data Choice { group: u32, unplaced: u32, mask: Mask }

type Span = Int where 1 <= it <= 128 and it.is_power_of_two()
type DroppedBits = u8 where it <= 1

type Ending = found | exhausted | out_of_work

fn SearchState.new<planes>(problem: Problem, goal: Goal) -> SearchState<planes> {
  roster = list_groups(problem, goal)

  // Every mask is open but 0, which counts as each group's partner. Odd masks have no 0 among them.
  var open = [[u32(0); 16]; planes], partners = [[[u32(0); 16]; planes]; 2]
  for plane in 0..planes {
    count = ((problem.trials >> dropped_bits(goal)) - 32 * plane).clamp(0, 32)
    zero = u32(plane == 0 and goal != :odd_masks)
    open[plane] = [u32((1 << count) - 1) & ~zero; 16]
    for edit block in partners { block[plane] = [zero; 16] }
  }

  all = u32((1 << problem.groups.size) - 1)
  waiting = if all == roster.loners { all } else { all & ~roster.loners }
  var first = Board { open: [open, open], partners, waiting }
  first.bar_zero()

  // The search isn't begun with fewer masks than settings, so the first step is never a dead end.
  SearchState {
    first,
    first_work: roster.work_of_step(waiting),
    roster,
    trials: problem.trials,
    settings: problem.partners.size,
    dropped_bits: dropped_bits(goal),
    sweeper: sweep.new<planes, 1>(),
    forecasts: List.filled(problem.partners.size + 1, Forecast()),
  }
}

fn list_groups(problem: Problem, goal: Goal) -> Roster<2> {
  var lane_of = List.filled(problem.partners.size, 0)
  for lane, group in problem.groups {
    for setting in group { lane_of[setting] = lane }
  }

  var roster = Roster<2> {
    groups: [0; 32],
    partners: [0; 32],
    unplaced: [0; 32],
    work: [0; 32],
    loners: 0,
    work_per_step: if goal == :clear_settings { problem.partners.size } else { 0 },
    counts_zero: if goal != :odd_masks { u32.max_value() } else { 0 },
  }

  for lane, group in problem.groups {
    roster.groups[lane] = u32(lane)
    roster.unplaced[lane] = u32(group.size)
    roster.work[lane] = u32(problem.work_to_filter(group[0]))
    for partner in problem.partners[group[0]] {
      roster.partners[lane] |= u32(1) << lane_of[partner]
    }

    if roster.partners[lane] == 0 { roster.loners = u32(1) << lane }

    // No setting can have the XOR of two others, so each placed mask clashes for every group.
    if goal == :clear_settings { roster.bar_masks_of(lane) }
  }

  roster
}

simd fn SearchState.attempt(
  edit self,
  problem: Problem,
  edit draws: Draws,
  edit work: Int,
) -> Outcome {
  var roster = copy @roster, first = copy @first, sweeper = sweep.new<planes, 2>()

  @work = work - @first_work
  @draws = draws
  ending = @explore(edit roster, edit sweeper, edit first, 1, 1)
  (draws, work) = (@draws, @work)
  match ending {
    :exhausted => :impossible
    :out_of_work => :unfinished
    :found => {
      var masks = List.filled(@settings, u16(0))
      for choice in @path {
        group = problem.groups[choice.group]
        masks[group[group.size - choice.unplaced]] = choice.mask
      }

      @path.clear()
      :found(masks)
    }
  }
}

// Tries each mask for the board's setting, which is the search's `depth`th. The masks of the
// earlier steps XOR to just the masks below `span`.
simd fn SearchState.explore<planes, blocks>(
  edit self,
  edit roster: Roster<blocks>,
  edit sweeper: Sweeper<planes, blocks>,
  edit board: Board<planes, blocks>,
  depth: Size,
  span: Span,
) -> Ending {
  if blocks == 2 {
    if (board.waiting | roster.loners).count_ones() <= most_groups<1>() {
      var (narrow_roster, narrow_board) = narrowed(roster, board)

      // Only narrow boards are swept. The sweeper is borrowed, so that its lists outlast this call.
      var narrow_sweeper = replace(edit @sweeper, sweep.new<planes, 1>())
      ending = @explore(edit narrow_roster, edit narrow_sweeper, edit narrow_board, depth, span)
      @sweeper = narrow_sweeper
      return ending
    }
  }

  step = board.next_step(roster)
  clashes = board.clashes(step, roster)
  may_sweep = blocks == 1 and span == @trials and can_sweep(step, roster)
  lane = step.lane
  unplaced = roster.unplaced[lane]
  if unplaced > 1 { roster.unplaced[lane] = unplaced - 1 }

  // Every mask outside the span is as good as any other, so only the least of them is tried. It
  // goes first, as it can't be confused with anything so far.
  var untried = board.choices(step), widens = false
  if span < @trials {
    widens = untried.has(u8(span >> @dropped_bits))
    untried.keep_below(span >> @dropped_bits)
  }

  // `next` is written before it's read, so any board will do to start with.
  var ending = Ending.exhausted, next = Board { open: clashes, partners: clashes, waiting: 0 }
  loop {
    if may_sweep and @forecasts[depth].favors_sweep(untried.size(), @first_work, @work) {
      swept = sweeper.sweep(roster, board, step, untried, @work)
      @forecasts[depth].note_sweep(swept, untried.size())
      if swept.end == :all_failed { @skip(swept, edit untried) }
    }

    mask = if widens { u8(span >> @dropped_bits) } else { @draw(edit untried, span) else break }
    next_span = if widens { 2 * span } else { span }
    widens = false
    work_before = @work
    if depth == @settings {
      ending = :found
    } else if @survives(board.place(step, clashes, mask, roster, edit next), step, roster) {
      ending = @explore(edit roster, edit sweeper, edit next, depth + 1, next_span)
    }

    if ending == :found {
      @path.push(Choice { group: roster.groups[lane], unplaced, mask: @in_full(mask) })
    }

    if ending == :exhausted and @work <= 0 { ending = :out_of_work }
    if ending != :exhausted { break }
    @forecasts[depth].note_failed_mask(work_before - @work)
    if unplaced > 1 { board.close(lane, mask) }
  }

  if unplaced > 1 { roster.unplaced[lane] = unplaced }
  ending
}

// Pays for the step after this one, and returns false if that's a dead end.
inline fn SearchState.survives<planes, blocks>(
  edit self,
  short: Lanes,
  step: Step,
  roster: Roster<blocks>,
) -> Bool {
  @work -= roster.work_of_step(charged_lanes(step.later, short))
  if short != 0 { _ = @draws.below(1) }  // It draws once, to find that it has no mask.
  short == 0
}

// Each mask that was tried took a draw, and so did finding that the next step had no more.
inline fn SearchState.skip(edit self, swept: Swept, edit untried: LaneSet<planes>) {
  @work -= swept.work
  @draws.skip(2 * swept.tries)
  untried.clear()
}

// Removes and returns the first mask from a random start.
inline fn SearchState.draw(edit self, edit untried: LaneSet<planes>, span: Span) -> SmallMask? {
  start = u8(@draws.below(span))
  if untried.is_empty() { return none }

  // With odd masks, one of each two numbers is a mask, and a start just after it has to skip it.
  skip = u8((start >> 1).count_ones()) & @dropped_bits
  mask = untried.least_from((start + skip) >> @dropped_bits)
  untried.remove(mask)
  mask
}

inline fn SearchState.in_full(self, mask: SmallMask) -> Mask {
  if @dropped_bits == 0 { mask } else { 2 * u16(mask) + u16(1 - mask.count_ones() % 2) }
}
