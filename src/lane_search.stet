// The search for a study of up to 128 trials and 31 groups. It takes the same steps as set_search,
// several times as fast.
import random { Rng }
import ./board { Board, Roster, begin_step, charged_lanes, narrowed, short_lanes }
import ./lanes { LaneSet, SmallMask }
import ./masks { Mask }
import ./search { Goal, Outcome, Problem }

pub fn fits(problem: Problem) -> Bool { problem.trials <= 128 and problem.groups.size < 32 }

pub type LaneSearch = one(Planes<1>) | two(Planes<2>) | four(Planes<4>)

pub fn LaneSearch.new(problem: Problem, goal: Goal) -> LaneSearch {
  require fits(problem)

  match problem.trials >> dropped_bits(goal) {
    1..=32 => :one(Planes<1>(problem, goal))
    64 => :two(Planes<2>(problem, goal))
    else => :four(Planes<4>(problem, goal))
  }
}

pub fn LaneSearch.attempt(edit self, problem: Problem, edit rng: Rng, edit work: Int) -> Outcome {
  match edit self {
    :one(planes) => planes.attempt(problem, edit rng, edit work)
    :two(planes) => planes.attempt(problem, edit rng, edit work)
    :four(planes) => planes.attempt(problem, edit rng, edit work)
  }
}

// With odd masks, a setting's low bit follows from its others, and so does a pair's. The sets leave
// it out, which halves them and keeps their order.
fn dropped_bits(goal: Goal) -> DroppedBits { u8(goal == :odd_masks) }

// What lasts from one attempt to the next, for sets of this size.
type Planes<planes> {
  roster: Roster<2>,
  first: Board<planes, 2>,
  first_work: Int,
  trials: Int,
  settings: Size,
  dropped_bits: DroppedBits,
  work_per_step: Int,
  rng: Rng = random.new(0),
  work: Int = 0,
  path: List<Choice> = [],  // When it finds an assignment, this has its steps, from the last.
}

data Choice { group: u32, unplaced: u32, mask: Mask }

type Span = Int where 1 <= it <= 128
type DroppedBits = u8 where it <= 1

type Ending = found | exhausted | out_of_work

fn Planes.new<planes>(problem: Problem, goal: Goal) -> Planes<planes> {
  roster = list_groups(problem, goal)
  is_odd = goal == :odd_masks
  var open = [[[u32(0); 16]; planes]; 2], partners = [[[u32(0); 16]; planes]; 2]
  var barred = [u32(0); planes]
  for plane in 0..planes {
    count = ((problem.trials >> dropped_bits(goal)) - 32 * plane).clamp(0, 32)
    zero = u32(plane == 0 and not is_odd)
    open[0][plane] = [u32((1 << count) - 1) & ~zero; 16]
    open[1][plane] = open[0][plane]
    partners[0][plane] = [zero; 16]
    partners[1][plane] = [zero; 16]
  }

  if is_odd { (barred[0], partners[1][0][15]) = (1, 1) }
  all = u32((1 << problem.groups.size) - 1)
  waiting = if all == roster.loners { all } else { all & ~roster.loners }
  work_per_step = if goal == :clear_settings { problem.partners.size } else { 0 }

  // The search isn't begun with fewer masks than settings, so the first step is never a dead end.
  Planes {
    first: begin_step(roster, open, partners, barred, waiting),
    first_work: roster.work_for(waiting) + work_per_step,
    roster,
    trials: problem.trials,
    settings: problem.partners.size,
    dropped_bits: dropped_bits(goal),
    work_per_step,
  }
}

fn list_groups(problem: Problem, goal: Goal) -> Roster<2> {
  var lane_of = List.filled(problem.partners.size, 0)
  for lane, group in problem.groups {
    for setting in group { lane_of[setting] = lane }
  }

  pairs = problem.partners.sum(others => others.size) / 2
  var roster = Roster<2> {
    groups: [0; 32],
    partners: [0; 32],
    unplaced: [0; 32],
    work: [0; 32],
    loners: 0,
    usual_partners: min(4, (2 * pairs + lane_of.size / 2) / lane_of.size) + Int(goal != :odd_masks),
    bars_pairs: goal == :clear_settings,
  }

  for lane, group in problem.groups {
    roster.groups[lane] = u32(lane)
    roster.unplaced[lane] = u32(group.size)
    roster.work[lane] = u32(problem.work_to_filter(group[0]))
    for partner in problem.partners[group[0]] {
      roster.partners[lane] |= u32(1) << lane_of[partner]
    }

    if roster.partners[lane] == 0 { roster.loners = u32(1) << lane }
  }

  roster
}

simd fn Planes.attempt(edit self, problem: Problem, edit rng: Rng, edit work: Int) -> Outcome {
  var roster = copy @roster, first = copy @first

  @work = work - @first_work
  @rng = rng
  ending = @explore(edit roster, edit first, 1, 1)
  (rng, work) = (@rng, @work)
  match ending {
    :exhausted => :impossible
    :out_of_work => :unfinished
    :found => {
      var masks = List.filled(@settings, u16(0))
      for choice in @path {
        group = problem.groups[choice.group]
        masks[group[group.size - choice.unplaced]] = choice.mask
      }

      @path.clear()
      :found(masks)
    }
  }
}

// Tries each mask for the board's setting, which is the search's `depth`th. The masks of the
// earlier steps XOR to just the masks below `span`.
simd fn Planes.explore<planes, blocks>(
  edit self,
  edit roster: Roster<blocks>,
  edit board: Board<planes, blocks>,
  depth: Size,
  span: Span,
) -> Ending {
  if blocks == 2 {
    if (board.waiting | roster.loners | (u32(1) << board.lane)).count_ones() < 16 {
      var (narrow_roster, narrow_board) = narrowed(roster, board)
      return @explore(edit narrow_roster, edit narrow_board, depth, span)
    }
  }

  lane = board.lane % u32(16 * blocks)
  unplaced = roster.unplaced[lane]
  if unplaced > 1 { roster.unplaced[lane] = unplaced - 1 }

  // Every mask outside the span is as good as any other, so only the least of them is tried. It
  // goes first, as it can't be confused with anything so far.
  var untried = board.choices(), widens = false
  if span < @trials {
    widens = untried.has(u8(span >> @dropped_bits))
    untried.keep_below(span >> @dropped_bits)
  }

  var ending = Ending.exhausted
  loop {
    mask = if widens { u8(span >> @dropped_bits) } else { @draw(edit untried, span) else break }
    next_span = if widens { 2 * span } else { span }
    widens = false
    ending = if depth == @settings {
      :found
    } else {
      @try_mask(edit roster, board, mask, depth, next_span)
    }

    if ending == :found {
      @path.push(Choice { group: roster.groups[lane], unplaced, mask: @in_full(mask) })
    }

    if ending == :exhausted and @work <= 0 { ending = :out_of_work }
    if ending != :exhausted { break }
    if unplaced > 1 {
      board.open[lane / 16][Int(mask >> 5)][lane % 16] &= ~(u32(1) << (mask & 31))
    }
  }

  if unplaced > 1 { roster.unplaced[lane] = unplaced }
  ending
}

inline fn Planes.try_mask<planes, blocks>(
  edit self,
  edit roster: Roster<blocks>,
  board: Board<planes, blocks>,
  mask: SmallMask,
  depth: Size,
  span: Span,
) -> Ending {
  open = board.open_after(mask)
  short = short_lanes(roster, open) & board.waiting
  @work -= roster.work_for(charged_lanes(board.waiting, short)) + @work_per_step
  if short != 0 {
    _ = @rng.next()  // The next step draws once, to find that it has no mask.
    return :exhausted
  }

  var next = board.after(mask, open, roster)
  @explore(edit roster, edit next, depth + 1, span)
}

// Removes and returns the first mask from a random start.
inline fn Planes.draw(edit self, edit untried: LaneSet<planes>, span: Span) -> SmallMask? {
  start = u8(@rng.next().mul_high(u64(span)))  // For a power of two, that's what `below` gives.
  if untried.is_empty() { return none }

  // With odd masks, one of each two numbers is a mask, and a start just after it has to skip it.
  skip = u8((start >> 1).count_ones()) & @dropped_bits
  mask = untried.least_from((start + skip) >> @dropped_bits)
  untried.remove(mask)
  mask
}

inline fn Planes.in_full(self, mask: SmallMask) -> Mask {
  if @dropped_bits == 0 { mask } else { 2 * u16(mask) + u16(1 - mask.count_ones() % 2) }
}
