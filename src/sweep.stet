// Counts the work of a branch of the search that has no assignment in it.
//
// The search's steps are slow because each waits on the last, and on a guess at whether it's a dead
// end. But a branch that fails takes the same steps, whatever order its masks are drawn in. So a
// sweep takes them in batches, and the search then skips that much work and that many draws.
import ./board { Board, Roster, Step, charged_lanes }
import ./lanes { LaneSet }

pub type SweepEnd =
  | all_failed
  | out_of_work
  | order_matters  // It came to a step that `can_sweep` refuses.

// `tries` counts the masks that were placed.
pub data Swept { end: SweepEnd, tries: Int, work: Int }

// A batch is taken from one stack, and the boards that follow go on the other, so none is ever
// copied. The lists are kept from one sweep to the next, and are longer than the stacks.
pub type Sweeper<planes, blocks> {
  from: List<Board<planes, blocks>> = [],
  to: List<Board<planes, blocks>> = [],
}

pub fn new<planes, blocks>() -> Sweeper<planes, blocks> { Sweeper {} }

const batch_size = 16

// The order matters if the step's group has another setting to place, since a mask that fails for
// the first is closed to the second. It also does if the step may lead to an assignment.
pub inline fn can_sweep<blocks>(step: Step, roster: Roster<blocks>) -> Bool {
  roster.unplaced[step.lane] == 1 and step.later != roster.loners
}

// Tries each of `masks` for the first step, and all that follows, unless that takes `most_work`.
pub simd fn Sweeper.sweep(
  edit self,
  roster: Roster<blocks>,
  first: Board<planes, blocks>,
  first_step: Step,
  masks: LaneSet<planes>,
  most_work: Int,
) -> Swept {
  require not masks.is_empty()

  @from.grow_to(1, first)
  @from[0] = first
  var steps = [first_step; batch_size], choices = [masks; batch_size]
  var from_height = 0, count = 1, to_height = 0, batch_tries = masks.size(), tries = 0, work = 0
  while count > 0 {
    if @to.size < to_height + batch_tries { @to.grow_to(to_height + batch_tries, first) }
    edit to = @to[..]

    // Every board that follows goes on the stack, and a dead end is written over by the next.
    var lane_work = [u32(0); 16 * blocks]
    for i, board in @from[from_height..from_height + count] {
      step = steps[i]
      clashes = board.clashes(step, roster)
      var untried = copy choices[i]
      loop {
        short = board.place(step, clashes, untried.least(), roster, edit to[to_height])
        roster.add_work(charged_lanes(step.later, short), edit lane_work)
        to_height += Int(short == 0)
        untried.remove_least()
        if untried.is_empty() { break }
      }
    }

    tries += batch_tries
    work += lane_work.sum(each_lane => Int(each_lane)) + batch_tries * roster.work_per_step
    if work >= most_work { return Swept { end: :out_of_work, tries, work } }

    if to_height > 0 {
      swap(edit @from, edit @to)
      swap(edit from_height, edit to_height)
    }

    count = min(from_height, batch_size)
    from_height -= count
    batch_tries = 0
    for i, board in @from[from_height..from_height + count] {
      step = board.next_step(roster)
      if not can_sweep(step, roster) { return Swept { end: :order_matters, tries, work } }
      masks_left = board.choices(step)
      (steps[i], choices[i]) = (step, masks_left)
      batch_tries += masks_left.size()
    }
  }

  Swept { end: :all_failed, tries, work }
}

// A sweep that stops short is wasted, so this judges from experience when to begin one. There's one
// for each depth of the search. It affects only the speed, and its numbers came from timing.
pub type Forecast {
  work_per_mask: Int = 0,  // A mask that fails here has lately cost about this much.
  debt: Int = 0,           // This is above 0 while sweeps here have wasted more than they've saved.
}

pub fn Forecast.new() -> Forecast { Forecast {} }

const most_credit = 100_000

pub inline fn Forecast.favors_sweep(self, masks: Int, least_work: Int, work_left: Int) -> Bool {
  expected = masks * @work_per_mask
  @debt <= 0 and least_work <= expected and 3 * expected < work_left
}

pub inline fn Forecast.note_failed_mask(edit self, work: Int) {
  @work_per_mask += (work - @work_per_mask) >> 2
  if @debt > 0 { @debt -= work >> 3 }
}

pub inline fn Forecast.note_sweep(edit self, swept: Swept, masks: Int) {
  @work_per_mask += (swept.work / masks - @work_per_mask) >> 2
  match swept.end {
    :all_failed => @debt = max(@debt - swept.work, -most_credit)
    :order_matters => @debt += 2 * swept.work
    :out_of_work => {}
  }
}
