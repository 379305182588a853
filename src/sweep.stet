// Counts the work of a branch of the search that has no assignment in it.
//
// The search's steps are slow because each waits on the last, and on a guess at whether it's a dead
// end. But a branch that fails takes the same steps, whatever order its masks are drawn in. So a
// sweep takes them in batches, and the search then skips that much work and that many draws.
import ./board { Board, Roster, Step, charged_lanes }
import ./lanes { LaneSet }

pub type SweepEnd =
  | all_failed
  | out_of_work
  | order_matters  // It came to a step that `can_sweep` refuses.

// `tries` counts the masks that were placed.
pub data Swept { end: SweepEnd, tries: Int, work: Int }

// The lists are kept from one sweep to the next.
pub type Sweeper<planes, blocks> {
  stack: List<Board<planes, blocks>> = [],
  batch: List<Board<planes, blocks>> = [],
}

pub fn new<planes, blocks>() -> Sweeper<planes, blocks> { Sweeper {} }

const batch_size = 24

// The order matters if the step's group has another setting to place, since a mask that fails for
// the first is closed to the second. It also does if the step may lead to an assignment.
pub inline fn can_sweep<blocks>(step: Step, roster: Roster<blocks>) -> Bool {
  roster.unplaced[step.lane] == 1 and step.later != roster.loners
}

// Tries each of `masks` for the first step, and all that follows, unless that takes `most_work`.
pub simd fn Sweeper.sweep(
  edit self,
  roster: Roster<blocks>,
  first: Board<planes, blocks>,
  first_step: Step,
  masks: LaneSet<planes>,
  most_work: Int,
) -> Swept {
  require not masks.is_empty()

  @batch.grow_to(batch_size, first)
  edit batch = @batch[..batch_size]
  batch[0] = first
  var steps = [first_step; batch_size], choices = [masks; batch_size]
  var count = 1, height = 0, batch_tries = masks.size(), tries = 0, work = 0
  while count > 0 {
    if @stack.size < height + batch_tries { @stack.grow_to(height + batch_tries, first) }
    edit stack = @stack[..]

    // Every board that follows goes on the stack, and a dead end is written over by the next.
    var lane_work = [u32(0); 16 * blocks]
    for i in 0..count {
      step = steps[i]
      clashes = batch[i].clashes(step, roster)
      var untried = copy choices[i]
      loop {
        short = batch[i].place(step, clashes, untried.least(), roster, edit stack[height])
        roster.add_work(charged_lanes(step.later, short), edit lane_work)
        height += Int(short == 0)
        untried.remove_least()
        if untried.is_empty() { break }
      }
    }

    tries += batch_tries
    work += lane_work.sum(each_lane => Int(each_lane)) + batch_tries * roster.work_per_step
    if work >= most_work { return Swept { end: :out_of_work, tries, work } }

    count = min(height, batch_size)
    height -= count
    batch_tries = 0
    for i in 0..count {
      step = stack[height + i].next_step(roster)
      if not can_sweep(step, roster) { return Swept { end: :order_matters, tries, work } }
      masks_left = stack[height + i].choices(step)
      (steps[i], choices[i]) = (step, masks_left)
      batch_tries += masks_left.size()
      batch[i] = stack[height + i]
    }
  }

  Swept { end: :all_failed, tries, work }
}

// A sweep that stops short is wasted, so this judges from experience when to begin one. There's one
// for each depth of the search. It affects only the speed, and its numbers came from timing.
pub type Forecast {
  work_per_mask: Int = 0,  // A mask that fails here has lately cost about this much.
  debt: Int = 0,           // This is above 0 while sweeps here have wasted more than they've saved.
}

pub fn Forecast.new() -> Forecast { Forecast {} }

const most_credit = 100_000

pub inline fn Forecast.favors_sweep(self, masks: Int, least_work: Int, work_left: Int) -> Bool {
  expected = masks * @work_per_mask
  @debt <= 0 and least_work <= expected and 3 * expected < work_left
}

pub inline fn Forecast.note_failed_mask(edit self, work: Int) {
  @work_per_mask += (work - @work_per_mask) >> 2
  if @debt > 0 { @debt -= work >> 3 }
}

pub inline fn Forecast.note_sweep(edit self, swept: Swept, masks: Int) {
  @work_per_mask += (swept.work / masks - @work_per_mask) >> 2
  match swept.end {
    :all_failed => @debt = max(@debt - swept.work, -most_credit)
    :order_matters => @debt += 2 * swept.work
    :out_of_work => {}
  }
}
