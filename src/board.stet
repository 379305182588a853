// The state of a small search, with a lane for each group. It has the masks that every group has
// left, so a step narrows them all at once, and is taken back by dropping its board.
import ./lanes { LaneSet, Row, Sets, SmallMask, has_mask }

// A bit for each lane.
pub type Lanes = u32

// Lanes come in `blocks` of 16. The last of them all is the *shared* lane. It never has a group,
// and keeps the masks that matter to every group, so the same vector instructions update those too.
inline fn shared_lane<blocks>() -> Size { 16 * (blocks - 1) + shared_in_block }

const shared_in_block = 15

pub inline fn most_groups<blocks>() -> Size { shared_lane<blocks>() }

// The groups that are in the lanes.
pub data Roster<blocks> {
  groups: [u32; 16 * blocks],  // These are positions in the problem's list, and are in its order.
  partners: [Lanes; 16 * blocks],
  unplaced: [u32; 16 * blocks],
  work: [u32; 16 * blocks],
  loners: Lanes,  // This has the group with no partners, which waits until it's the last.
  work_per_step: Size,
  counts_zero: u32,  // This is all ones if 0 counts as a placed partner, and otherwise 0.
}

// Makes the shared lane a partner of this group, so each mask that the group takes is barred.
pub fn Roster.bar_masks_of(edit self, lane: Size) {
  @partners[lane] |= u32(1) << shared_lane<blocks>()
}

pub data Board<planes, blocks> {
  // The masks that each group has left. The shared lane has those that are `free_for_pairs`.
  open: [Sets<planes>; blocks],
  // The masks of each group's placed partners. If settings and pairs draw on the same masks, 0
  // counts as one, since a setting by itself then needs a free mask just as its pairs do. The
  // shared lane has the masks that are `barred`.
  partners: [Sets<planes>; blocks],
  waiting: Lanes,  // The next step chooses among these.
}

// One plane of the masks that a pair can still have.
inline fn Board.free_for_pairs(self, plane: Size) -> u32 {
  @open[blocks - 1][plane][shared_in_block]
}

// One plane of the masks that clash for every group, at every step.
inline fn Board.barred(self, plane: Size) -> u32 { @partners[blocks - 1][plane][shared_in_block] }

// A placed mask XORed with 0 is that mask, so this takes it from every group.
pub fn Board.bar_zero(edit self) { @partners[blocks - 1][0][shared_in_block] |= 1 }

// Takes one mask from one group.
pub inline fn Board.close(edit self, lane: u32, mask: SmallMask) {
  @open[lane / 16][Int(mask >> 5)][lane % 16] &= ~(u32(1) << (mask & 31))
}

// A step places a setting from one lane, and leaves the `later` lanes waiting.
pub data Step { lane: u32, later: Lanes }

// When a step's setting takes a mask, each group loses these, XORed with that mask.
pub type Clashes<planes, blocks> = [Sets<planes>; blocks]

// Chooses the first of the groups with the fewest masks left.
pub inline fn Board.next_step(self, roster: Roster<blocks>) -> Step {
  lane = tightest_lane(@open, @waiting)
  others = @waiting & ~(u32(roster.unplaced[lane] == 1) << lane)
  Step { lane, later: if others == 0 { roster.loners } else { others } }
}

// Returns the masks that the step's setting can take.
pub inline fn Board.choices(self, step: Step) -> LaneSet<planes> {
  lanes.in_lane(@open[step.lane / 16], step.lane % 16)
}

pub inline fn Board.clashes(self, step: Step, roster: Roster<blocks>) -> Clashes<planes, blocks> {
  lane = step.lane

  // The setting's partners have to make a free mask with it.
  var clashes = [[[u32(0); 16]; planes]; blocks]
  for block in 0..blocks {
    bits = u16.wrap(roster.partners[lane] >> (16 * block))
    for plane in 0..planes {
      free = @free_for_pairs(plane)
      barred = @barred(plane)
      for k in 0..16 {
        own = barred | (@partners[block][plane][k] & roster.counts_zero)
        clashes[block][plane][k] = if (bits >> k) & 1 == 1 { own | ~free } else { own }
      }
    }
  }

  // Its pairs take masks that the pairs of other settings then can't have.
  var others = lanes.in_lane(@partners[lane / 16], lane % 16)
  others.remove_zero_if(roster.counts_zero != 0)
  if not others.is_empty() {
    // Most settings have one placed partner or two. Doing one twice costs less than a wrong guess.
    first = others.least()
    others.remove_least()
    next = others.least()
    second = if others.is_empty() { first } else { next }
    others.remove_least()
    for block in 0..blocks {
      lanes.add_xored(edit clashes[block], @partners[block], first)
      lanes.add_xored(edit clashes[block], @partners[block], second)
    }

    while not others.is_empty() {
      for block in 0..blocks {
        lanes.add_xored(edit clashes[block], @partners[block], others.least())
      }

      others.remove_least()
    }
  }

  // The setting's pairs with its placed partners are no longer free, which the shared lane records.
  for plane in 0..planes {
    own = @partners[lane / 16][plane][lane % 16]
    for k in 0..16 {
      clashes[blocks - 1][plane][k] = if k == shared_in_block {
        own
      } else {
        clashes[blocks - 1][plane][k]
      }
    }
  }

  clashes
}

// Gives the step's setting this mask, and writes the board that follows to `next`. Returns the
// lanes there that are waiting, and have too few masks left.
pub inline fn Board.place(
  self,
  step: Step,
  clashes: Clashes<planes, blocks>,
  mask: SmallMask,
  roster: Roster<blocks>,
  edit next: Board<planes, blocks>,
) -> Lanes {
  // A group loses just its clashes, XORed with the mask.
  claim every block in 0..blocks {
    lanes.is_without_xored(next.open[block], @open[block], clashes[block], mask)
  }

  // A step is only a dead end if a waiting group has fewer masks than settings.
  claim every lane in 0..16 * blocks {
    has_bit32(result, lane)
      == (has_bit32(step.later, lane) and is_short(next.open[lane / 16], lane, roster))
  }

  var short: Lanes = 0
  for block in 0..blocks {
    invariant every lane in 0..32 {
      has_bit32(short, lane) == (lane < 16 * block and is_short(next.open[lane / 16], lane, roster))
    }

    spec earlier = next.open
    bits = u16.wrap(roster.partners[step.lane] >> (16 * block))
    var open = [[u32(0); 16]; planes]
    for plane in 0..planes {
      invariant every done in 0..block { next.open[done] == earlier[done] }
      invariant every to in 0..planes {
        from = lanes.xored_plane<planes>(to, mask)
        if from < plane {
          next.open[block][to] == open[from] and every k in 0..16 {
            open[from][k]
              == @open[block][to][k] & ~lanes.xored_word(clashes[block][from][k], mask & 31)
          }
        }
      }

      proof lanes.planes_trade_places<planes>(plane, mask)
      moved_to = lanes.xored_plane<planes>(plane, mask)
      open[plane] = lanes.without(@open[block][moved_to], lanes.xored(clashes[block][plane], mask))
      next.open[block][moved_to] = open[plane]

      bit = lanes.plane_of(mask, plane)
      var row = [u32(0); 16]
      for k in 0..16 {
        known = @partners[block][plane][k]
        row[k] = if (bits >> k) & 1 == 1 { known | bit } else { known }
      }

      next.partners[block][plane] = row
    }

    proof lanes.moved_planes_keep_sizes(next.open[block], open, mask)
    proof lanes.rows_remove_each_mask(next.open[block], @open[block], clashes[block], mask)

    var needed = [u32(0); 16]
    for k in 0..16 { needed[k] = roster.unplaced[16 * block + k] }
    short = with_block(short, block, lanes.lanes_below(lanes.sizes(open), needed))
  }

  next.waiting = step.later
  short & step.later
}

spec fn is_short<planes, blocks>(open: Sets<planes>, lane: Int, roster: Roster<blocks>) -> Bool {
  0 <= lane < 16 * blocks and lanes.size_in_lane(open, lane % 16) < roster.unplaced[lane]
}

inline fn with_block(earlier: Lanes, block: Size, bits: u32) -> Lanes {
  require block < 2
  claim every lane in 0..32 {
    has_bit32(result, lane) == (has_bit32(earlier, lane) or has_bit32(bits, lane - 16 * block))
  } by bits

  earlier | (bits << (16 * block))
}

// A step is charged for the waiting groups, up to the first of them that's short of masks.
pub inline fn charged_lanes(waiting: Lanes, short: Lanes) -> Lanes {
  waiting & (short ^ (short -% 1))
}

pub inline fn Roster.add_work(self, charged: Lanes, edit totals: [u32; 16 * blocks]) {
  for k in 0..16 * blocks {
    totals[k] += if (charged >> k) & 1 == 1 { @work[k] } else { 0 }
  }
}

pub inline fn Roster.work_of_step(self, charged: Lanes) -> Int {
  var total: u32 = 0
  for k in 0..16 * blocks {
    total += if (charged >> k) & 1 == 1 { @work[k] } else { 0 }
  }

  @work_per_step + total
}

inline fn tightest_lane<planes, blocks>(open: [Sets<planes>; blocks], waiting: Lanes) -> u32 {
  var keys = [u32.max_value(); 16]
  for block in 0..blocks {
    sizes = lanes.sizes(open[block])
    bits = u16.wrap(waiting >> (16 * block))
    for k in 0..16 {
      key = (sizes[k] << 5) | u32(16 * block + k)
      keys[k] = if (bits >> k) & 1 == 1 { min(keys[k], key) } else { keys[k] }
    }
  }

  var least = u32.max_value()
  for k in 0..16 { least = min(least, keys[k]) }
  least % u32(16 * blocks)  // A key's low bits are its lane.
}

// Once few enough groups are left, they're moved into one block, which halves the cost of a step.
pub inline fn narrowed<planes, blocks>(
  roster: Roster<blocks>,
  board: Board<planes, blocks>,
) -> (Roster<1>, Board<planes, 1>) {
  // The shared lane stays last, and any lanes that have no group are copies of it.
  shared = u32(shared_lane<blocks>())
  var sources = [shared; 16], kept = board.waiting | roster.loners
  for k in 0..most_groups<1>() {
    sources[k] = u32((kept | u32(1) << shared).trailing_zeros())
    kept &= kept -% 1
  }

  wide_partners = picked(roster.partners, sources)
  var partners = [u32(0); 16]
  for to in 0..16 {
    for k in 0..16 {
      partners[k] |= ((wide_partners[k] >> (sources[to] & 31)) & 1) << to
    }
  }

  narrow_roster = Roster<1> {
    groups: picked(roster.groups, sources),
    partners,
    unplaced: picked(roster.unplaced, sources),
    work: picked(roster.work, sources),
    loners: picked_lanes(roster.loners, sources),
    work_per_step: roster.work_per_step,
    counts_zero: roster.counts_zero,
  }

  narrow_board = Board<planes, 1> {
    open: [picked_sets(board.open, sources)],
    partners: [picked_sets(board.partners, sources)],
    waiting: picked_lanes(board.waiting, sources),
  }

  (narrow_roster, narrow_board)
}

inline fn picked<size>(values: [u32; size], sources: Row) -> Row {
  var first = [u32(0); 16], second = [u32(0); 16]
  for k in 0..16 { (first[k], second[k]) = (values[k], values[size - 16 + k]) }
  picked_from(first, second, sources)
}

inline fn picked_sets<planes, blocks>(sets: [Sets<planes>; blocks], sources: Row) -> Sets<planes> {
  var rows = [[u32(0); 16]; planes]
  for plane in 0..planes {
    rows[plane] = picked_from(sets[0][plane], sets[blocks - 1][plane], sources)
  }

  rows
}

inline fn picked_from(first: Row, second: Row, sources: Row) -> Row {
  var row = [u32(0); 16]
  for k in 0..16 {
    row[k] = if sources[k] < 16 { first[sources[k] & 15] } else { second[sources[k] & 15] }
  }

  row
}

inline fn picked_lanes(wide: Lanes, sources: Row) -> Lanes {
  var bits = [u32(0); 16]
  for k in 0..16 { bits[k] = (wide >> (sources[k] & 31)) & 1 }
  lanes.lanes_below([0; 16], bits)
}
