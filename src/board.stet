// The state of a small search, with a lane for each group. It has the masks that every group has
// left, so a step narrows them all at once, and is taken back by dropping its board.
import ./lanes { LaneSet, Row, Sets, SmallMask }

// A bit for each lane.
pub type Lanes = u32

// The groups that are in the lanes, which come in `blocks` of 16. The last lane never has a group.
// Its open masks are those that are free for a pair.
pub data Roster<blocks> {
  groups: [u32; 16 * blocks],  // These are positions in the problem's list, and are in its order.
  partners: [Lanes; 16 * blocks],
  unplaced: [u32; 16 * blocks],
  work: [u32; 16 * blocks],
  loners: Lanes,         // This has the group with no partners, which waits until it's the last.
  usual_partners: Size,  // Few settings have more placed partners than this.
  bars_pairs: Bool,      // No setting can have the mask of any pair.
}

// One step of the search, with what it needs to try any mask for its setting.
pub data Board<planes, blocks> {
  open: [Sets<planes>; blocks],
  // The masks of each group's placed partners. If settings and pairs draw on the same masks, 0
  // counts as one, since a setting by itself then needs a free mask just as its pairs do.
  partners: [Sets<planes>; blocks],
  // When the step's setting takes a mask, each group loses these, XORed with that mask.
  clashes: [Sets<planes>; blocks],
  barred: [u32; planes],  // The goal makes these clash for every group.
  lane: u32,              // This has the step's setting.
  waiting: Lanes,         // The next step will choose among these.
}

// Returns the masks that the step's setting can take.
pub inline fn Board.choices(self) -> LaneSet<planes> {
  lanes.in_lane(@open[@lane / 16 % u32(blocks)], @lane % 16)
}

// Returns the masks that each group has left, once the step's setting has this one.
pub inline fn Board.open_after(self, mask: SmallMask) -> [Sets<planes>; blocks] {
  var open = [[[u32(0); 16]; planes]; blocks]
  for block in 0..blocks {
    open[block] = lanes.without_xored(@open[block], @clashes[block], mask)
  }

  open
}

// Returns the lanes whose groups have too few masks left.
pub inline fn short_lanes<planes, blocks>(
  roster: Roster<blocks>,
  open: [Sets<planes>; blocks],
) -> Lanes {
  var short: Lanes = 0
  for block in 0..blocks {
    var needed = [u32(0); 16]
    for k in 0..16 { needed[k] = roster.unplaced[16 * block + k] }
    short |= lanes.lanes_below(lanes.sizes(open[block]), needed) << (16 * block)
  }

  short
}

// A step is charged for the waiting groups, up to the first of them that's short of masks.
pub inline fn charged_lanes(waiting: Lanes, short: Lanes) -> Lanes {
  waiting & (short ^ (short -% 1))
}

pub inline fn Roster.work_for(self, charged: Lanes) -> Int {
  var total: u32 = 0
  for k in 0..16 * blocks {
    total +%= if (charged >> k) & 1 == 1 { @work[k] } else { 0 }
  }

  total
}

// Returns the next step's board. `open` is what `open_after` gave for the mask.
pub inline fn Board.after(
  self,
  mask: SmallMask,
  open: [Sets<planes>; blocks],
  roster: Roster<blocks>,
) -> Board<planes, blocks> {
  var partners = [[[u32(0); 16]; planes]; blocks], barred = [u32(0); planes]
  for plane in 0..planes {
    bit = lanes.plane_of(mask, plane)
    barred[plane] = @barred[plane] | if roster.bars_pairs { bit } else { 0 }
    for block in 0..blocks {
      bits = u16.wrap(roster.partners[@lane % u32(16 * blocks)] >> (16 * block))
      for k in 0..16 {
        known = @partners[block][plane][k]
        partners[block][plane][k] = if (bits >> k) & 1 == 1 { known | bit } else { known }
      }
    }
  }

  begin_step(roster, open, partners, barred, @waiting)
}

// Returns a board for placing a setting from the first of the groups with the fewest masks left.
pub inline fn begin_step<planes, blocks>(
  roster: Roster<blocks>,
  open: [Sets<planes>; blocks],
  partners: [Sets<planes>; blocks],
  barred: [u32; planes],
  waiting: Lanes,
) -> Board<planes, blocks> {
  lane = tightest_lane(open, waiting)
  others = waiting & ~(u32(roster.unplaced[lane] == 1) << lane)

  // Its partners have to make a free mask with it.
  var clashes = [[[u32(0); 16]; planes]; blocks]
  for block in 0..blocks {
    bits = u16.wrap(roster.partners[lane] >> (16 * block))
    for plane in 0..planes {
      taken = ~open[blocks - 1][plane][15]
      for k in 0..16 {
        own = barred[plane] & has_group[32 - 16 * (blocks - block) + k]
        clashes[block][plane][k] = if (bits >> k) & 1 == 1 { own | taken } else { own }
      }
    }
  }

  // Its pairs take masks that the pairs of other settings then can't have. A loop of a steady
  // length is quicker than one that stops when it's done, and a partner that's repeated changes
  // nothing.
  var own_partners = lanes.in_lane(partners[lane / 16], lane % 16), count = own_partners.size()
  if count > 0 {
    first = own_partners.least()
    for i in 0..max(count, roster.usual_partners) {
      next = own_partners.least()
      partner = if i < count { next } else { first }
      own_partners.remove_least()
      for block in 0..blocks {
        lanes.add_xored(edit clashes[block], partners[block], partner)
      }
    }
  }

  Board {
    open,
    partners,
    clashes,
    barred,
    lane,
    waiting: if others == 0 { roster.loners } else { others },
  }
}

const has_group: [u32; 32] = all_but_last()

fn all_but_last() -> [u32; 32] {
  var row = [u32.max_value(); 32]
  row[31] = 0
  row
}

inline fn tightest_lane<planes, blocks>(open: [Sets<planes>; blocks], waiting: Lanes) -> u32 {
  var keys = [u32.max_value(); 16]
  for block in 0..blocks {
    sizes = lanes.sizes(open[block])
    bits = u16.wrap(waiting >> (16 * block))
    for k in 0..16 {
      key = (sizes[k] << 5) | u32(16 * block + k)
      keys[k] = if (bits >> k) & 1 == 1 { min(keys[k], key) } else { keys[k] }
    }
  }

  var least = u32.max_value()
  for k in 0..16 { least = min(least, keys[k]) }
  least % u32(16 * blocks)
}

// Once few enough groups are left, they're moved into one block, which halves the cost of a step.
pub inline fn narrowed<planes, blocks>(
  roster: Roster<blocks>,
  board: Board<planes, blocks>,
) -> (Roster<1>, Board<planes, 1>) {
  require blocks == 2

  var sources = [u32(31); 16], kept = board.waiting | roster.loners | (u32(1) << board.lane)
  for k in 0..15 {
    sources[k] = u32((kept | 1 << 31).trailing_zeros())
    kept &= kept -% 1
  }

  wide_partners = picked(roster.partners, sources)
  var partners = [u32(0); 16]
  for to in 0..15 {
    for k in 0..16 {
      partners[k] |= ((wide_partners[k] >> (sources[to] & 31)) & 1) << to
    }
  }

  narrow_roster = Roster<1> {
    groups: picked(roster.groups, sources),
    partners,
    unplaced: picked(roster.unplaced, sources),
    work: picked(roster.work, sources),
    loners: picked_lanes(roster.loners, sources),
    usual_partners: roster.usual_partners,
    bars_pairs: roster.bars_pairs,
  }

  narrow_board = Board<planes, 1> {
    open: [picked_sets(board.open, sources)],
    partners: [picked_sets(board.partners, sources)],
    clashes: [picked_sets(board.clashes, sources)],
    barred: board.barred,
    lane: u32(picked_lanes(u32(1) << board.lane, sources).trailing_zeros()),
    waiting: picked_lanes(board.waiting, sources),
  }

  (narrow_roster, narrow_board)
}

inline fn picked<size>(values: [u32; size], sources: Row) -> Row {
  var first = [u32(0); 16], second = [u32(0); 16]
  for k in 0..16 { (first[k], second[k]) = (values[k], values[16 + k]) }
  picked_from(first, second, sources)
}

inline fn picked_sets<planes, blocks>(sets: [Sets<planes>; blocks], sources: Row) -> Sets<planes> {
  var rows = [[u32(0); 16]; planes]
  for plane in 0..planes {
    rows[plane] = picked_from(sets[0][plane], sets[1][plane], sources)
  }

  rows
}

inline fn picked_from(first: Row, second: Row, sources: Row) -> Row {
  var row = [u32(0); 16]
  for k in 0..16 {
    row[k] = if sources[k] < 16 { first[sources[k] & 15] } else { second[sources[k] & 15] }
  }

  row
}

inline fn picked_lanes(wide: Lanes, sources: Row) -> Lanes {
  var bits = [u32(0); 16]
  for k in 0..16 { bits[k] = (wide >> (sources[k] & 31)) & 1 }
  lanes.lanes_below([0; 16], bits)
}
