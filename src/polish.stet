// Improves a valid assignment, by moving one setting at a time to the mask where it causes the
// least confusion. A move never makes two important effects collide.
import ./masks { Mask }
import ./search { Problem }
import ./small_polish
import ./walsh

// Counts the ways in which two effects share a mask. Any amount of an earlier kind is worse than a
// later one.
pub data Confusion {
  of_settings: Int = 0,         // A setting shares with a pair.
  of_suspected_pairs: Int = 0,  // A suspected pair shares with another pair.
  of_all_pairs: Int = 0,        // Any two pairs share.
}

Confusion is Ordered

pub data Candidate { masks: List<Mask>, confusion: Confusion }

// Stops when no move helps, or `work` runs out. That counts down by one for each mask looked up.
pub fn polish(problem: Problem, take masks: List<Mask>, edit work: Int) -> Candidate {
  work -= problem.trials + masks.size * masks.size
  match problem.trials {
    2..=64 => small_polish.polish<1>(problem, masks, edit work)
    128 => small_polish.polish<2>(problem, masks, edit work)
    else => polish_large(problem, masks, edit work)
  }
}

fn polish_large(problem: Problem, masks: [Mask], edit work: Int) -> Candidate {
  partners = problem.partners
  var tally = Tally(problem.trials, masks.size)
  for setting, mask in masks { tally.place(setting, mask, partners[setting]) }

  var setting = 0, unmoved = 0
  while unmoved < masks.size and work > 0 {
    before = tally.lift(setting, partners[setting])
    after = tally.best_mask(before, partners[setting], edit work)
    tally.place(setting, after, partners[setting])
    unmoved = if after == before { unmoved + 1 } else { 1 }
    setting = (setting + 1) % masks.size
  }

  Candidate { masks: tally.masks, confusion: tally.confusion() }
}

type Owner = nobody | setting | suspected_pair

// What each mask holds, for the settings that are placed.
type Tally {
  masks: List<Mask>,  // This has 0 for a setting that isn't placed.
  owners: List<Owner>,
  pair_counts: List<u32>,
}

fn Tally.new(trials: Size, settings: Size) -> Tally {
  Tally {
    masks: List.filled(settings, u16(0)),
    owners: List.filled(trials, Owner.nobody),
    pair_counts: List.filled(trials, u32(0)),
  }
}

fn Tally.place(edit self, setting: Size, mask: Mask, partners: [Size]) {
  for other in @masks {
    if other != 0 { @pair_counts[mask ^ other] += 1 }
  }

  for partner in partners {
    if @masks[partner] != 0 { @owners[mask ^ @masks[partner]] = :suspected_pair }
  }

  @owners[mask] = :setting
  @masks[setting] = mask
}

// Takes a setting out, when all are placed, and returns the mask that it had.
fn Tally.lift(edit self, setting: Size, partners: [Size]) -> Mask {
  mask = replace(edit @masks[setting], 0)
  @owners[mask] = :nobody
  for partner in partners { @owners[mask ^ @masks[partner]] = :nobody }
  for other in @masks {
    if other != 0 { @pair_counts[mask ^ other] -= 1 }
  }

  mask
}

// Returns the best mask for the setting that's lifted. A tie goes to `current`, so the moves end.
fn Tally.best_mask(self, current: Mask, partners: [Size], edit work: Int) -> Mask {
  var best = current, least = @added_confusion(current, partners, @sharing_for(current))
  work -= 3 * @masks.size
  if least == Confusion {} { return current }

  work -= @owners.size
  sharing = if @has_many_candidates(current) { @sharing_for_every_mask() } else { none }
  for number in 1..@owners.size {
    mask = u16(number)
    if @owners[mask] != :nobody or 3 * Int(@pair_counts[mask]) > least.of_settings { continue }
    if partners.any(partner => @owners[mask ^ @masks[partner]] != :nobody) { continue }
    added = @added_confusion(mask, partners, sharing?.at(mask) else @sharing_for(mask))
    work -= @masks.size
    if added < least { (best, least) = (mask, added) }
  }

  best
}

// Returns how much the confusion would grow, if the setting that's lifted had this mask.
fn Tally.added_confusion(self, mask: Mask, partners: [Size], sharing: Sharing) -> Confusion {
  Confusion {
    // If A shares with B × C, then B shares with A × C, and C with A × B.
    of_settings: 3 * Int(@pair_counts[mask]),
    of_suspected_pairs: sharing.with_suspected
      + partners.sum(partner => Int(@pair_counts[mask ^ @masks[partner]])),
    of_all_pairs: sharing.with_any,
  }
}

// Counts the ways in which the pairs of the setting that's lifted would share with other pairs.
data Sharing { with_suspected: Int = 0, with_any: Int = 0 }

fn Tally.sharing_for(self, mask: Mask) -> Sharing {
  var sharing = Sharing {}
  for other in @masks {
    if other == 0 { continue }
    sharing.with_suspected += Int(@owners[mask ^ other] == :suspected_pair)
    sharing.with_any += @pair_counts[mask ^ other]
  }

  sharing
}

// Each has a count for every mask, times the number of trials.
data SharingTables { with_suspected: List<Int>, with_any: List<Int> }

fn SharingTables.at(self, mask: Mask) -> Sharing {
  bits = @with_any.size.trailing_zeros()
  Sharing { with_suspected: @with_suspected[mask] >> bits, with_any: @with_any[mask] >> bits }
}

// Returns true if it's likely to be quicker to work out every mask's sharing than each one's.
fn Tally.has_many_candidates(self, current: Mask) -> Bool {
  most = @pair_counts[current]
  var candidates = 0
  for mask, pairs in @pair_counts {
    candidates += Int((pairs <= most) & (@owners[mask] == :nobody))
  }

  candidates * @masks.size > 32 * @owners.size
}

// Summing a table at a mask's XOR with each setting is a convolution, which the Walsh-Hadamard
// transform turns into a product.
fn Tally.sharing_for_every_mask(self) -> SharingTables {
  var settings = @owners.map(owner => Int(owner == :setting))
  var with_suspected = @owners.map(owner => Int(owner == :suspected_pair))
  walsh.transform(edit settings)
  walsh.transform(edit with_suspected)

  // The pairs are the settings convolved with themselves, apart from each with itself, and halved.
  placed = settings[0]
  var with_any = settings
  for i, edit contrast in with_any {
    with_suspected[i] *= contrast
    contrast *= (contrast * contrast - placed) / 2
  }

  walsh.transform(edit with_suspected)
  walsh.transform(edit with_any)
  SharingTables { with_suspected, with_any }
}

fn Tally.confusion(self) -> Confusion {
  var total = Confusion {}
  for mask, owner in @owners {
    pairs = Int(@pair_counts[mask])
    total.of_all_pairs += pairs * (pairs - 1) / 2
    match owner {
      :setting => total.of_settings += pairs
      :suspected_pair => total.of_suspected_pairs += pairs - 1
      :nobody => {}
    }
  }

  total
}
