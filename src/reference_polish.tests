// Polishing as it was first written, with no shortcuts for speed. A study has to keep its masks
// from one release to the next, so the real one has to match its moves and its work.
import ./masks { Mask }
import ./polish { Candidate, Confusion }
import ./study { Study }

pub fn reference_polish(study: Study, masks: [Mask], edit work: Int) -> Candidate {
  partners = study.partners()
  var tally = Tally(study.trials, masks.size)
  for setting, mask in masks { tally.place(setting, mask, partners[setting]) }
  work -= study.trials + masks.size * masks.size

  var setting = 0, unmoved = 0
  while unmoved < masks.size and work > 0 {
    before = tally.lift(setting, partners[setting])
    after = tally.best_mask(before, partners[setting], edit work)
    tally.place(setting, after, partners[setting])
    unmoved = if after == before { unmoved + 1 } else { 1 }
    setting = (setting + 1) % masks.size
  }

  Candidate { masks: tally.masks, confusion: tally.confusion() }
}

type Owner = nobody | setting | suspected_pair

// What each mask holds, for the settings that are placed.
type Tally {
  masks: List<Mask>,  // This has 0 for a setting that isn't placed.
  owners: List<Owner>,
  pair_counts: List<u32>,
}

fn Tally.new(trials: Size, settings: Size) -> Tally {
  Tally {
    masks: List.filled(settings, u16(0)),
    owners: List.filled(trials, Owner.nobody),
    pair_counts: List.filled(trials, u32(0)),
  }
}

fn Tally.place(edit self, setting: Size, mask: Mask, partners: [Size]) {
  for other in @masks {
    if other != 0 { @pair_counts[mask ^ other] += 1 }
  }

  for partner in partners {
    if @masks[partner] != 0 { @owners[mask ^ @masks[partner]] = :suspected_pair }
  }

  @owners[mask] = :setting
  @masks[setting] = mask
}

// Takes a setting out, when all are placed, and returns the mask that it had.
fn Tally.lift(edit self, setting: Size, partners: [Size]) -> Mask {
  mask = replace(edit @masks[setting], 0)
  @owners[mask] = :nobody
  for partner in partners { @owners[mask ^ @masks[partner]] = :nobody }
  for other in @masks {
    if other != 0 { @pair_counts[mask ^ other] -= 1 }
  }

  mask
}

// Returns the best mask for the setting that's lifted. A tie goes to `current`, so the moves end.
fn Tally.best_mask(self, current: Mask, partners: [Size], edit work: Int) -> Mask {
  var best = current, least = @added_confusion(current, partners)
  work -= 3 * @masks.size
  if least == Confusion {} { return current }

  work -= @owners.size
  for number in 1..@owners.size {
    mask = u16(number)
    if @owners[mask] != :nobody or 3 * Int(@pair_counts[mask]) > least.of_settings { continue }
    if partners.any(partner => @owners[mask ^ @masks[partner]] != :nobody) { continue }
    added = @added_confusion(mask, partners)
    work -= @masks.size
    if added < least { (best, least) = (mask, added) }
  }

  best
}

// Returns how much the confusion would grow, if the setting that's lifted had this mask.
fn Tally.added_confusion(self, mask: Mask, partners: [Size]) -> Confusion {
  // If A shares with B × C, then B shares with A × C, and C with A × B.
  var added = Confusion { of_settings: 3 * Int(@pair_counts[mask]) }
  for other in @masks {
    if other == 0 { continue }
    added.of_suspected_pairs += Int(@owners[mask ^ other] == :suspected_pair)
    added.of_all_pairs += @pair_counts[mask ^ other]
  }

  for partner in partners {
    added.of_suspected_pairs += @pair_counts[mask ^ @masks[partner]]
  }

  added
}

fn Tally.confusion(self) -> Confusion {
  var total = Confusion {}
  for mask, owner in @owners {
    pairs = Int(@pair_counts[mask])
    total.of_all_pairs += pairs * (pairs - 1) / 2
    match owner {
      :setting => total.of_settings += pairs
      :suspected_pair => total.of_suspected_pairs += pairs - 1
      :nobody => {}
    }
  }

  total
}
