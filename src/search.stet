// A backtracking search for masks that keep the important effects apart. It places the setting with
// the fewest masks left, and skips assignments that only relabel one that has already failed.
import ./assignment { counts_of_an_assignment, is_impossible, keeps_apart }
import ./draws { Draws }
import ./lane_search { LaneSearch }
import ./masks { Mask, TrialCount }
import ./set_search
import ./study { Study }

// What the search asks of an assignment, besides keeping the important effects apart.
pub type Goal =
  | odd_masks  // Each setting has an odd number of bits. Pairs have even, so the two can't share.
  // No setting shares with any pair. This finds more than odd_masks, but is slower.
  | clear_settings
  | nothing_more

pub type Outcome = found(List<Mask>) | impossible | unfinished

// Settings that have the same partners, apart from each other. They can trade masks freely, so a
// mask that fails for one of them fails for all.
pub type Group = List<Size>

// What a search needs to know of a study. It's worked out once, for all of the attempts.
pub data Problem {
  trials: TrialCount,
  partners: List<List<Size>>,
  groups: List<Group>,  // Those whose settings have the most partners come first.
  is_ruled_out: Bool,   // Counting shows that there's no assignment.
}

pub fn Problem.new(study: Study) -> Problem {
  // Counting never rules out a study that some assignment would do for.
  claim if result.is_ruled_out { is_impossible(study) }

  partners = study.partners()
  spare_masks = study.trials - 1 - study.settings.size - study.pairs.size
  is_ruled_out = spare_masks < 0 or breaks_parity(study.trials, partners, spare_masks)
  prove every masks: List<Mask> {
    if keeps_apart(study, masks) { not is_ruled_out }
  } by {
    counts_of_an_assignment(study, partners, masks)
  }

  Problem { trials: study.trials, groups: group_settings(partners), is_ruled_out, partners }
}

// Makes attempts at one goal.
pub type Searcher { problem: read Problem, goal: Goal, method: Method }

type Method = ruled_out | sets | lanes(LaneSearch)

pub fn Searcher.new(problem: Problem, goal: Goal) -> Searcher {
  // With no higher goal, the search is only skipped if counting has ruled the study out.
  claim if goal == :nothing_more { (result.method is :ruled_out) == problem.is_ruled_out }

  // One setting's pairs all have different masks, and these goals let no setting have any of them.
  is_crowded = goal != :nothing_more and 2 * problem.partners.size > problem.trials
  method: Method = if problem.is_ruled_out or is_crowded {
    :ruled_out
  } else if lane_search.fits(problem) {
    :lanes(LaneSearch(problem, goal))
  } else {
    :sets
  }

  Searcher { problem, goal, method }
}

// Searches until it knows the answer, or meets a dead end with no work left. `work` counts down, by
// `work_to_filter` for each group that's looked at.
pub fn Searcher.attempt(edit self, edit draws: Draws, edit work: Int) -> Outcome {
  match edit @method {
    :ruled_out => :impossible
    :sets => set_search.search(@problem, @goal, edit draws, edit work)
    :lanes(search) => search.attempt(@problem, edit draws, edit work)
  }
}

// The work decides where an attempt stops, and so which masks a study gets. It's charged at this
// fixed price, whatever it really costs to find the masks that a setting has left.
pub inline fn Problem.work_to_filter(self, setting: Size) -> Int {
  words = match @trials {
    2..=64 => 1
    65..=256 => 4
    257..=1024 => 16
    1025..=8192 => 128
    else => 1024
  }

  words * (1 + @partners[setting].size)
}

// From four trials up, the XOR of all the masks is 0. A setting is in that XOR once by itself and
// once for each partner, so it cancels if it has an odd number of them. The other settings and the
// spare masks then have to XOR to 0, which one or two different masks can't do. Backtracking takes
// very long to find that out.
fn breaks_parity(trials: Int, partners: [List<Size>], spare_masks: Int) -> Bool {
  uncanceled = partners.count(others => others.size % 2 == 0) + spare_masks
  trials >= 4 and 1 <= uncanceled <= 2
}

fn group_settings(partners: [List<Size>]) -> List<Group> {
  var groups = List<Group>(), by_partners = Map<List<Size>, Size>()
  for setting, others in partners {
    // If two members are partners, their lists only match once each is added to its own.
    with_itself = (others + [setting]).sorted()
    if (by_partners.get(others) else by_partners.get(with_itself)) is some(group) {
      groups[group].push(setting)
    } else {
      by_partners[others] = groups.size
      by_partners[with_itself] = groups.size
      groups.push([setting])
    }
  }

  groups.sort_by(group => -partners[group[0]].size)
  groups
}
