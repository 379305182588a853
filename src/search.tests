import random
import ./proved_search { find_assignment }
import ./reference_search { reference_search }
import ./samples { all_pairs, has_no_collision, random_masks, random_study, study_of }

// Tries every mask for every setting in order, with no shortcuts but one: any two different masks
// can be relabeled as 1 and 2.
fn plain_search(study: Study, goal: Goal, edit masks: List<Mask>) -> Bool {
  if masks.size == study.settings.size { return true }
  for mask in 1..study.trials {
    if masks.size < 2 and mask != masks.size + 1 { continue }
    masks.push(u16(mask))
    if fits_so_far(study, masks) and meets(goal, masks) and plain_search(study, goal, edit masks) {
      return true
    }

    _ = masks.pop()
  }

  false
}

fn fits_so_far(study: Study, masks: [Mask]) -> Bool {
  var taken = [false; 32]
  for mask in masks {
    if replace(edit taken[mask], true) { return false }
  }

  for pair in study.pairs {
    if pair.second >= masks.size { continue }
    if replace(edit taken[masks[pair.first] ^ masks[pair.second]], true) { return false }
  }

  true
}

fn meets(goal: Goal, masks: [Mask]) -> Bool {
  match goal {
    :odd_masks => masks.all(mask => mask.count_ones() % 2 == 1)
    :clear_settings => masks.all(a => masks.all(b => not masks.has(a ^ b)))
    :nothing_more => true
  }
}

fn is_possible(study: Study, goal: Goal = :nothing_more) -> Bool {
  var draws = Draws(), work = Int.max_value()
  problem = Problem(study)
  var searcher = Searcher(problem, goal)
  match searcher.attempt(edit draws, edit work) {
    :found(masks) => {
      expect has_no_collision(study, masks) and meets(goal, masks)
      true
    }
    :impossible => false
    :unfinished => panic("its work has no limit")
  }
}

fn expect_plain_answer(study: Study) {
  for goal in Goal.all {
    var masks = List<Mask>()
    expect is_possible(study, goal) == plain_search(study, goal, edit masks)
  }
}

test "agrees with a plain search on every study of up to five settings" {
  settings = each(1..=5)
  trials = each(2, 4, 8, 16)
  pairs = all_pairs(settings)
  for chosen in 0..1 << pairs.size {
    var suspected = List<(Int, Int)>()
    for i, pair in pairs {
      if (chosen >> i) & 1 == 1 { suspected.push(pair) }
    }

    expect_plain_answer(study_of(trials, settings, suspected))
  }
}

test "agrees with a plain search when 16 trials are nearly full" (seed: u32) {
  var rng = random.new(seed)
  settings = rng.between(6, 8)
  expect_plain_answer(
    study_of(16, settings, rng.sample(all_pairs(settings), rng.between(13, 15) - settings))
  )
}

// Numbers the settings so that each has many partners before it, which the proved search needs to
// be quick.
fn renumbered(study: Study) -> Study {
  pairs = study.pairs.flat_map(pair => [(pair.first, pair.second), (pair.second, pair.first)])
  var weights = List.filled_by(study.settings.size, i => pairs.count(pair => pair.0 == i))
  var numbers = List.filled(study.settings.size, 0)
  for number in 0..numbers.size {
    next = weights.find_max_by(weight => weight) else panic("there are settings")
    (numbers[next], weights[next]) = (number, Int.min_value())
    for (a, b) in pairs {
      if a == next { weights[b] += numbers.size }
    }
  }

  study_of(study.trials, numbers.size, pairs.map(((a, b)) => (numbers[a], numbers[b])))
}

// Tries the search for large studies too, and returns true if there's an assignment.
fn expect_proved_answer(study: Study) -> Bool {
  ordered = renumbered(study)
  found = find_assignment(ordered)
  if found is some(masks) { expect has_no_collision(ordered, masks) }
  expect is_possible(study) == (found is not none)

  var draws = Draws(), work = Int.max_value()
  outcome = set_search.search(Problem(study), :nothing_more, edit draws, edit work)
  expect (outcome == :impossible) == (found is none)
  found is not none
}

// Two settings are partners if their kinds are, so with few kinds there are large groups.
fn twelve_settings(kind_count: Int, most_pairs: Int, edit rng: random.Rng) -> Study {
  var kinds = List.filled_by(12, i => if i < kind_count { i } else { rng.below(kind_count) })
  rng.shuffle(edit kinds)
  var links = all_pairs(kind_count) + List.filled_by(kind_count, kind => (kind, kind))
  rng.shuffle(edit links)
  var pairs = List<(Int, Int)>()
  for link in links {
    more =
      all_pairs(12).filter(((a, b)) => link == (kinds[a], kinds[b]) or link == (kinds[b], kinds[a]))
    if pairs.size + more.size <= most_pairs { pairs.extend(more) }
  }

  study_of(32, 12, pairs)
}

test "agrees with the proved search on twelve settings in 32 trials" {
  set_time_limit(120s)
  var rng = random.new(1), possible = 0, by_parity = 0, by_search = 0
  for _ in 0..300 {
    study = twelve_settings(rng.between(4, 12), rng.between(16, 19), edit rng)
    if expect_proved_answer(study) {
      possible += 1
    } else if Problem(study).is_ruled_out {
      by_parity += 1
    } else {
      by_search += 1
    }
  }

  // These show that each way to answer was tried.
  expect (possible, by_parity, by_search) == (187, 8, 105)
}

test "agrees with the proved search on any twelve settings" (seed: u32) {
  var rng = random.new(seed)
  _ = expect_proved_answer(twelve_settings(rng.between(2, 12), rng.between(10, 19), edit rng))
}

// Chooses the masks first, and then suspects as many pairs as they keep apart, kind by kind.
fn study_with_an_assignment(trials: TrialCount, edit rng: random.Rng) -> Study {
  count = rng.between(1, min(trials - 1, 40))
  masks = random_masks(trials, count, edit rng)
  kind_count = rng.between(1, 2 * count)
  kinds = List.filled_by(count, _ => rng.below(kind_count))
  var links = all_pairs(count)
    .group_by(((a, b)) => (min(kinds[a], kinds[b]), max(kinds[a], kinds[b])))
    .values()
  rng.shuffle(edit links)

  var pairs = List<(Int, Int)>(), taken = Set.of(masks)
  for more in links {
    wanted = Set.of(more.map(((a, b)) => masks[a] ^ masks[b]))
    if wanted.size == more.size and not taken.has_any(wanted) {
      taken.add_all(wanted)
      pairs.extend(more)
    }
  }

  study = study_of(trials, count, pairs)
  expect has_no_collision(study, masks)
  study
}

test "a study that was made from an assignment is never called impossible" {
  set_time_limit(120s)
  var rng = random.new(1)
  (trials, studies) =
    each((4, 10), (8, 200), (16, 2000), (32, 1000), (64, 300), (128, 100), (256, 50), (4096, 10))
  for _ in 0..studies {
    problem = Problem(study_with_an_assignment(trials, edit rng))

    // An attempt that ran out of work mustn't leave anything behind for the next.
    var searcher = Searcher(problem, :nothing_more), draws = Draws()
    for limit in [0, 1_000, 100_000] {
      var work = limit
      expect searcher.attempt(edit draws, edit work) != :impossible
    }
  }
}

test "matches the published limits for studies in which every pair is important" {
  (trials, most) = each((8, 3), (16, 5), (32, 6), (64, 8), (128, 11))
  expect is_possible(study_of(trials, most, all_pairs(most)))
  expect not is_possible(study_of(trials, most + 1, all_pairs(most + 1)))
}

test "works with each size of set" {
  trials = each(64, 128, 256, 512, 1024, 2048, 8192, 16_384, 65_536)
  expect is_possible(study_of(trials, 20, List.filled_by(19, i => (i, i + 1))), each(Goal.all))
}

test "running out of work isn't taken for impossible" {
  var draws = Draws(), work = 0
  problem = Problem(study_of(32, 7, all_pairs(7)))
  var searcher = Searcher(problem, :nothing_more)
  expect searcher.attempt(edit draws, edit work) == :unfinished
}

// Makes several attempts in a row, as the planner does.
fn expect_reference_attempts(study: Study, work: Int, rounds: Int = 2) {
  problem = Problem(study)
  var draws = Draws(), reference_rng = random.new(1)
  var searchers = Goal.all.map(goal => Searcher(problem, goal))
  for _ in 0..rounds {
    for i, goal in Goal.all {
      var left = work, reference_left = work
      expect searchers[i].attempt(edit draws, edit left)
        == reference_search(study, goal, edit reference_rng, edit reference_left)
      expect left == reference_left
      expect draws.below(1 << 62) == reference_rng.below(1 << 62)
    }
  }
}

test "matches the reference in its answer, its work and its draws" (seed: u32) {
  var rng = random.new(seed)
  study = random_study(each(2, 4, 8, 16, 32, 64, 128, 256, 512), edit rng)
  expect_reference_attempts(study, rng.below(1 << rng.between(8, 16)))
}

test "matches the reference on large studies" {
  var rng = random.new(1)
  (trials, settings, pairs) = each((1024, 60, 700), (4096, 200, 40), (16_384, 30, 400))
  expect_reference_attempts(
    study_of(trials, settings, rng.sample(all_pairs(settings), pairs)),
    1_000_000,
  )
}

// The search has to have failed for a while before it begins to sweep.
test "matches the reference over many long attempts" {
  set_time_limit(120s)
  var rng = random.new(each(0..6))
  (trials, settings, pairs) = each((32, 14, 14), (64, 22, 34), (128, 30, 80))
  study = study_of(trials, settings, rng.sample(all_pairs(settings), pairs))
  expect_reference_attempts(study, 30_000, rounds: 8)
}
