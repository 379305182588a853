import random
import ./samples { all_pairs, has_no_collision, separate_pairs, study_of }

test "plans twelve settings in 32 trials, with up to 15 pairs" {
  var rng = random.new(each(0..100))
  study = study_of(32, 12, rng.sample(all_pairs(12), rng.between(0, 15)))
  expect has_no_collision(study, plan(study).masks)
}

test "uses every mask if it has to" {
  star = List.filled_by(15, i => (0, i + 1))
  study = each(
    study_of(2, 1),
    study_of(32, 31),
    study_of(32, 16, star),
    study_of(16, 10, separate_pairs(5)),
  )
  expect has_no_collision(study, plan(study).masks)
}

test "32 trials hold nine separate pairs and not ten, though there are masks enough" {
  expect plan(study_of(32, 18, separate_pairs(9))).masks.size == 18
  expect plan(study_of(32, 20, separate_pairs(10))) fails :impossible
}

test "more important effects than masks is impossible" {
  expect plan(study_of(32, 32)) fails :impossible
  expect plan(study_of(32, 12, all_pairs(12)[..20])) fails :impossible
}

test "a search that's cut short gives up, and doesn't say impossible" {
  expect find_masks(Problem(study_of(32, 7, all_pairs(7))), 10) fails :gave_up
}

// Counts the sets of `size` masks whose XOR is `target`.
fn sets_that_xor_to(target: Mask, size: Int, masks: [Mask]) -> Int {
  if size == 0 { return Int(target == 0) }
  if masks.is_empty() { return 0 }
  sets_that_xor_to(target, size, masks[1..])
    + sets_that_xor_to(target ^ masks[0], size - 1, masks[1..])
}

// These are the numbers of words of lengths three and four in the best designs of Chen, Sun and
// Wu's catalogue (1993).
test "with no pairs named, it finds the designs of minimum aberration" {
  (trials, settings, threes, fours) = each(
    (8, 4, 0, 1),
    (8, 5, 2, 1),
    (16, 5, 0, 0),
    (16, 6, 0, 3),
    (16, 8, 0, 14),
    (16, 9, 4, 14),
    (16, 12, 16, 39),
    (32, 6, 0, 0),
    (32, 7, 0, 1),
    (32, 8, 0, 3),
    (32, 9, 0, 6),
    (32, 10, 0, 10),
    (32, 11, 0, 25),
    (32, 12, 0, 38),
    (32, 16, 0, 140),
    (32, 17, 8, 140),
    (64, 8, 0, 0),
    (64, 12, 0, 6),
  )
  masks = plan(study_of(trials, settings)).masks
  expect (sets_that_xor_to(0, 3, masks), sets_that_xor_to(0, 4, masks)) == (threes, fours)
}

test "twelve settings stay clear of every pair, with a few pairs named" {
  var rng = random.new(each(0..30))
  masks = plan(study_of(32, 12, rng.sample(all_pairs(12), rng.between(1, 10)))).masks
  expect sets_that_xor_to(0, 3, masks) == 0
}

test "no trial repeats another, unless there are more trials than combinations" (seed: u32) {
  var rng = random.new(seed)
  settings = rng.between(1, 12)
  design = plan(study_of(32, settings, rng.sample(all_pairs(settings), rng.below(6))))
  rows = List.filled_by(32, trial => design.masks.map(mask => (mask & u16(trial)).count_ones() % 2))
  expect Set.of(rows).size == min(32, 1 << settings)
}

// The first version of the planner chose these masks, before any of it was tuned.
test "a study keeps the masks that it has always had" {
  (trials, pair_count, masks) = each(
    (32, 13, "16 8 25 1 19 13 2 14 4 21 7 11 26 22"),
    (64, 32, "2 32 63 38 48 4 8 1 13 27 53 41 16 58 54 51 57 7 44 14 18 35 47"),
    (
      128,
      60,
      "64 58 25 1 113 74 127 30 109 38 11 61 73 4 52 107 118 23 8 92 85 67 51 16 120 82 37 13 "
        + "32 41",
    ),
    (
      256,
      60,
      "32 246 231 8 64 179 60 193 220 31 13 228 113 102 203 82 128 161 85 131 171 94 4 26 189 "
        + "223 211 39 71 133 16 50 146 19 200 127 217 112 109 73",
    ),
  )
  n = masks.split(' ').list().size
  pairs = List.filled_by(pair_count, i => (i % n, (i + 1 + 2 * (i / n) + i * i % 5) % n))
  expect plan(study_of(trials, n, pairs)).masks.map(mask => "{mask}").join(" ") == masks
}
