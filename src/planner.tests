import ./samples { all_pairs, has_no_collision, separate_pairs, study_of }

test "plans twelve settings in 32 trials, with up to 15 pairs" {
  var rng = random.new(each(0..100))
  study = study_of(32, 12, rng.sample(all_pairs(12), rng.between(0, 15)))
  expect has_no_collision(study, plan(study).masks)
}

test "uses every mask if it has to" {
  star = List.filled_by(15, i => (0, i + 1))
  study = each(
    study_of(2, 1),
    study_of(32, 31),
    study_of(32, 16, star),
    study_of(16, 10, separate_pairs(5)),
  )
  expect has_no_collision(study, plan(study).masks)
}

test "32 trials hold nine separate pairs and not ten, though there are masks enough" {
  expect plan(study_of(32, 18, separate_pairs(9))).masks.size == 18
  expect plan(study_of(32, 20, separate_pairs(10))) fails :impossible
}

test "more important effects than masks is impossible" {
  expect plan(study_of(32, 32)) fails :impossible
  expect plan(study_of(32, 12, all_pairs(12)[..20])) fails :impossible
}

test "a search that's cut short gives up, and doesn't say impossible" {
  expect find_masks(study_of(32, 7, all_pairs(7)), 10) fails :gave_up
}
