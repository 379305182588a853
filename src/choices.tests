// Returns the levels of two settings, and their total, from a base of 100.
fn best_of_two(first: Int, second: Int, pair: Int, goal: Goal) -> (Bool, Bool, i128) {
  settings = [Weights { own: first, pairs: [] }, Weights { own: second, pairs: [pair] }]
  best = find_best(100, settings, goal)
  (best.levels[0], best.levels[1], best.total)
}

test "a pair can outweigh a setting's own sign" {
  expect best_of_two(8, 2, -1, :highest) == (true, true, 109)
  expect best_of_two(8, 2, -5, :highest) == (true, false, 111)
  expect best_of_two(8, 2, 5, :lowest) == (false, true, 89)
}

test "a tie goes to the choice that's low at the first setting where they differ" {
  expect best_of_two(0, 0, 3, :lowest) == (false, true, 97)
  expect best_of_two(0, 0, 3, :highest) == (false, false, 103)
  expect best_of_two(2, 1, 0, :nearest(100)) == (false, true, 99)
  expect best_of_two(-2, 1, 0, :nearest(100)) == (false, false, 101)
}

test "the nearest total wins, by however little or much" {
  expect best_of_two(8, 4, 0, :nearest(101)) == (true, false, 104)
  expect best_of_two(-8, 4, 0, :nearest(99)) == (true, true, 96)
  expect best_of_two(2, 1, 0, :nearest(i128.max_value())) == (true, true, 103)
  expect best_of_two(-2, 1, 0, :nearest(i128.min_value())) == (true, false, 97)
}

test "with nothing to choose, the total is the base" { expect find_best(7, [], :lowest).total == 7 }
