import ./samples { has_no_collision, study_of }

fn pair(first: Size, second: Size) -> Effect { :pair(Pair { first, second }) }

test "lists what shares a mask, with the important effect first" {
  design = Design(study_of(8, 5, [(2, 3)]), [1, 2, 4, 7, 5])
  expect design.effects_with(3) == [pair(2, 3), pair(0, 1)]
  expect design.effects_with(5) == [:setting(4), pair(0, 2), pair(1, 3)]
  expect design.effects_with(6) == [pair(0, 3), pair(1, 2)]
  expect Design(study_of(8, 3), [1, 2, 4]).effects_with(7).is_empty()
}

test "a collision names both effects" {
  expect Design(study_of(8, 2), [3, 3]) fails Collision { earlier: :setting(0), later: :setting(1) }
  expect Design(study_of(8, 3, [(0, 1)]), [1, 2, 3]) fails Collision {
    earlier: :setting(2),
    later: :pair(Pair { first: 0, second: 1 }),
  }
}

test "accepts just the assignments that have no collision" {
  study = study_of(8, 4, each([], [(0, 1), (2, 3)], [(0, 1), (0, 2), (1, 2)]))
  for code in 0..7 * 7 * 7 * 7 {
    masks = [1, 7, 49, 343].map(place => u16(1 + code / place % 7))
    var accepted = true
    _ = Design(study, masks) catch _ { accepted = false }
    expect accepted == has_no_collision(study, masks)
  }
}
