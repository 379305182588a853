test "draws and skips as a plain generator does" (steps: List<(u8, u8)>) {
  var draws = Draws(), rng = random.new(1)
  for (skipped, bits) in steps {
    draws.skip(skipped)
    for _ in 0..skipped { _ = rng.next() }
    expect draws.below(1 << (bits % 17)) == rng.below(1 << (bits % 17))
  }
}

test "skips past the last landmark" {
  count = landmarks.size * spacing + each(-1, 0, 100)
  var draws = Draws(), rng = random.new(1)
  draws.skip(count)
  for _ in 0..count { _ = rng.next() }
  expect draws.below(65_536) == rng.below(65_536)
}
