import random
import ./masks { is_high, max_trials }

fn plain_contrast(values: [Int], mask: Int) -> Int {
  var total = 0
  for trial, value in values {
    total += if is_high(u16(mask), u16(trial)) { value } else { -value }
  }

  total
}

fn random_values(count: Size, seed: Int) -> List<Int> {
  var rng = random.new(seed), values = List<Int>()
  for _ in 0..count { values.push(rng.between(-1_000_000, 1_000_000)) }
  values
}

test "gives each mask the contrast that adding up its trials does" (seed: Int) {
  values = random_values(each(1, 2, 4, 8, 32, 128), seed)
  var contrasts = copy values
  transform(edit contrasts)
  expect contrasts == List.filled_by(values.size, mask => plain_contrast(values, mask))
}

test "works on the most trials" {
  values = random_values(max_trials, 1)
  var contrasts = copy values
  transform(edit contrasts)
  for mask in [0, 1, 0x1234, 0x8000, 0xffff] {
    expect contrasts[mask] == plain_contrast(values, mask)
  }
}
