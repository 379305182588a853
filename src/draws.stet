// The planner's random numbers. They're the same for every study, so the generator's state at
// regular places is worked out as the program is built, and a long skip can start from there.
import random { Rng }

pub type Draws { rng: Rng, position: Int }

pub fn Draws.new() -> Draws { Draws { rng: random.new(seed), position: 0 } }

// Returns what `Rng.below` would.
pub inline fn Draws.below(edit self, end: Int) -> Int {
  require end.is_power_of_two()

  @position += 1
  Int(@rng.next().mul_high(u64(end)))
}

pub inline fn Draws.skip(edit self, count: Size) {
  end = @position + count
  if landmarks.get(end / spacing) is some(landmark) and end % spacing < count {
    (@rng, @position) = (landmark, end - end % spacing)
  }

  for _ in @position..end { _ = @rng.next() }
  @position = end
}

const seed = 1
const spacing = 128

// These reach about as far as the planner's rounds of improvement usually do.
const landmarks: List<Rng> = list_landmarks(6_000)

fn list_landmarks(count: Size) -> List<Rng> {
  var rng = random.new(seed), states = List<Rng>()
  for _ in 0..count {
    states.push(rng)
    for _ in 0..spacing { _ = rng.next() }
  }

  states
}
