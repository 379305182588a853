import random
import ./samples { all_pairs }
import ./study { Pair }

fn all_effects(settings: Size) -> List<Effect> {
  List.filled_by(settings, i => Effect.setting(i))
    + all_pairs(settings).map(((first, second)) => Effect.pair(Pair { first, second }))
}

fn settings_in(effect: Effect) -> List<Size> {
  match effect {
    :setting(i) => [i]
    :pair(pair) => [pair.first, pair.second]
  }
}

// Tries all the levels of all the settings, in the order in which ties are settled.
fn slow_best(mean: Int, terms: [Term], kept: [Bool?], goal: Goal) -> Best {
  var all = List<Best>()
  for number in 0..1 << kept.size {
    highs = number.to_radix(2, kept.size).bytes.map(digit => digit == '1')
    var best = Best { levels: [], prediction: mean }
    for term in terms {
      lows = settings_in(term.effect).count(i => not (kept[i] else highs[i]))
      best.prediction += if lows % 2 == 0 { term.half } else { -term.half }
    }

    for i, level in kept {
      is_used = terms.any(term => settings_in(term.effect).has(i))
      best.levels.push(
        if level is some(high) {
          :kept(high)
        } else if is_used {
          :chosen(highs[i])
        } else {
          :either
        }
      )
    }

    all.push(best)
  }

  all.sorted_by(best => match goal {
    :lowest => Int(best.prediction)
    :highest => -Int(best.prediction)
    :nearest(target) => Int(best.prediction - target).abs()
  })[0]
}

test "the best levels are those that trying every one finds" (seed: u32) {
  var rng = random.new(seed)
  settings = rng.between(1, 6)
  terms = rng.sample(all_effects(settings), rng.below(12))
    .map(effect => Term { effect, half: 4 * rng.between(-3, 3) })
  kept: List<Bool?> =
    List.filled_by(settings, _ => if rng.chance(0.3) { some(rng.chance(0.5)) } else { none })
  goal = each(Goal.lowest, Goal.highest, Goal.nearest(rng.between(0, 80)))
  expect best_levels(40, terms, kept, goal) == slow_best(40, terms, kept, goal)
}

test "only settings that are used and not kept count toward the limit" {
  terms = all_effects(30).map(effect => Term { effect, half: 1 })
  kept: List<Bool?> = List.filled_by(60, i => if i < 5 { some(true) } else { none })
  expect best_levels(0, terms, kept, :highest) fails TooManyToChoose { count: 25 }
}

test "a prediction can be larger than an Int" {
  terms = all_effects(3).map(effect => Term { effect, half: Int.max_value() })
  expect best_levels(0, terms, [none, true, none], :highest).prediction == 6 * i128(Int.max_value())
}
