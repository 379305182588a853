// What the prediction is, and why the model's best choice gives the study's best levels. `highs`
// always has a level for each setting of the study, and a choice has one for each that's open.
part of prediction

pub spec fn is_best(best: Best, mean: Int, terms: [Term], kept: [Bool?], goal: Goal) -> Bool {
  // The prediction is that of these levels, whichever is taken where either will do.
  is_theirs = every highs: List<Bool> {
    if fits(highs, best.levels, kept.size) { best.prediction == predicted(mean, terms, highs) }
  }

  none_is_better = every highs: List<Bool> {
    if obeys(highs, kept) {
      wins_against(best, highs, predicted(mean, terms, highs), goal)
    }
  }

  has_right_kinds(best.levels, terms, kept) and is_theirs and none_is_better
}

pub spec fn predicted(mean: Int, terms: [Term], highs: [Bool]) -> Int {
  mean + terms.sum(term => term.value(highs))
}

spec fn Term.value(self, highs: [Bool]) -> Int { plus_if(is_high_with(@effect, highs), @half) }

pub spec fn is_high_with(effect: Effect, highs: [Bool]) -> Bool {
  match effect {
    :setting(i) => is_high_in(highs, i)
    :pair(pair) => is_high_in(highs, pair.first) == is_high_in(highs, pair.second)
  }
}

spec fn obeys(highs: [Bool], kept: [Bool?]) -> Bool {
  every setting, level in kept {
    if level is some(is_high) { is_high_in(highs, setting) == is_high }
  }
}

// The settings before `end` are as the advice says.
spec fn fits(highs: [Bool], levels: [Level], end: Int) -> Bool {
  every setting, level in levels {
    if setting < end and level is :chosen(is_high) | :kept(is_high) {
      is_high_in(highs, setting) == is_high
    }
  }
}

// The other levels are no better. They're worse if they're low where they first depart from the
// best.
spec fn wins_against(best: Best, highs: [Bool], prediction: Int, goal: Goal) -> Bool {
  goal.miss(best.prediction) <= goal.miss(prediction) and every setting, level in best.levels {
    if fits(highs, best.levels, setting)
        and level == :chosen(true)
        and not is_high_in(highs, setting) {
      goal.miss(best.prediction) < goal.miss(prediction)
    }
  }
}

spec fn has_right_kinds(levels: [Level], terms: [Term], kept: [Bool?]) -> Bool {
  levels.size == kept.size and every setting, level in levels {
    match level {
      :kept(is_high) => kept[setting] == is_high
      :chosen(_) => is_to_choose(terms, kept, setting)
      :either => kept[setting] is none and not is_in_a_term(terms, setting)
    }
  }
}

spec fn is_in_a_term(terms: [Term], setting: Int) -> Bool {
  last = terms.last() else return false
  is_in_a_term(terms[..terms.size - 1], setting) or match last.effect {
    :setting(i) => i == setting
    :pair(pair) => pair.first == setting or pair.second == setting
  }
}

spec fn is_to_choose(terms: [Term], kept: [Bool?], setting: Int) -> Bool {
  0 <= setting < kept.size and kept[setting] is none and is_in_a_term(terms, setting)
}

spec fn count_to_choose(terms: [Term], kept: [Bool?], end: Int) -> Int {
  if end <= 0 { return 0 }
  count_to_choose(terms, kept, end - 1) + Int(is_to_choose(terms, kept, end - 1))
}

spec fn is_in_order(open: [Size]) -> Bool {
  every j, later in open {
    every i in 0..j { open[i] < later }
  }
}

spec fn choice_in(highs: [Bool], open: [Size]) -> [Bool] {
  claim result.size == open.size
  claim every at, setting in open { result[at] == is_high_in(highs, setting) }

  open.map(setting => is_high_in(highs, setting))
}

spec fn Model.total(self, open: [Size], highs: [Bool]) -> Int {
  @base + choices.total_from(0, @weights, choice_in(highs, open))
}

spec fn gain(before: Model, after: Model, choice: [Bool]) -> Int {
  choices.total_from(0, after.weights, choice) - choices.total_from(0, before.weights, choice)
}

proof fn one_pair_changes(before: [i128], after: [i128], at: Int, choice: [Bool]) {
  require 0 <= at < before.size, before.size == after.size
  require every i, weight in before { i == at or after[i] == weight }
  claim choices.signed_sum(after, choice) - choices.signed_sum(before, choice)
    == plus_if(is_high_in(choice, at), after[at] - before[at])

  last = before.size - 1
  if at < last { one_pair_changes(before[..last], after[..last], at, choice) }
}

proof fn same_choice_same_total(from: Int, weights: [Weights], a: [Bool], b: [Bool]) {
  require 0 <= from, choices.has_earlier_pairs(weights), agree_before(weights.size, a, b)
  claim choices.total_from(from, weights, a) == choices.total_from(from, weights, b)
  decreases weights.size - from

  if from < weights.size { same_choice_same_total(from + 1, weights, a, b) }
}

spec fn are_levels_of(levels: [Level], kept: [Bool?], open: [Size], best: Choice) -> Bool {
  levels.size == kept.size
    and every at, setting in open {
      setting < levels.size and levels[setting] == :chosen(is_high_in(best.levels, at))
    }
    and every setting, level in levels {
      match level {
        :kept(is_high) => kept[setting] == is_high
        :chosen(_) => kept[setting] is none and any own in open { own == setting }
        :either => kept[setting] is none
      }
    }
}

proof fn fitting_levels_have_the_total(
  model: Model,
  levels: [Level],
  kept: [Bool?],
  open: [Size],
  best: Choice,
  highs: [Bool],
) {
  require are_levels_of(levels, kept, open, best), fits(highs, levels, kept.size)
  require model.weights.size == open.size
  claim obeys(highs, kept)
  claim model.total(open, highs) == model.base + choices.total_from(0, model.weights, best.levels)

  same_choice_same_total(0, model.weights, best.levels, choice_in(highs, open))
}

proof fn best_choice_wins(
  advised: Best,
  kept: [Bool?],
  open: [Size],
  best: Choice,
  highs: [Bool],
  total: Int,
  goal: Goal,
) {
  require are_levels_of(advised.levels, kept, open, best), advised.prediction == best.total
  require is_in_order(open)
  require choices.holds_against(best, choice_in(highs, open), total, open.size, goal)
  claim wins_against(advised, highs, total, goal)
}

proof fn best_choice_gives_best_levels(
  advised: Best,
  kept: [Bool?],
  open: [Size],
  best: Choice,
  model: Model,
  goal: Goal,
) {
  require are_levels_of(advised.levels, kept, open, best), advised.prediction == best.total
  require is_in_order(open), model.weights.size == open.size
  require best.total == model.base + choices.total_from(0, model.weights, best.levels)
  require every other: List<Bool> {
    choices.holds_against(
      best,
      other,
      model.base + choices.total_from(0, model.weights, other),
      open.size,
      goal,
    )
  }

  claim every highs: List<Bool> {
    if fits(highs, advised.levels, kept.size) {
      obeys(highs, kept) and best.total == model.total(open, highs)
    }
  } by {
    fitting_levels_have_the_total(model, advised.levels, kept, open, best, highs)
  }

  claim every highs: List<Bool> {
    wins_against(advised, highs, model.total(open, highs), goal)
  } by {
    best_choice_wins(advised, kept, open, best, highs, model.total(open, highs), goal)
  }
}
