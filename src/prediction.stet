// Chooses the levels of a study's settings that have the best prediction.
part proofs/prediction

import ./choices { Choice, Goal, Weights, agree_before, is_high_in, max_settings, plus_if, signed }
import ./design { Effect }
import ./unit { Units }

// A used estimate. `half` is half of it.
pub data Term { effect: Effect, half: Units }

pub type Level = chosen(is_high: Bool) | kept(is_high: Bool) | either

// It has a level for each setting of the study.
pub data Best { levels: List<Level>, prediction: Units }

pub data TooManyToChoose { count: Size }

// `kept` has an item for each setting, which is true if it's kept high.
pub fn best_levels(mean: Units, terms: [Term], kept: [Bool?], goal: Goal) -> Best {
  claim fails == (count_to_choose(terms, kept, kept.size) > 24)
  claim if succeeds { is_best(result, mean, terms, kept, goal) }

  open = settings_to_choose(terms, kept)
  if open.size > max_settings { fail TooManyToChoose { count: open.size } }

  var model = Model(mean, open.size)
  for at, term in terms {
    invariant model.weights.size == open.size
    invariant every highs: List<Bool> {
      if obeys(highs, kept) {
        model.total(open, highs) == predicted(mean, terms[..at], highs)
      }
    }

    model.add(term, kept, open)
  }

  choice = choices.find_best(model.base, model.weights, goal)
  levels = List.filled_by(kept.size, setting => level_of(setting, kept, open, choice.levels))
  best = Best { levels, prediction: choice.total }
  proof best_choice_gives_best_levels(best, kept, open, choice, model, goal)
  best
}

// Returns, in order, the settings that are in a term and aren't kept.
fn settings_to_choose(terms: [Term], kept: [Bool?]) -> List<Size> {
  claim is_in_order(result), result.size == count_to_choose(terms, kept, kept.size)
  claim every setting in result { is_to_choose(terms, kept, setting) }
  claim every setting in 0..kept.size {
    if is_to_choose(terms, kept, setting) { result.has(setting) }
  }

  var is_used = List.filled(kept.size, false)
  for at, term in terms {
    invariant every setting, used in is_used { used == is_in_a_term(terms[..at], setting) }

    match term.effect {
      :setting(i) => is_used[i] = true
      :pair(pair) => (is_used[pair.first], is_used[pair.second]) = (true, true)
    }
  }

  var open = List<Size>()
  for setting, level in kept {
    invariant is_in_order(open) and open.size == count_to_choose(terms, kept, setting)
    invariant every done in open { done < setting and is_to_choose(terms, kept, done) }
    invariant every done in 0..setting {
      if is_to_choose(terms, kept, done) { open.has(done) }
    }

    if is_used[setting] and level is none { open.push(setting) }
  }

  open
}

fn level_of(setting: Size, kept: [Bool?], open: [Size], choice: [Bool]) -> Level {
  if kept[setting] is some(is_high) { return :kept(is_high) }
  if open.find(setting) is some(at) { :chosen(choice[at]) } else { :either }
}

// The prediction in terms of just the settings to choose. The kept ones are worked in beforehand,
// so that thousands of them don't slow the search.
type Model { base: Units, weights: List<Weights> }
  claim choices.has_earlier_pairs(@weights)

fn Model.new(mean: Units, count: Size) -> Model {
  weights = List.filled_by(count, at => Weights { own: 0, pairs: List.filled(at, i128(0)) })
  Model { base: mean, weights }
}

fn Model.add(edit self, term: Term, kept: [Bool?], open: [Size]) {
  claim @weights.size == old @weights.size
  claim every highs: List<Bool> {
    if obeys(highs, kept) {
      @total(open, highs) == (old self).total(open, highs) + term.value(highs)
    }
  }

  match term.effect {
    :setting(i) => @add_setting(i, term.half, kept, open)
    :pair(pair) => if kept[pair.first] is some(is_high) {
      @add_setting(pair.second, signed(term.half, is_high), kept, open)
    } else if kept[pair.second] is some(is_high) {
      @add_setting(pair.first, signed(term.half, is_high), kept, open)
    } else {
      @add_pair(position(open, pair.first), position(open, pair.second), term.half)
    }
  }
}

fn Model.add_setting(edit self, setting: Size, weight: Units, kept: [Bool?], open: [Size]) {
  claim @weights.size == old @weights.size
  claim every highs: List<Bool> {
    if obeys(highs, kept) {
      @total(open, highs)
        == (old self).total(open, highs) + plus_if(is_high_in(highs, setting), weight)
    }
  }

  if kept[setting] is some(is_high) {
    @base += signed(weight, is_high)
  } else {
    @add_own(position(open, setting), weight)
  }
}

fn Model.add_own(edit self, at: Size, weight: Units) {
  claim every choice: List<Bool> {
    gain(old self, self, choice) == plus_if(is_high_in(choice, at), weight)
  }

  @weights[at].own += weight
}

fn Model.add_pair(edit self, first: Size, second: Size, weight: Units) {
  claim every choice: List<Bool> {
    gain(old self, self, choice)
      == plus_if(is_high_in(choice, first) == is_high_in(choice, second), weight)
  } by {
    one_pair_changes((old @weights)[second].pairs, @weights[second].pairs, first, choice)
  }

  @weights[second].pairs[first] += weight
}

fn position(open: [Size], setting: Size) -> Size {
  open.find(setting) else panic("a term's setting is open unless it's kept")
}
