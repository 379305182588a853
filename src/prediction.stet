// Chooses the levels of a study's settings that have the best prediction.
import ./choices { Goal, Weights, max_settings, signed }
import ./design { Effect }

// A used estimate. `half` is half of it, in the ranking's units.
pub data Term { effect: Effect, half: i128 }

pub type Level = chosen(is_high: Bool) | kept(is_high: Bool) | either

// It has a level for each setting of the study.
pub data Best { levels: List<Level>, prediction: i128 }

pub data TooManyToChoose { count: Size }

// `kept` has an item for each setting, which is true if it's kept high.
pub fn best_levels(mean: i128, terms: [Term], kept: [Bool?], goal: Goal) -> Best {
  open = settings_to_choose(terms, kept)
  if open.size > max_settings { fail TooManyToChoose { count: open.size } }

  var model = Model(mean, open.size)
  for term in terms { model.add(term, kept, open) }
  best = choices.find_best(model.base, model.weights, goal)
  levels = List.filled_by(kept.size, setting => level_of(setting, kept, open, best.levels))
  Best { levels, prediction: best.total }
}

// Returns, in order, the settings that are in a term and aren't kept.
fn settings_to_choose(terms: [Term], kept: [Bool?]) -> List<Size> {
  var is_used = List.filled(kept.size, false)
  for term in terms {
    match term.effect {
      :setting(i) => is_used[i] = true
      :pair(pair) => (is_used[pair.first], is_used[pair.second]) = (true, true)
    }
  }

  var open = List<Size>()
  for setting, level in kept {
    if is_used[setting] and level is none { open.push(setting) }
  }

  open
}

fn level_of(setting: Size, kept: [Bool?], open: [Size], choice: [Bool]) -> Level {
  if kept[setting] is some(is_high) { return :kept(is_high) }
  if open.find(setting) is some(at) { :chosen(choice[at]) } else { :either }
}

// The prediction in terms of just the settings to choose. The kept ones are worked in beforehand,
// so that thousands of them don't slow the search.
type Model { base: i128, weights: List<Weights> }

fn Model.new(mean: i128, count: Size) -> Model {
  weights = List.filled_by(count, at => Weights { own: 0, pairs: List.filled(at, i128(0)) })
  Model { base: mean, weights }
}

fn Model.add(edit self, term: Term, kept: [Bool?], open: [Size]) {
  match term.effect {
    :setting(i) => @add_setting(i, term.half, kept, open)
    :pair(pair) => if kept[pair.first] is some(is_high) {
      @add_setting(pair.second, signed(term.half, is_high), kept, open)
    } else if kept[pair.second] is some(is_high) {
      @add_setting(pair.first, signed(term.half, is_high), kept, open)
    } else {
      @weights[position(open, pair.second)].pairs[position(open, pair.first)] += term.half
    }
  }
}

fn Model.add_setting(edit self, setting: Size, weight: i128, kept: [Bool?], open: [Size]) {
  if kept[setting] is some(is_high) {
    @base += signed(weight, is_high)
  } else {
    @weights[position(open, setting)].own += weight
  }
}

fn position(open: [Size], setting: Size) -> Size {
  open.find(setting) else panic("a term's setting is open unless it's kept")
}
