// Studies for the tests of several modules, and a slow and obvious check of an assignment.
import ./masks { Mask, TrialCount }
import ./study { Pair, Setting, Study }

// The settings are named A, B, C and so on, and then S26, S27 and so on.
pub fn study_of(trials: TrialCount, settings: Size, pairs: [(Int, Int)] = []) -> Study {
  Study {
    trials,
    settings: List.filled_by(settings, i => Setting { name: name_of(i), low: "low", high: "high" }),
    pairs: Set.of(pairs.map(((a, b)) => Pair { first: min(a, b), second: max(a, b) })).keys(),
  }
}

fn name_of(position: Int) -> Text {
  if position < 26 { "{Char(u8(65 + position))}" } else { "S{position}" }
}

pub fn has_no_collision(study: Study, masks: [Mask]) -> Bool {
  important =
    masks.map(mask => mask) + study.pairs.map(pair => masks[pair.first] ^ masks[pair.second])
  masks.size == study.settings.size
    and important.all(mask => 0 < mask < study.trials)
    and Set.of(important).size == important.size
}

pub fn all_pairs(settings: Size) -> List<(Int, Int)> {
  List.filled_by(settings, b => List.filled_by(b, a => (a, b))).flat_map(pairs => pairs)
}

pub fn separate_pairs(count: Size) -> List<(Int, Int)> {
  List.filled_by(count, i => (2 * i, 2 * i + 1))
}
