// What the members want to learn, and the file in which they write it down:
//
//     trials 32
//     setting Melt temperature | 220 °C | 240 °C
//     setting Gate size
//     pair Melt temperature * Gate size
import unicode
import ./assignment { partner_count }
import ./full_width { number_in_ascii }
import ./masks { TrialCount, max_trials }

// `low` and `high` are the words for its two levels on the run sheet.
pub data Setting { name: Text, low: Text, high: Text }

// Returns true for the high level and false for the low one, whatever the case of `word`.
pub fn Setting.level_named(self, word: Str) -> Bool? {
  key = unicode.name_key(word)
  if key == unicode.name_key(@high) { return true }
  if key == unicode.name_key(@low) { return false }
  none
}

pub fn Setting.wrong_level_message(self, word: Str) -> Text {
  "{@name} has to be \"{@low}\" or \"{@high}\", and not \"{word}\""
}

// Two settings, by their positions in the study.
pub data Pair { first: Size, second: Size } where first < second

// `pairs` are those that are suspected of interacting.
pub data Study { trials: TrialCount, settings: List<Setting>, pairs: List<Pair> }
  where every pair in pairs { pair.second < settings.size }

pub data BadStudy { message: Text }

// The run sheet's own columns, whose names no setting can have.
pub const run_column = "run"
pub const trial_column = "trial"
pub const result_column = "result"

pub fn Study.parse(text: Str) -> Study {
  var draft = Draft {}
  for index, line in text.trim_prefix("\u{feff}").lines() {
    draft.add_line(unicode.trim(line), index + 1)
  }

  trials = draft.trials else fail BadStudy { message: "there's no line such as \"trials 32\"" }
  if draft.settings.is_empty() {
    fail BadStudy { message: "there's no line such as \"setting Speed | slow | fast\"" }
  }

  var pairs = Set<Pair>()
  for named in draft.pairs { pairs.add(draft.find_pair(named)) }
  Study { trials, settings: draft.settings, pairs: pairs.keys() }
}

pub fn Study.summary(self) -> Text {
  settings = @settings.size.with_noun("setting", "settings")
  "{settings} and {@pairs.size.with_noun("suspected pair", "suspected pairs")}"
}

// Returns, for each setting, the settings that it's suspected of interacting with, in order.
pub fn Study.partners(self) -> List<List<Size>> {
  claim result.size == @settings.size
  claim every i, others in result { others.size == partner_count(@pairs, i) }

  var partners = List.filled(@settings.size, List<Size>())
  for at, pair in @pairs {
    invariant every i, others in partners { others.size == partner_count(@pairs[..at], i) }

    partners[pair.first].push(pair.second)
    partners[pair.second].push(pair.first)
  }

  for edit others in partners { others.sort() }
  partners
}

// A pair's names are looked up last, so that it can come before its settings.
data NamedPair { first: Text, second: Text, line: Int }

type Draft {
  trials: TrialCount? = none,
  settings: List<Setting> = [],
  positions: Map<Text, Size> = Map(),  // Its keys come from `unicode.name_key`.
  pairs: List<NamedPair> = [],
}

fn mistake(line: Int, message: Str) -> BadStudy { BadStudy { message: "line {line}: {message}" } }

// An editor may start a new line at these, so what follows one can't be taken for a comment.
fn is_line_break(c: Char) -> Bool {
  c is '\r' | '\u{b}' | '\u{c}' | '\u{85}' | '\u{2028}' | '\u{2029}'
}

// Japanese keyboards type the full-width forms of the separators.
pub fn with_plain_separators(text: Str) -> Text {
  text.replace("\t", " ").replace("\u{3000}", " ").replace("｜", "|").replace("＊", "*")
}

fn Draft.add_line(edit self, text: Str, line: Int) {
  if text.chars.any(is_line_break) { fail mistake(line, "a line has to end in LF or CR LF") }
  if text.is_empty() or text.starts_with("#") { return }

  plain = with_plain_separators(text)
  if plain.chars.any(c => c.is_unsafe_to_print()) {
    fail mistake(line, "it has a control character")
  }

  (keyword, after) = plain.cut(' ')
  rest = unicode.trim(after else "")
  match keyword.lower_ascii()[..] {
    "trials" => @set_trials(rest, line)
    "setting" => @add_setting(rest, line)
    "pair" => @add_pair(rest, line)
    else => fail mistake(line, "expected \"trials\", \"setting\" or \"pair\", and then a space")
  }
}

fn Draft.set_trials(edit self, text: Str, line: Int) {
  if @trials is not none { fail mistake(line, "the number of trials was already given") }
  if number_in_ascii(text).to_int() is some(number) { @trials = TrialCount.of(number) }
  if @trials is none {
    fail mistake(line, "trials must be a power of two from 2 to {max_trials}, such as 16 or 32")
  }
}

fn Draft.add_setting(edit self, text: Str, line: Int) {
  parts = text.split_text("|").map(part => unicode.trim(part))
  setting = match parts {
    [name] if not name.is_empty() => Setting { name, low: "low", high: "high" }
    [name, low, high] if not parts.has("") => Setting { name, low, high }
    else => fail mistake(line, "expected \"setting NAME\" or \"setting NAME | LOW | HIGH\"")
  }

  key = unicode.name_key(setting.name)
  if key.contains("*") or key.contains("×") {
    fail mistake(line, "a name can't have * or ×, which stand for a pair")
  }

  if key == run_column or key == trial_column or key == result_column {
    fail mistake(line, "the run sheet has its own column named \"{key}\"")
  }

  if @positions.has(key) {
    fail mistake(line, "\"{setting.name}\" is already a setting")
  }

  if unicode.name_key(setting.low) == unicode.name_key(setting.high) {
    fail mistake(line, "the two levels are the same")
  }

  @positions[key] = @settings.size
  @settings.push(setting)
}

fn Draft.add_pair(edit self, text: Str, line: Int) {
  starred = text.replace("×", "*")
  [first, second] = starred.split_text("*").map(name => unicode.trim(name))
    else fail mistake(line, "expected \"pair NAME * NAME\"")
  @pairs.push(NamedPair { first, second, line })
}

fn Draft.find_pair(self, named: NamedPair) -> Pair {
  a = @find_setting(named.first, named.line)
  b = @find_setting(named.second, named.line)
  if a == b {
    fail mistake(named.line, "a pair needs two different settings")
  }

  Pair { first: min(a, b), second: max(a, b) }
}

fn Draft.find_setting(self, name: Str, line: Int) -> Size {
  @positions.get(unicode.name_key(name)) else fail mistake(line, "no setting is named \"{name}\"")
}
