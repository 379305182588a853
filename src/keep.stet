// Reads the `--keep` options, each of which holds one setting at a level.
import unicode
import ./advice { Refusal }
import ./study { Study, with_plain_separators }

// Returns an item for each setting: true if it's kept high, false if low, and otherwise none.
pub fn kept_levels(study: Study, keeps: [Text]) -> List<Bool?> {
  var positions = Map<Text, Size>()
  for i, setting in study.settings { positions[unicode.name_key(setting.name)] = i }

  var kept: List<Bool?> = study.settings.map(_ => none)
  for keep in keeps {
    (name, level) = split_keep(keep)
    at = positions.get(unicode.name_key(name)) else fail mistake("no setting is named \"{name}\"")
    setting = study.settings[at]
    if kept[at] is not none { fail mistake("\"{setting.name}\" is kept twice") }
    is_high = setting.level_named(level) else fail mistake(setting.wrong_level_message(level))
    kept[at] = is_high
  }

  kept
}

fn mistake(message: Str) -> Refusal { Refusal { message: "--keep: {message}" } }

fn split_keep(keep: Str) -> (Text, Text) {
  plain = with_plain_separators(keep)
  parts = plain.split_text("|").map(part => unicode.trim(part))
  if parts is [name, level] and not parts.has("") { return (name, level) }
  fail mistake("expected \"NAME | LEVEL\", and not \"{keep}\"")
}
