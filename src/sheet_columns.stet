// Finds what each column of a filled sheet holds, from its heading.
import unicode
import ./bad_sheet { BadSheet }
import ./sheet_cells { cell_key }
import ./study { Study, result_column, run_column, trial_column }

pub data Columns {
  heading: List<Text>,
  trial: Size,
  settings: List<Size>,
  result: Size,
  extras: List<Size>,
  roles: List<Role>,
}
  where every i, at in settings { roles.get(at) == Role.setting(i) },
    roles.get(trial) == Role.trial,
    roles.get(result) == Role.result,
    every at, role in roles {
      match role {
        :trial => at == trial
        :setting(i) => settings.get(i) == at
        :result => at == result
        :extra | :run => true
      }
    }

pub type Role = trial | setting(Size) | result | extra | run

// Columns are found by name, so people can move them, and add their own.
pub fn find_columns(study: Study, heading: [Text]) -> Columns {
  var positions = Map<Text, List<Size>>()
  for at, cell in heading { positions.get_or_insert(cell_key(cell), []).push(at) }
  trial = find_column(positions, trial_column)
  var settings = List<Size>()
  for setting in study.settings { settings.push(find_column(positions, setting.name)) }
  result = find_column(positions, result_column)
  var roles = List.filled(heading.size, Role.extra)
  if positions.has(run_column) { roles[find_column(positions, run_column)] = :run }
  for i, at in settings { roles[at] = :setting(i) }
  (roles[trial], roles[result]) = (:trial, :result)
  extras = List.filled_by(heading.size, at => Size(at)).filter(at => roles[at] == :extra)
  Columns { heading: copy heading, trial, settings, result, extras, roles }
}

fn find_column(positions: Map<Text, List<Size>>, name: Str) -> Size {
  found = positions.get(unicode.name_key(name))
    else fail BadSheet { message: "no column is named \"{name}\"" }
  [at] = found else fail BadSheet { message: "more than one column is named \"{name}\"" }
  at
}
