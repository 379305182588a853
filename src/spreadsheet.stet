// Chooses which cells the CSV library marks with a ', so that a spreadsheet won't change them.
import csv

// Returns the format with the fewest marks that keeps all of these cells as they are. :words marks
// what looks like a number, such as 007 or 3-4, and :codes marks anything with a digit.
pub fn format_for(cells: [Str]) -> csv.ColumnFormat {
  if cells.all(is_plain_number) { return :general }
  if cells.any(is_date_or_time) { :codes } else { :words }
}

// Excel keeps at most 11 characters of a number, drops its needless zeros and rewrites an exponent.
fn is_plain_number(text: Str) -> Bool {
  text.size <= 11 and not text.has('e') and text.to_float() is some(number) and "{number}" == text
}

// Finds those that are written with a word, such as MAR12, 8 am and 1月2日.
fn is_date_or_time(text: Str) -> Bool {
  text.bytes.any(byte => byte.is_digit())
    and text.lower_ascii().split_in(not_letters).any(is_calendar_word)
}

const not_letters = ascii_set_where(c => not c.is_letter())

fn is_calendar_word(word: Str) -> Bool {
  word is "am" | "pm" | "月" | "時"
    or (word.size >= 3 and months.any(month => month.starts_with(word)))
}

const months: [Str; 12] = [
  "january", "february", "march", "april", "may", "june",
  "july", "august", "september", "october", "november", "december",
]
