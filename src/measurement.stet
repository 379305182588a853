// Reads a measured number, as someone types it for a result, `--want` or `--line`.
import ./full_width

// The range lets every estimate be printed without an exponent, in at most 100 decimal places.
pub type Measurement = F64 where it == 0.0 or 1e-60 <= it.abs() <= 1e60

// `ascii` is the text that was typed, with no full-width characters. It has the digits that `value`
// is too short for.
pub data Reading { value: Measurement, ascii: Text }

pub type Unreadable = not_a_number | out_of_range

pub fn parse(text: Str) -> Reading {
  ascii = full_width.number_in_ascii(text)
  number = ascii.to_float() else fail Unreadable.not_a_number
  value = Measurement.of(number) else fail Unreadable.out_of_range

  // A number that's too small for a float is parsed as 0.
  if value == 0.0 and not is_written_as_zero(ascii) { fail Unreadable.out_of_range }
  Reading { value, ascii }
}

fn is_written_as_zero(number: Str) -> Bool {
  not number[..number.find_in_or_end(exponent_marks)].bytes.any(c => c is '1'..='9')
}

const exponent_marks = ascii_set("eE")
