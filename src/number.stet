// A number from the command line. It keeps every digit, since the float that's nearest to 0.3 is
// below an estimate of exactly 0.3.
import big { Integer }
import unicode
import ./filled_sheet { parse_measurement }
import ./full_width { plain_number }
import ./ranking { Ranking }

// Its value is `digits` times 10^`power`.
pub type Number { pub readonly typed: Text, digits: Integer, power: Int }

// Accepts just what a sheet accepts as a result.
pub fn Number.parse(text: Str) -> Number? {
  typed = unicode.trim(text)

  // Only a zero can have an exponent that's far larger than its text is long.
  measured = try parse_measurement(typed)
  if measured == 0.0 {
    return Number { typed, digits: Integer.from_int(0), power: 0 }
  }

  lower = plain_number(typed).lower_ascii()
  (mantissa, after) = lower.cut('e')
  exponent = (after else "0").to_int() else panic("a result's size is limited")
  digits = Integer.parse_decimal(mantissa.replace(".", ""), max_digits: mantissa.size)
    else panic("it was read as a float")
  Number { typed, digits, power: exponent - (mantissa.cut('.').1 else "").size }
}

pub fn Number.is_negative(self) -> Bool { @digits.negative }

// Returns the number in quarters of a ranking's unit. Estimates and predictions are whole units, so
// a comparison or a tie can only turn at a whole or a half. Any number between two of those becomes
// the odd quarter between them, which compares just as it does.
pub fn Number.in_quarters(self, ranking: Ranking) -> i128 {
  (ten, power) = (Integer.from_int(10), @power + ranking.power)
  scaled = @digits.mul_int(2 * ranking.trials()).mul(ten.pow(max(power, 0)))
  halves = scaled.div_rem_floor(ten.pow(max(-power, 0))) else panic("no power of ten is 0")
  quarters = halves.quotient.mul_int(2).add_int(Int(not halves.remainder.is_zero()))

  // Predictions stay under 2^82 quarters, so all numbers beyond an i128 compare as its ends do.
  quarters.to_i128() else if @is_negative() { i128.min_value() } else { i128.max_value() }
}
