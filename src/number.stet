// A number from the command line. It keeps every digit, since the float that's nearest to 0.3 is
// below an estimate of exactly 0.3.
import big { Integer }
import unicode
import ./measurement
import ./unit { Unit, Units }

// Its value is `digits` times 10^`power`.
pub type Number { pub readonly typed: Text, digits: Integer, power: Int }

// Accepts just what a sheet accepts as a result.
pub fn Number.parse(text: Str) -> Number? {
  typed = unicode.trim(text)
  reading = measurement.parse(typed) catch _ { return none }

  // Only a zero can have an exponent that's far larger than its text is long.
  if reading.value == 0.0 {
    return Number { typed, digits: Integer.from_int(0), power: 0 }
  }

  lower = reading.ascii.lower_ascii()
  (mantissa, after) = lower.cut('e')
  exponent = (after else "0").to_int() else panic("a result's size is limited")
  digits = Integer.parse_decimal(mantissa.replace(".", ""), max_digits: mantissa.size)
    else panic("it was read as a float")
  Number { typed, digits, power: exponent - (mantissa.cut('.').1 else "").size }
}

pub fn Number.is_negative(self) -> Bool { @digits.negative }

pub fn Number.in_units(self, unit: Unit) -> Units { unit.stand_in_for(@digits, @power) }
