// Writes a ranking's numbers. Their digits come from whole numbers, since a float can't hold a huge
// estimate, or tell an exact half from one that's near it.
import big { Integer }
import ./ranking { Estimate, Ranking, magnitude }

// A quarter of the ranking's unit is `times` / `over` in the last decimal place that's shown.
pub type Figures { places: Size, times: Integer, over: Integer }

pub fn Figures.new(ranking: Ranking) -> Figures {
  places = decimal_places(ranking)
  (ten, shift) = (Integer.from_int(10), places - ranking.power)
  Figures {
    places,
    times: ten.pow(max(shift, 0)),
    over: ten.pow(max(-shift, 0)).mul_int(4 * ranking.trials()),
  }
}

pub fn Figures.of_estimate(self, estimate: Estimate) -> Text {
  @of_units(2 * i128(estimate.contrast), plus: "+")
}

pub fn Figures.of_units(self, units: i128, plus: Str = "") -> Text { @of_quarters(4 * units, plus) }

// A number whose shown digits are all 0 has no sign.
pub fn Figures.of_quarters(self, quarters: i128, plus: Str = "") -> Text {
  rounded = @in_last_place(quarters)
  sign = if rounded.is_zero() { "" } else if rounded.negative { "-" } else { plus }
  digits = rounded.magnitude.decimal().pad_start(@places + 1, '0')
  point = digits.size - @places
  if @places == 0 { "{sign}{digits}" } else { "{sign}{digits[..point]}.{digits[point..]}" }
}

fn Figures.in_last_place(self, quarters: i128) -> Integer {
  Integer.from_i128(quarters).mul(@times).div_rounded(@over, :half_up)
    else panic("there are some trials")
}

// Shows two digits of the middle estimate, which is usually about the size of the noise, and three
// of the largest.
fn decimal_places(ranking: Ranking) -> Size {
  changes = ranking.estimates.map(estimate => estimate.change).filter(change => change != 0.0)
  if changes.is_empty() { return places_for_mean(ranking) }
  max(0, max(1 - magnitude(changes[changes.size / 2]), 2 - magnitude(changes[0])))
}

// With no estimate to go by, every result is the mean. This shows all of its digits, and at least
// three.
fn places_for_mean(ranking: Ranking) -> Size {
  if ranking.total == 0 { return 0 }
  var digits = ranking.total / ranking.trials(), exact = ranking.power
  while digits % 10 == 0 { (digits, exact) = (digits / 10, exact - 1) }
  max(0, max(exact, 2 - magnitude(ranking.mean)))
}
