// Writes a ranking's numbers and bars. The digits come from whole numbers, since a float can't hold
// a huge estimate, or tell an exact half from one that's near it. Floats only size the bars, and
// choose how many decimals to show.
import big { Integer }
import ./ranking { Estimate, Ranking }
import ./unit { Unit, Units, magnitude }

// A unit is `times` / `over` in the last decimal place that's shown.
pub type Figures { places: Size, times: Integer, over: Integer, floats: Floats, largest: F64 }

pub fn Figures.new(ranking: Ranking) -> Figures {
  floats = Floats(ranking.unit)
  places = decimal_places(ranking, floats)
  (ten, shift) = (Integer.from_int(10), places - ranking.unit.power)
  Figures {
    places,
    times: ten.pow(max(shift, 0)),
    over: ten.pow(max(-shift, 0)).mul_int(ranking.unit.per_step()),
    floats,
    largest: floats.near(ranking.estimates[0].change),
  }
}

pub fn Figures.of_estimate(self, estimate: Estimate) -> Text {
  @of_units(estimate.change, plus: "+")
}

// A number whose shown digits are all 0 has no sign.
pub fn Figures.of_units(self, units: Units, plus: Str = "") -> Text {
  rounded = @in_last_place(units)
  sign = if rounded.is_zero() { "" } else if rounded.negative { "-" } else { plus }
  digits = rounded.magnitude.decimal().pad_start(@places + 1, '0')
  point = digits.size - @places
  if @places == 0 { "{sign}{digits}" } else { "{sign}{digits[..point]}.{digits[point..]}" }
}

fn Figures.in_last_place(self, units: Units) -> Integer {
  Integer.from_i128(units).mul(@times).div_rounded(@over, :half_up)
    else panic("there are some trials")
}

const longest_bar = 16

pub fn Figures.bar(self, estimate: Estimate) -> Text {
  if estimate.change == 0 { return "" }
  share = (@floats.near(estimate.change) / @largest).abs()
  length = (F64(longest_bar) * share).round().to_int(0, longest_bar)
    else panic("no estimate is larger than the first")
  "#".repeat(length)
}

// Turns units into floats on the results' own scale. Their rounding decides a bar that's halfway
// between two lengths, so another formula would change some bars.
type Floats { units_per_step: F64, steps_in_one: F64 }

fn Floats.new(unit: Unit) -> Floats {
  Floats { units_per_step: F64(unit.per_step()), steps_in_one: unit.steps_in_one() }
}

fn Floats.near(self, units: Units) -> F64 { F64(units) / @units_per_step / @steps_in_one }

// Shows two digits of the middle estimate, which is usually about the size of the noise, and three
// of the largest.
fn decimal_places(ranking: Ranking, floats: Floats) -> Size {
  nonzero = ranking.estimates.partition_point(estimate => estimate.change != 0)
  if nonzero == 0 { return places_for_mean(ranking, floats) }
  middle = floats.near(ranking.estimates[nonzero / 2].change)
  largest = floats.near(ranking.estimates[0].change)
  max(0, max(1 - magnitude(middle), 2 - magnitude(largest)))
}

// With no estimate to go by, every result is the mean. This shows all of its digits, and at least
// three.
fn places_for_mean(ranking: Ranking, floats: Floats) -> Size {
  if ranking.mean == 0 { return 0 }
  var digits = ranking.mean / ranking.unit.per_step(), exact = ranking.unit.power
  while digits % 10 == 0 { (digits, exact) = (digits / 10, exact - 1) }
  max(0, max(exact, 2 - magnitude(floats.near(ranking.mean))))
}
