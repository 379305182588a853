import ./design { Design }
import ./filled_sheet { Experiment, Measurement }
import ./samples { study_of }

// With two trials and a largest result of 1e13, a unit is a half.
fn quarters(text: Str, largest: Measurement = 1e13) -> i128? {
  ranked = ranking.rank(Experiment { design: Design(study_of(2, 1), [1]), results: [largest, 0.0] })
  Number.parse(text).map(number => number.in_quarters(ranked))
}

test "a number is written and limited like a result" {
  for text in ["", " ", ".", "1,5", "1e", "0x10", "inf", "nan", "1.1e60", "9e-61", "1e-400"] {
    expect Number.parse(text) is none
  }

  for text in ["2.5", "+2.50", ".25E1", "25.e-1", "0025e-0001", "\u{3000}2.5 "] {
    expect quarters(text) == 20
  }

  for text in ["0", "-0.0", "0e-400", "0e99999999999999999999999"] {
    expect quarters(text) == 0
    expect Number.parse(text)?.is_negative() == false
  }

  expect Number.parse(" +2.50E0\n")?.typed == "+2.50E0"
}

test "a number is on the same side of every half unit as its quarters are" (thousandths: i16) {
  found = quarters("{thousandths}e-3") else panic("it's a number")
  for halves in -140..=140 {
    expect (found - 2 * halves).sign() == (Int(thousandths) - 250 * halves).sign()
  }
}

test "every digit counts" {
  expect quarters("2.5{"0".repeat(6000)}1") == 21
  expect quarters("2.4{"9".repeat(6000)}") == 19
  expect quarters("0.{"0".repeat(6000)}25e6001") == 20
}

test "the largest and smallest numbers meet the largest and smallest results" {
  expect quarters("1e-60", largest: 1e60) == 1
  expect quarters("-1e-60", largest: 1e60) == -1
  expect quarters("1e60", largest: 1e60) == 80_000_000_000_000
  expect quarters("1e60", largest: 1e-60) == i128.max_value()
  expect quarters("-1e60", largest: 1e-60) == i128.min_value()
}

test "any text is a number just if it's a result" (picks: List<u8>) {
  text = picks.first_items(7).map(pick => "{Char("0019..eE+-"[pick % 10])}").join("")
  expect (quarters(text) is none) == (parse_measurement(text) is none)
}
