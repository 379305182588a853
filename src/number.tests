import ./measurement { Measurement }

// With two trials and a largest result of 1e13, a step is 1, and has 8 units.
fn units(text: Str, largest: Measurement = 1e13) -> Units? {
  Number.parse(text).map(number => number.in_units(Unit.for_results([largest, 0.0])))
}

test "a number is written and limited like a result" {
  for text in ["", " ", ".", "1,5", "1e", "0x10", "inf", "nan", "1.1e60", "9e-61", "1e-400"] {
    expect Number.parse(text) is none
  }

  for text in ["2.5", "+2.50", ".25E1", "25.e-1", "0025e-0001", "\u{3000}2.5 "] {
    expect units(text) == 20
  }

  for text in ["0", "-0.0", "0e-400", "0e99999999999999999999999"] {
    expect units(text) == 0
    expect Number.parse(text)?.is_negative() == false
  }

  expect Number.parse(" +2.50E0\n")?.typed == "+2.50E0"
}

test "a number is on the same side of every even number of units as its stand-in is" (
  thousandths: i16,
) {
  found = units("{thousandths}e-3") else panic("it's a number")
  for twos in -140..=140 {
    expect (found - 2 * twos).sign() == (Int(thousandths) - 250 * twos).sign()
  }
}

test "every digit counts" {
  expect units("2.5{"0".repeat(6000)}1") == 21
  expect units("2.4{"9".repeat(6000)}") == 19
  expect units("0.{"0".repeat(6000)}25e6001") == 20
}

test "the largest and smallest numbers meet the largest and smallest results" {
  expect units("1e-60", largest: 1e60) == 1
  expect units("-1e-60", largest: 1e60) == -1
  expect units("1e60", largest: 1e60) == 80_000_000_000_000
  expect units("1e60", largest: 1e-60) == i128.max_value()
  expect units("-1e60", largest: 1e-60) == i128.min_value()
}

test "any text is a number just if it's a result" (picks: List<u8>) {
  text = picks.first_items(7).map(pick => "{Char("0019..eE+-"[pick % 10])}").join("")
  var is_result = true
  _ = measurement.parse(text) catch _ { is_result = false }
  expect (units(text) is not none) == is_result
}
