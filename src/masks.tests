fn column(mask: Mask) -> Text {
  List.filled_by(8, trial => if is_high(mask, u16(trial)) { "+" } else { "-" }).join("")
}

test "the columns are those of the L8 orthogonal array" {
  expect column(1) == "+-+-+-+-"
  expect column(2) == "++--++--"
  expect column(3) == "+--++--+"
  expect column(4) == "++++----"
  expect column(7) == "+--+-++-"
}

test "the number of trials is a power of two" {
  expect [2, 32, 65_536].all(n => TrialCount.of(n) is not none)
  expect [-2, 0, 1, 12, 131_072].all(n => TrialCount.of(n) is none)
}
