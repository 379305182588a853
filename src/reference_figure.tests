// How a number should be shown, worked out by long division on its digits, as a person would.

// The number is `dividend` / `divisor` times 10^`exponent`. A half goes away from zero.
pub fn by_hand(dividend: Int, divisor: Int, exponent: Int, places: Int, plus: Str = "") -> Text {
  var digits = (dividend.abs() / divisor).zero_pad(100).bytes.map(c => Int(c - '0'))
  var rest = dividend.abs() % divisor
  end = 100 + exponent + places
  while digits.size <= end {
    digits.push(10 * rest / divisor)
    rest = 10 * rest % divisor
  }

  var carry = Int(digits[end] >= 5)
  for at in reverse 0..end {
    sum = digits[at] + carry
    (digits[at], carry) = (sum % 10, sum / 10)
  }

  first = digits[..end].find_where(digit => digit != 0)
  point = end - places
  whole = digits[min(first else end, point - 1)..point].map(digit => "{digit}").join("")
  fraction = digits[point..end].map(digit => "{digit}").join("")
  sign = if first is none { "" } else if dividend < 0 { "-" } else { plus }
  if places == 0 { "{sign}{whole}" } else { "{sign}{whole}.{fraction}" }
}

expect by_hand(179, 8, -1, 3) == "2.238"
expect by_hand(-1999, 2, -2, 2) == "-10.00"
expect by_hand(-1, 3, 0, 0) == "0"
expect by_hand(1, 8, 20, 0, plus: "+") == "+12500000000000000000"
