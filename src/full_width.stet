// Japanese keyboards often type numbers in full width, as in １．６７.

// Puts each character that a number may have in its ASCII form. Unicode's NFKC would do too much,
// as it turns 1² into 12.
pub fn number_in_ascii(text: Str) -> Text {
  if text.is_ascii() { return text }
  var ascii = ""
  for c in text.chars {
    is_wide = c is '０'..='９' | '＋' | '－' | '．' | 'ｅ' | 'Ｅ'
    ascii.push_char(if is_wide { Char(u8(Int(c) - Int('０') + Int('0'))) } else { c })
  }

  ascii
}
