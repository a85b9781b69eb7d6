// What a spreadsheet does to text that it takes for a number. Everything here works on the digits
// as text, so a number can be of any length.

// A number as it was written, such as -007.50. The fraction is empty if there's no point.
type Number { sign: Str, whole: Str, fraction: Str }

pub fn is_digits(text: Str) -> Bool { not text.is_empty() and text.bytes.all(b => b.is_digit()) }

fn read_number(text: Str) -> Number? {
  sign = if text.starts_with("-") { "-" } else if text.starts_with("+") { "+" } else { "" }
  (whole, fraction) = text.trim_prefix(sign).cut('.')
  if not is_digits(whole) { return none }
  if fraction is some(digits) and not is_digits(digits) { return none }
  Number { sign, whole, fraction: fraction else "" }
}

fn Number.spelled(self) -> Text {
  if @fraction.is_empty() { "{@sign}{@whole}" } else { "{@sign}{@whole}.{@fraction}" }
}

// Drops what doesn't affect a number's value: zeros at either end, and a plus sign. Returns none
// if the text isn't a number.
pub fn lose_zeros(text: Str) -> Text? {
  number = try read_number(text)
  whole = number.whole.trim_start_chars("0")
  fraction = number.fraction.trim_end_chars("0")
  if whole.is_empty() and fraction.is_empty() { return "0" }

  sign = if number.sign == "-" { "-" } else { "" }
  Number { sign, whole: if whole.is_empty() { "0" } else { whole }, fraction }.spelled()
}
