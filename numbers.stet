// What a spreadsheet does to text that it takes for a number. Everything in this file works on the
// digits as text, so a number can be of any length.

part floats

// A number as it was written, such as -007.50. The fraction is empty if there's no point.
type Number { sign: Str, whole: Str, fraction: Str }
  claim are_digits(@whole) and are_digits(@fraction)

spec fn are_digits(text: [u8]) -> Bool {
  every b in text { '0' <= b <= '9' }
}

fn is_digits(text: Str) -> Bool { not text.is_empty() and text.bytes.all(b => b.is_digit()) }

fn read_number(text: Str) -> Number? {
  sign = if text.starts_with("-") { "-" } else if text.starts_with("+") { "+" } else { "" }
  (whole, fraction) = text.trim_prefix(sign).cut('.')
  if not is_digits(whole) { return none }
  if fraction is some(digits) and not is_digits(digits) { return none }
  Number { sign, whole, fraction: fraction else "" }
}

fn Number.spelled(self) -> Text {
  if @fraction.is_empty() { "{@sign}{@whole}" } else { "{@sign}{@whole}.{@fraction}" }
}

// Drops what doesn't affect a number's value: zeros at either end, and a plus sign. Returns none
// if the text isn't a number.
pub fn lose_zeros(text: Str) -> Text? {
  number = try read_number(text)
  whole = number.whole.trim_start_chars("0")
  fraction = number.fraction.trim_end_chars("0")
  if whole.is_empty() and fraction.is_empty() { return "0" }

  sign = if number.sign == "-" { "-" } else { "" }
  Number { sign, whole: if whole.is_empty() { "0" } else { whole }, fraction }.spelled()
}

// A spreadsheet's number is a 64-bit float, which never has more significant digits than this.
pub const max_precision = 17

// How many significant digits are kept.
pub type Precision = Int where 1 <= it <= max_precision

// What becomes of the digits that a number has no room for.
pub type Rounding =
  | zeroed      // They turn into zeros, as they do after the 15th in Excel.
  | nearest     // The number is rounded, with a half going away from zero.
  | general     // Excel's General format: a whole part of 12 digits or more is shown as 1.2E+11.
  | scientific  // Every number is shown with an exponent and a fixed count of digits, as 1.20E+03.

const general_switches_at_digits = 12

// General shows an identifier such as 2310009E13 in the format 0.00E+00.
const general_precision_with_exponent = 3

// Excel keeps text such as 1E400 as it is, since the number would be out of its range.
const max_exponent = 307

// Returns the text with only so many significant digits, or none if this rounding doesn't apply.
pub fn round(text: Str, rounding: Rounding, precision: Precision) -> Text? {
  match rounding {
    :zeroed => round_in_place(try read_number(text), precision, may_round_up: false)
    :nearest => round_in_place(try read_number(text), precision, may_round_up: true)
    :general => in_general_format(text, precision)
    :scientific => in_scientific_format(text, precision)
  }
}

// Adds one to a run of digits, which only gets longer if they're all nines.
fn incremented(digits: Str) -> Text {
  proved require are_digits(digits)
  claim are_digits(result) and digits.size <= result.size <= digits.size + 1
  claim any b in result.bytes { b != '0' }

  front = digits.trim_end_chars("9")
  zeros = "0".repeat(digits.size - front.size)
  last = front.bytes.last() else return "1{zeros}"
  "{front[..front.size - 1]}{Char(last + 1)}{zeros}"
}

// Leading zeros stay, since losing them is another kind of damage.
fn round_in_place(number: Number, precision: Precision, may_round_up: Bool) -> Text? {
  digits = number.whole + number.fraction
  significant = digits.trim_start_chars("0").size
  if significant <= precision { return none }

  dropped = significant - precision
  kept = digits[..digits.size - dropped]
  goes_up = may_round_up and digits[kept.size] >= '5'
  var rounded: Text = if goes_up { incremented(kept) } else { kept }
  rounded.add("0".repeat(max(dropped - number.fraction.size, 0)))

  point = rounded.size - max(number.fraction.size - dropped, 0)
  Number { sign: number.sign, whole: rounded[..point], fraction: rounded[point..] }.spelled()
}

// A number's exact value: 0.0120 has the digits "12" and the exponent -2. Zero has the digits "0".
type Value { is_negative: Bool, digits: Text, exponent: Int }
  claim are_digits(@digits)

fn Number.value(self) -> Value {
  written = @whole + @fraction
  significant = written.trim_start_chars("0")
  if significant.is_empty() {
    return Value { is_negative: false, digits: "0", exponent: 0 }
  }

  Value {
    is_negative: @sign == "-",
    digits: significant.trim_end_chars("0"),
    exponent: significant.size - @fraction.size - 1,
  }
}

const exponent_marks = ascii_set("Ee")

// Reads a number that may have an exponent, such as 123 or 2310009E13.
fn read_value(text: Str) -> Value? {
  (mantissa, suffix) = text.cut_in(exponent_marks)
  value = (try read_number(mantissa)).value()
  shift = try (suffix else return value).to_int()
  exponent = try value.exponent.checked_add(shift)
  if not (-max_exponent <= exponent <= max_exponent) { return none }
  if value.digits == "0" { value } else { Value { ..value, exponent } }
}

fn Value.rounded(self, precision: Precision) -> Value {
  if @digits.size <= precision { return self }
  kept = @digits[..precision]
  digits: Text = if @digits[precision] >= '5' { incremented(kept) } else { kept }
  Value {
    ..self,
    digits: digits.trim_end_chars("0"),
    exponent: @exponent + digits.size - precision,
  }
}

// Writes the value as 1.20E+03, padded with zeros to at least so many digits. It's inlined so that
// the roundings pay nothing for the options.
inline fn Value.with_exponent(
  self,
  min_digits: Precision,
  mark: Str = "E",
  exponent_digits: u8 = 2,
) -> Text {
  digits = @digits.pad_end(min_digits, '0')
  mantissa = Number {
    sign: if @is_negative { "-" } else { "" },
    whole: digits[..1],
    fraction: digits[1..],
  }

  sign = if @exponent < 0 { "-" } else { "+" }
  "{mantissa.spelled()}{mark}{sign}{@exponent.abs().zero_pad(exponent_digits)}"
}

fn in_scientific_format(text: Str, precision: Precision) -> Text? {
  (try read_value(text)).rounded(precision).with_exponent(precision)
}

fn in_general_format(text: Str, precision: Precision) -> Text? {
  if read_number(text) is some(number) {
    if number.whole.trim_start_chars("0").size < general_switches_at_digits { return none }
    return number.value().rounded(precision).with_exponent(1)
  }

  in_scientific_format(text, general_precision_with_exponent)
}

// An exponent of any size counts, since a number of any length can be rounded.
fn shows_exponent(record: Str, mark: Ascii = 'E') -> Bool {
  (mantissa, suffix) = record.cut(mark)
  exponent = read_number(suffix else return false) else return false
  exponent.fraction.is_empty() and read_number(mantissa) is not none
}

// Whether the rounding could have written these records. The formats with an exponent have to show
// in one of them, or any one-digit record would pass for the start of 1.2E+11.
pub spec fn is_worth_trying(rounding: Rounding, records: [Text]) -> Bool {
  rounding is :zeroed | :nearest or any record in records { shows_exponent(record) }
}

pub fn roundings_to_try(records: [Text]) -> List<Rounding> {
  claim every rounding: Rounding { result.has(rounding) == is_worth_trying(rounding, records) }

  if records.any(record => shows_exponent(record)) {
    [:zeroed, :nearest, :general, :scientific]
  } else {
    [:zeroed, :nearest]
  }
}
