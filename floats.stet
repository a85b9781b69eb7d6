// What a script or a web service does to text that it takes for a number: it keeps the nearest
// 64-bit float, and writes that back.

part of numbers

pub type FloatStyle =
  | plain    // 123, 1e+21 and 1e-7, as in JavaScript.
  | whole    // The exact value of a whole float, as in 99999999999999991611392.
  | point    // 123.0, 1e+16 and 1e-05, as in Python.
  | capital  // 123, 1E+15 and 1E-05.

// A float tells apart all numbers of up to this many digits, so each is its own shortest form.
const digits_always_kept = 15

// Returns the text as it's written back, or none if the style passes over it.
pub fn through_float(text: Str, style: FloatStyle) -> Text? {
  // Most of the texts that a search tries are like this.
  if text.size <= digits_always_kept and is_digits(text) and not text.starts_with("0") {
    return if style == :point { "{text}.0" } else { text }
  }

  var value = try read_value(text)
  if value.exponent.abs() > max_exponent { return none }

  // `to_float` weighs every digit, and can read any number in that range.
  if style != :whole and value.digits.size > digits_always_kept {
    value = try shortest_value(try text.to_float())
  }

  match style {
    :plain if -6 <= value.exponent < 21 => value.in_full()
    :plain => value.with_exponent(1, "e", exponent_digits: 1)
    :whole => exact_whole(try text.to_float())
    :point if -4 <= value.exponent < 16 => value.in_full()
      + if value.is_whole() { ".0" } else { "" }
    :point => value.with_exponent(1, "e")
    :capital if -4 <= value.exponent < 15 => value.in_full()
    :capital => value.with_exponent(1)
  }
}

// Returns all the digits of a float, or none if it isn't whole.
fn exact_whole(float: F64) -> Text? {
  if float != float.trunc() { return none }
  if float.to_int() is some(small) { return "{small}" }

  // The float is a mantissa of 53 bits, times a power of two.
  bits = float.bits()
  mantissa = bits % (1 << 52) + (1 << 52)
  power = Int((bits >> 52) & 0x7ff) - 1075
  digits = doubled(mantissa, power)
  if float < 0.0 { "-{digits}" } else { digits }
}

const group_digits = 9
const group_base: u64 = 1_000_000_000

// A group that's doubled this often carries less than a group.
const doublings_at_once = 29

// Returns the digits of a number of two groups, once it's doubled so many times. `to_fixed` would
// be far slower, and a search writes thousands of these for each long identifier.
fn doubled(number: u64, times: Int) -> Text {
  require group_base <= number < group_base * group_base

  // The lowest group comes first.
  var groups: List<u32> = [u32(number % group_base), u32(number / group_base)]
  for done in 0..times by doublings_at_once {
    shift = min(doublings_at_once, times - done)
    var carry: u32 = 0
    for edit group in groups {
      sum = (u64(group) << shift) + carry
      group = u32(sum % group_base)
      carry = u32(sum / group_base)
    }

    if carry > 0 { groups.push(carry) }
  }

  var digits = ""
  for group in reverse groups {
    digits.add_padded(group, if digits.is_empty() { 0 } else { group_digits })
  }

  digits
}

// Returns the value with the fewest digits that reads back as the float, or none if it isn't
// finite.
fn shortest_value(float: F64) -> Value? {
  (units, scale) = try float.decimal_digits()
  digits = "{units.abs()}"
  Value { is_negative: units < 0, exponent: scale + digits.size - 1, digits }
}

fn Value.is_whole(self) -> Bool { @digits.size <= @exponent + 1 }

// Writes the value with no exponent, as 1200 or 0.012.
fn Value.in_full(self) -> Text {
  sign = if @is_negative { "-" } else { "" }
  if @exponent < 0 { return "{sign}0.{"0".repeat(-@exponent - 1)}{@digits}" }

  point = @exponent + 1
  if @is_whole() {
    "{sign}{@digits}{"0".repeat(point - @digits.size)}"
  } else {
    "{sign}{@digits[..point]}.{@digits[point..]}"
  }
}

fn shows_point_style(record: Str) -> Bool {
  (read_number(record) is some(number) and number.fraction == "0") or shows_exponent(record, 'e')
}

// Whether the style could have written these records. The two with marks of their own have to show
// them in one of the records.
pub spec fn FloatStyle.is_worth_trying(self, records: [Text]) -> Bool {
  match self {
    :plain | :whole => true
    :point => any record in records { shows_point_style(record) }
    :capital => any record in records { shows_exponent(record) }
  }
}

pub fn styles_to_try(records: [Text]) -> List<FloatStyle> {
  claim every style: FloatStyle { result.has(style) == style.is_worth_trying(records) }

  var styles: List<FloatStyle> = [:plain, :whole]
  if records.any(record => shows_point_style(record)) { styles.push(:point) }
  if records.any(record => shows_exponent(record)) { styles.push(:capital) }
  styles
}
