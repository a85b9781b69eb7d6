// What a script or a web service does to text that it takes for a number: it keeps the nearest
// 64-bit float, and writes that back.

part of numbers

pub type FloatStyle =
  | plain    // 123, 1e+21 and 1e-7, as in JavaScript.
  | whole    // The exact value of a whole float, as in 99999999999999991611392.
  | point    // 123.0, 1e+16 and 1e-05, as in Python.
  | capital  // 123, 1E+15 and 1E-05.

// Returns the text as it's written back, or none if the style passes over it.
pub fn through_float(text: Str, style: FloatStyle) -> Text? {
  if (try read_value(text)).exponent.abs() > max_exponent { return none }

  // This weighs every digit, and can read any number in that range.
  float = try text.to_float()
  value = try shortest_value(float)
  match style {
    :plain if -6 <= value.exponent < 21 => value.in_full()
    :plain => value.with_exponent(1, "e", exponent_digits: 1)
    :whole if float == 0.0 => "0"
    :whole => if float == float.trunc() { float.to_fixed(0) } else { none }
    :point if -4 <= value.exponent < 16 => value.in_full()
      + if value.is_whole() { ".0" } else { "" }
    :point => value.with_exponent(1, "e")
    :capital if -4 <= value.exponent < 15 => value.in_full()
    :capital => value.with_exponent(1)
  }
}

// Returns the value with the fewest digits that reads back as the float, or none if it isn't
// finite.
fn shortest_value(float: F64) -> Value? {
  (units, scale) = try float.decimal_digits()
  digits = "{units.abs()}"
  Value { is_negative: units < 0, exponent: scale + digits.size - 1, digits }
}

fn Value.is_whole(self) -> Bool { @digits.size <= @exponent + 1 }

// Writes the value with no exponent, as 1200 or 0.012.
fn Value.in_full(self) -> Text {
  sign = if @is_negative { "-" } else { "" }
  if @exponent < 0 { return "{sign}0.{"0".repeat(-@exponent - 1)}{@digits}" }

  point = @exponent + 1
  digits = @digits.pad_end(point, '0')
  Number { sign, whole: digits[..point], fraction: digits[point..] }.spelled()
}

fn shows_point_style(record: Str) -> Bool {
  (read_number(record) is some(number) and number.fraction == "0") or shows_exponent(record, 'e')
}

// Whether the style could have written these records. The two with marks of their own have to show
// them in one of the records.
pub fn FloatStyle.is_worth_trying(self, records: [Text]) -> Bool {
  match self {
    :plain | :whole => true
    :point => records.any(record => shows_point_style(record))
    :capital => records.any(record => shows_exponent(record))
  }
}
