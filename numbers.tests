import random

test "zeros are lost at either end of a number" {
  expect lose_zeros("00123") == "123"
  expect lose_zeros("1200") == "1200"
  expect lose_zeros("008.450") == "8.45"
  expect lose_zeros("250.00") == "250"
  expect lose_zeros("00.5") == "0.5"
  expect lose_zeros("000") == "0"
}

test "a plus sign goes with the zeros, and a minus sign stays" {
  expect lose_zeros("+4420") == "4420"
  expect lose_zeros("-007") == "-7"
  expect lose_zeros("-0.0") == "0"
}

test "text that isn't a number keeps its zeros" {
  expect lose_zeros(each("", "00A1", "0-1", " 01", "01.", ".10", "0.1.0", "+", "--01", "٠١"))
    is none
}

test "losing zeros undoes padding" (value: u64, padding: u8) {
  expect lose_zeros("0".repeat(padding) + "{value}") == "{value}"
}

test "digits past the precision turn into zeros" {
  expect round("4111111111111119", :zeroed, 15) == "4111111111111110"
  expect round("89014103211118510720", :zeroed, 15) == "89014103211118500000"
  expect round("001239", :zeroed, 3) == "001230"
  expect round("12.3456", :zeroed, 4) == "12.34"
  expect round("123.45", :zeroed, 2) == "120"
  expect round(each("000123", "12", "0", "12A45"), :zeroed, 3) is none
}

test "a half is rounded away from zero, and carries" {
  expect round("12449", :nearest, 3) == "12400"
  expect round("12450", :nearest, 3) == "12500"
  expect round("-12450", :nearest, 3) == "-12500"
  expect round("12995", :nearest, 4) == "13000"
  expect round("9995", :nearest, 3) == "10000"
  expect round("09995", :nearest, 3) == "10000"
  expect round("9.995", :nearest, 3) == "10.00"
  expect round("0.001255", :nearest, 3) == "0.00126"
}

test "numbers far beyond 64 bits keep their exact digits" {
  nines = "9".repeat(400)
  expect round("1{nines}5", :nearest, 17) == "2" + "0".repeat(401)
  expect round("1{nines}5", :zeroed, 17) == "1" + "9".repeat(16) + "0".repeat(385)
  expect round("1{nines}5", :scientific, 2) == "2.0E+401"
}

test "the General format only gives long numbers an exponent" {
  expect round("123456789012", :general, 6) == "1.23457E+11"
  expect round("120000049999", :general, 6) == "1.2E+11"
  expect round("999999999999", :general, 6) == "1E+12"
  expect round(each("12345678901", "0012345678901"), :general, 6) is none
}

test "the scientific format has a fixed count of digits" {
  expect round("1200", :scientific, 3) == "1.20E+03"
  expect round("-0.01255", :scientific, 3) == "-1.26E-02"
  expect round(each("000", "0E5"), :scientific, 3) == "0.00E+00"
  expect round("95", :scientific, 1) == "1E+02"
}

test "an identifier with an E in it is taken for a number" {
  expect round("2310009E13", :general, 6) == "2.31E+19"
  expect round("12e-3", :scientific, 2) == "1.2E-02"
  out_of_range = ["1E308", "12E9223372036854775807", "1E-9223372036854775808"]
  expect round(each(out_of_range), :general, 6) is none
  expect round(each("E5", "5E", "1E2E3", "1E2.5"), :general, 6) is none
}

test "the formats with an exponent are only tried if a record shows one" {
  expect roundings_to_try(["7", each("1E5", "-1.20E-02", "2.0E+401")]) == Rounding.all
  expect roundings_to_try([each("7", "1e5", "E5", "1.2E+", "1E2.5", "1E2E3", "SEPT2")])
    == [:zeroed, :nearest]
}

type FewDigits = Int where 1 <= it <= 10

test "rounding the text agrees with arithmetic" (small: u32, precision: FewDigits) {
  value = Int(small)
  unit = 10.pow(max("{value}".size - precision, 0))
  nearest = (value + unit / 2) / unit * unit
  expect (round("{value}", :zeroed, precision) else "{value}") == "{value / unit * unit}"
  expect (round("{value}", :nearest, precision) else "{value}") == "{nearest}"
  expect round("{value}", :scientific, precision)?.to_float() == F64(nearest)
}

// A number of up to 30 digits, which is `units` divided by ten for each of its `places`.
data Sample { is_negative: Bool, units: i128, places: Int }

fn power_of_ten(exponent: Int) -> i128 {
  var power: i128 = 1
  for _ in 0..exponent { power *= 10 }
  power
}

// Most digits are those that decide a rounding or carry it along.
fn sample(edit rng: random.Rng) -> Sample {
  digits = [0, 0, 4, 5, 9, 9, 9, 1, 7]
  var units = i128(1 + rng.below(9))
  for _ in 0..rng.below(30) { units = units * 10 + digits[rng.below(digits.size)] }
  Sample { is_negative: rng.below(3) == 0, units, places: rng.below(2) * rng.below(8) }
}

fn Sample.written(self) -> Text {
  unit = power_of_ten(@places)
  fraction = if @places == 0 { "" } else { "." + "{@units % unit}".pad_start(@places, '0') }
  "{if @is_negative { "-" } else { "" }}{@units / unit}{fraction}"
}

fn Sample.excess_digits(self, precision: Int) -> Int { max("{@units}".size - precision, 0) }

// Keeps so many significant digits, and drops the places that held the others.
fn Sample.kept_to(self, precision: Int, may_round_up: Bool) -> Sample {
  unit = power_of_ten(@excess_digits(precision))
  units = (@units + if may_round_up { unit / 2 } else { 0 }) / unit * unit
  gone = min(@excess_digits(precision), @places)
  Sample { ..self, units: units / power_of_ten(gone), places: @places - gone }
}

fn Sample.without_end_zeros(self) -> Sample {
  var short = self
  while short.places > 0 and short.units % 10 == 0 {
    short = Sample { ..short, units: short.units / 10, places: short.places - 1 }
  }

  short
}

fn Sample.with_exponent(self, precision: Int, keeps_zeros: Bool) -> Text {
  rounded = @kept_to(precision, may_round_up: true)
  size = "{rounded.units}".size
  exponent = size - 1 - rounded.places
  units =
    rounded.units * power_of_ten(max(precision - size, 0)) / power_of_ten(max(size - precision, 0))

  mantissa = Sample { ..self, units, places: precision - 1 }
  shown = if keeps_zeros { mantissa } else { mantissa.without_end_zeros() }
  "{shown.written()}E{if exponent < 0 { "-" } else { "+" }}{exponent.abs().zero_pad(2)}"
}

test "long numbers, signs and fractions agree with arithmetic" (seed: u64, precision: Precision) {
  var rng = random.new(seed)
  number = sample(edit rng)
  text = number.written()
  expect lose_zeros(text) == number.without_end_zeros().written()
  expect (round(text, :zeroed, precision) else text) == number.kept_to(precision, false).written()
  expect (round(text, :nearest, precision) else text) == number.kept_to(precision, true).written()
  expect round(text, :scientific, precision) == number.with_exponent(precision, keeps_zeros: true)

  is_long = number.units >= power_of_ten(11 + number.places)
  expect (round(text, :general, precision) else text)
    == if is_long { number.with_exponent(precision, keeps_zeros: false) } else { text }
}
