// Compares the float step with a slow model in whole numbers of any size, which uses no floats.

import big { Nat }
import random
import ../numbers { FloatStyle, through_float }

fn nat(number: Int) -> Nat { Nat.from_u64(u64(number)) }

// A number above zero.
data Ratio { top: Nat, bottom: Nat = nat(1) }

// Multiplies by a power of the base.
fn Ratio.scaled(self, base: Int, power: Int) -> Ratio {
  factor = nat(base).pow(power.abs())
  if power < 0 {
    Ratio { top: @top, bottom: @bottom.mul(factor) }
  } else {
    Ratio { top: @top.mul(factor), bottom: @bottom }
  }
}

fn Ratio.divided(self) -> big.NatDivision { @top.div_rem(@bottom) else panic("the bottom isn't 0") }

// Returns the whole numbers on either side. The nearer is first, or in a tie the even one.
fn Ratio.neighbors(self) -> List<Nat> {
  division = @divided()
  (below, above) = (division.quotient, division.quotient.add(nat(1)))
  versus_half = division.remainder.shl(1).compare(@bottom)
  if versus_half > 0 or (versus_half == 0 and below.is_odd()) {
    [above, below]
  } else {
    [below, above]
  }
}

// A mantissa of 53 bits, times a power of two.
data Float { mantissa: Nat, power: Int }

fn Float.exact(self) -> Ratio { Ratio { top: @mantissa }.scaled(2, @power) }

fn nearest_float(number: Ratio) -> Float {
  var power = number.top.bit_length() - number.bottom.bit_length() - 53
  loop {
    mantissa = number.scaled(2, -power).neighbors()[0]
    if mantissa.bit_length() == 53 { return Float { mantissa, power } }
    power += 1
  }
}

// Some digits, times a power of ten.
data Digits { digits: Text, power: Int }

fn Digits.exact(self) -> Ratio {
  Ratio { top: Nat.parse_decimal(@digits) else panic("they're digits") }.scaled(10, @power)
}

fn Digits.first_place(self) -> Int { @digits.size - 1 + @power }

// Tries one more place at a time, from above the float's first digit.
fn shortest(float: Float) -> Digits {
  exact = float.exact()
  var power = "{exact.top}".size - "{exact.bottom}".size + 1
  loop {
    for units in exact.scaled(10, -power).neighbors() {
      found = Digits { digits: "{units}", power }
      if not units.is_zero() and nearest_float(found.exact()) == float { return found }
    }

    power -= 1
  }
}

fn Digits.in_full(self) -> Text {
  if @power >= 0 { return @digits + "0".repeat(@power) }
  padded = @digits.pad_start(1 - @power, '0')
  "{padded[..padded.size + @power]}.{padded[padded.size + @power..]}"
}

fn Digits.with_exponent(self, mark: Str, width: Int) -> Text {
  mantissa = Digits { digits: @digits, power: 1 - @digits.size }.in_full()
  place = @first_place()
  "{mantissa}{mark}{if place < 0 { "-" } else { "+" }}{"{place.abs()}".pad_start(width, '0')}"
}

// Returns what the float step should write, by README.md's table of float styles.
fn expected(number: Digits, style: FloatStyle) -> Text? {
  if number.first_place().abs() > 307 { return none }
  float = nearest_float(number.exact())
  short = shortest(float)
  place = short.first_place()
  division = float.exact().divided()
  match style {
    :plain => if place >= 21 or place < -6 { short.with_exponent("e", 1) } else { short.in_full() }
    :whole => if division.remainder.is_zero() { "{division.quotient}" } else { none }
    :point if place >= 16 or place < -4 => short.with_exponent("e", 2)
    :point => if short.power >= 0 { "{short.in_full()}.0" } else { short.in_full() }
    :capital => if place >= 15 or place < -4 {
      short.with_exponent("E", 2)
    } else {
      short.in_full()
    }
  }
}

// Reads a number with no sign.
fn read_back(text: Str) -> Float {
  lower = text.lower_ascii()
  (mantissa, exponent) = lower.cut('e')
  (whole, fraction) = mantissa.cut('.')
  power = ((exponent else "0").to_int() else panic("it's a number")) - (fraction else "").size
  nearest_float(Digits { digits: whole + (fraction else ""), power }.exact())
}

fn compare(number: Digits) {
  for style in FloatStyle.all {
    wanted = expected(number, style)
    for text in [number.in_full(), "+00{number.in_full()}", "{number.digits}E{number.power}"] {
      expect through_float(text, style) == wanted
    }

    expect through_float("-{number.with_exponent("e", 1)}", style) == wanted.map(each => "-{each}")
    if wanted is some(text) { expect read_back(text) == nearest_float(number.exact()) }
  }
}

// Returns all the digits of the units times a power of two.
fn digits_of(units: Int, power: Int) -> Digits {
  top = nat(units).mul(nat(if power < 0 { 5 } else { 2 }).pow(power.abs()))
  Digits { digits: "{top}", power: min(power, 0) }
}

test "numbers of any size come out as in exact arithmetic" (seed: u64) {
  var rng = random.new(seed)
  rest = List.filled_by(rng.below(30), _ => "{[0, 0, 4, 5, 9, 9, 9, 1, 7][rng.below(9)]}").join("")
  place = if rng.below(3) == 0 { rng.below(621) - 310 } else { rng.below(33) - 9 }
  compare(Digits { digits: "{1 + rng.below(9)}{rest}", power: place - rest.size })
}

test "so do those halfway between two floats, and a hair to either side" (seed: u64) {
  var rng = random.new(seed)
  power = if rng.below(3) == 0 { rng.below(2040) - 1073 } else { rng.below(30) - 10 }
  halfway = digits_of(2.pow(53) + 2 * rng.below(2.pow(52)) + 1, power)
  compare(halfway)

  more = 1 + rng.below(900)
  compare(Digits {
    digits: halfway.digits + "0".repeat(more) + "1",
    power: halfway.power - more - 1,
  })

  below = Nat.parse_decimal(halfway.digits + "0".repeat(more))?.checked_sub(nat(1))
  compare(Digits { digits: "{below else panic("it's above 0")}", power: halfway.power - more })
}

test "so do the powers of two, whose nearest floats are closer below than above" {
  for power in -1020..=1023 { compare(digits_of(1, power)) }
}

test "a whole number of up to 15 digits keeps its value" (seed: u64) {
  var rng = random.new(seed)
  for size in 1..=15 {
    for number in [rng.below(10.pow(size)), 10.pow(size) - 1, -(10.pow(size - 1))] {
      for style in FloatStyle.all {
        expect through_float(number.zero_pad(rng.below(2) * 20), style)
          == if style == :point { "{number}.0" } else { "{number}" }
      }
    }
  }
}
