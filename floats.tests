// What each style makes of the text, in the order plain, whole, point and capital.
fn written(text: Str) -> Text {
  FloatStyle.all.map(style => through_float(text, style) else "same").join(" ")
}

test "each style writes a number in its own way" {
  expect written("00123") == "123 123 123.0 123"
  expect written("-008.450") == "-8.45 same -8.45 -8.45"
  expect written("12E3") == "12000 12000 12000.0 12000"
  expect written("0.0000001") == "1e-7 same 1e-07 1E-07"
  expect written("1234567890123456789")
    == "1234567890123456800 1234567890123456768 1.2345678901234568e+18 1.2345678901234568E+18"

  expect written("1E23") == "1e+23 99999999999999991611392 1e+23 1E+23"
}

test "a minus sign stays, except on zero, and a plus sign goes" {
  expect written(each("-0", "+0.000", "-0e5")) == "0 0 0.0 0"
  expect written("+4420") == "4420 4420 4420.0 4420"
  expect written("-1e22") == "-1e+22 -10000000000000000000000 -1e+22 -1E+22"
}

test "a tie goes to the even float, and to the even digit" {
  expect written("9007199254740993")
    == "9007199254740992 9007199254740992 9007199254740992.0 9.007199254740992E+15"

  expect through_float("9007199254740995", :whole) == "9007199254740996"
  expect written("562949953421312.25")
    == "562949953421312.2 same 562949953421312.2 562949953421312.2"
  expect through_float("562949953421312.75", :plain) == "562949953421312.8"
}

test "the last digit of a number of any length can break a tie" {
  zeros = "0".repeat(each(21, 800, 100_000))
  expect written("9007199254740993.{zeros}1")
    == "9007199254740994 9007199254740994 9007199254740994.0 9.007199254740994E+15"

  expect through_float("9007199254740993.{zeros}", :plain) == "9007199254740992"
  expect through_float("0.{zeros}125E{zeros.size + 3}", :plain) == "125"
}

test "the exponent starts at each style's own sizes" {
  expect written("999999999999999")
    == "999999999999999 999999999999999 999999999999999.0 999999999999999"
  expect written("1E15") == "1000000000000000 1000000000000000 1000000000000000.0 1E+15"
  expect written("1E16") == "10000000000000000 10000000000000000 1e+16 1E+16"
  expect written("1E20") == "100000000000000000000 100000000000000000000 1e+20 1E+20"
  expect written("1E21") == "1e+21 1000000000000000000000 1e+21 1E+21"
  expect written("0.0001") == "0.0001 same 0.0001 0.0001"
  expect written("0.000099") == "0.000099 same 9.9e-05 9.9E-05"
  expect written("0.000001") == "0.000001 same 1e-06 1E-06"
  expect written("0.00000099") == "9.9e-7 same 9.9e-07 9.9E-07"
}

test "the float decides the exponent and what's whole, and the text doesn't" {
  expect written("9999999999999999") == "10000000000000000 10000000000000000 1e+16 1E+16"
  expect written("0.000099999999999999999999999") == "0.0001 same 0.0001 0.0001"
  expect written("0.99999999999999999999") == "1 1 1.0 1"
}

test "a number is passed over if its first digit is out of range" {
  zeros = "0".repeat(307)
  beyond: List<Text> = ["1E400", "1E308", "10E307", "9E-308", "0E400", "10{zeros}", "0.{zeros}9"]
  expect written(each(beyond)) == "same same same same"

  expect through_float(each("1E307", "001{zeros}"), :plain) == "1e+307"
  expect through_float(each("1E-307", "0.{zeros[1..]}1"), :point) == "1e-307"
  expect through_float("9".repeat(308), :capital) == "1E+308"
  expect through_float("0.{zeros}000", :plain) == "0"
}

test "text that isn't a number is passed over" {
  text = each("", "nan", "inf", "AB-12", "1.", ".5", " 1", "1_000", "0x10", "1E", "1E2.5", "٠١")
  expect written(text) == "same same same same"
}

fn styles_tried(record: Text) -> List<FloatStyle> { styles_to_try(["7", record]) }

test "point and capital are only tried if a record shows them" {
  expect styles_tried(each("123.0", "-007.0", "1e5", "1.2e-05", "2e+401"))
    == [:plain, :whole, :point]
  expect styles_tried(each("1E5", "1.0E+03", "2E+401")) == [:plain, :whole, :capital]
  expect styles_tried(
    each("", "1.00", "1.50", ".0", "A1.0", "1.2.0", "e5", "1.2e+", "1e2.5", "1e2e3")
  ) == [:plain, :whole]
}
