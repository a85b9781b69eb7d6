test "zeros are lost at either end of a number" {
  expect lose_zeros("00123") == "123"
  expect lose_zeros("1200") == "1200"
  expect lose_zeros("008.450") == "8.45"
  expect lose_zeros("250.00") == "250"
  expect lose_zeros("00.5") == "0.5"
  expect lose_zeros("000") == "0"
}

test "a plus sign goes with the zeros, and a minus sign stays" {
  expect lose_zeros("+4420") == "4420"
  expect lose_zeros("-007") == "-7"
  expect lose_zeros("-0.0") == "0"
}

test "text that isn't a number keeps its zeros" {
  expect lose_zeros(each("", "00A1", "0-1", " 01", "01.", ".10", "0.1.0", "+", "--01", "٠١"))
    is none
}

test "losing zeros undoes padding" (value: u64, padding: u8) {
  expect lose_zeros("0".repeat(padding) + "{value}") == "{value}"
}
