test "truncation counts characters and not bytes" {
  expect Step.truncation(3).change("ÅÄÖ-17") == "ÅÄÖ"
}

test "a step that changes nothing says so" {
  expect Step.truncation(3).change(each("", "AB", "ÅÄÖ")) is none
  expect Step.lost_zeros.change(each("123", "0A")) is none
  expect Step.float_conversion(:point).change(each("123.0", "1E400", "0A")) is none
}

test "each step is of the kind that a caller would ask for it by" {
  expect Step.lost_zeros.kind() == :lost_zeros
  expect Step.rounding(each(Rounding.all), 6).kind() == :rounding
  expect Step.truncation(3).kind() == :truncation
  expect Step.date_conversion(DateConversion { order: :day_first, style: :iso }).kind()
    == :date_conversion
  expect Step.float_conversion(each(FloatStyle.all)).kind() == :float_conversion
}

test "a chain's steps happen in order" {
  expect Chain { steps: [:lost_zeros, :truncation(3)] }.apply("0012345") == "123"
  expect Chain { steps: [:truncation(3), :lost_zeros] }.apply("0012345") == "1"
}

test "a chain is trimmed to the steps that touch an identifier" {
  chain = Chain { steps: [:lost_zeros, :truncation(4)] }
  expect chain.trimmed_for("00123").steps == [:lost_zeros]
  expect chain.trimmed_for("AB-123").steps == [:truncation(4)]
  expect chain.trimmed_for("123") == Chain {}
}

test "a chain describes itself" {
  expect "{Chain {}}" == "undamaged"
  expect "{Chain { steps: [:lost_zeros, :truncation(4)] }}"
    == "zeros lost, then cut to 4 characters"

  expect Rounding.all.map(rounding => "{Step.rounding(rounding, 3)}") == [
    "zeroed after 3 digits",
    "rounded to 3 digits",
    "shown in General format with 3 digits",
    "shown in scientific format with 3 digits",
  ]

  expect FloatStyle.all.map(style => "{Step.float_conversion(style)}") == [
    "read as a float (plain)",
    "read as a float (whole)",
    "read as a float (point)",
    "read as a float (capital)",
  ]
}

test "trimming a chain doesn't change what it does" (steps: List<Step>, text: Text) {
  chain = Chain { steps }
  expect chain.trimmed_for(text).apply(text) == chain.apply(text)
}
