const american = DateConversion { order: :month_first, style: :day_month }
const british = DateConversion { order: :day_first, style: :padded_day_month }
const serial = DateConversion { order: :month_first, style: :serial }

test "gene names are taken for dates" {
  expect american.convert("SEPT2") == "2-Sep"
  expect american.convert(each("MARCH1", "MARC1", "Mar 1", "1mar", "01 March")) == "1-Mar"
  expect british.convert("DEC1") == "01-Dec"
  expect american.convert("FEB29") == "29-Feb"
}

test "each style writes the date its own way" {
  written = DateStyle.all.filter_map(style => {
    DateConversion { order: :month_first, style, year: 2021 }.convert("SEPT2")
  })

  expect written == ["2-Sep", "02-Sep", "Sep-02", "9/2/2021", "2021-09-02", "44441"]
}

test "the order decides which number is the month" {
  expect american.convert(each("3-4", "03/04")) == "4-Mar"
  expect british.convert("3-4") == "03-Apr"
  expect american.convert("3-4-21") == "3/4/2021"
  expect british.convert("3-4-21") == "03/04/2021"
  expect american.convert("13-5") == "13-May"
  expect british.convert("5-13") == "May-13"
}

test "a number that can't be a day is a year" {
  expect american.convert(each("APR31", "4-31", "4/1931", "1931-04")) == "Apr-31"
  expect american.convert("1-1-29") == "1/1/2029"
  expect american.convert("1-1-30") == "1/1/1930"
}

test "a full date keeps its own year" {
  conversion = DateConversion { order: each(DateOrder.all), style: :iso, year: 2021 }
  expect conversion.convert(each("7440-02-1", "1-Feb-7440", "Feb 1/7440")) == "7440-02-01"
}

test "serial numbers are Excel's" {
  expect serial.convert("1900-01-01") == "1"
  expect serial.convert("1900-02-28") == "59"
  expect serial.convert("1900-03-01") == "61"
  expect serial.convert("9999-12-31") == "2958465"
}

test "a year is only filled in if there's one that has the day" {
  expect serial.convert("SEPT2") is none
  expect DateConversion { ..serial, year: 2021 }.convert("FEB29") is none
}

test "other text isn't a date" {
  others = [
    "", "12", "SEPT", "MA1", "MARK1", "SEPTIN2", "SEPT0", "SEPT123", "13-13", "1-2-", "-1-2",
    "1--2", "1 2", "1.2", "1-2-03-4", "2-30-21", "1899-12", "12345-1", "MAR-APR", "1é2", "MARé",
  ]

  expect each(american, british).convert(each(others)) is none
}

test "a conversion describes itself" {
  expect "{DateConversion { ..serial, year: 2021 }}"
    == "read as a date (month first, serial, in 2021)"
}

test "the years to try are those that the records show" {
  conversions = conversions_to_try(["44441", "2019-09-02", "31/12/2023", "123", "2-Sep"])
  expect Set.of(conversions.filter_map(conversion => conversion.year)) == Set.of([2019, 2021, 2023])
}
