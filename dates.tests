const american = DateConversion { order: :month_first, style: :day_month }
const british = DateConversion { order: :day_first, style: :padded_day_month }
const serial = DateConversion { order: :month_first, style: :serial }

test "gene names are taken for dates" {
  expect american.convert("SEPT2") == "2-Sep"
  expect american.convert(each("MARCH1", "MARC1", "Mar 1", "1mar", "01 March")) == "1-Mar"
  expect british.convert("DEC1") == "01-Dec"
  expect american.convert("FEB29") == "29-Feb"
}

test "each style writes the date its own way" {
  written = DateStyle.all.filter_map(style => {
    DateConversion { order: :month_first, style, year: 2021 }.convert("SEPT2")
  })

  expect written == ["2-Sep", "02-Sep", "Sep-02", "9/2/2021", "2021-09-02", "44441"]
}

test "the order decides which number is the month" {
  expect american.convert(each("3-4", "03/04")) == "4-Mar"
  expect british.convert("3-4") == "03-Apr"
  expect american.convert("3-4-21") == "3/4/2021"
  expect british.convert("3-4-21") == "03/04/2021"
  expect american.convert("13-5") == "13-May"
  expect british.convert("5-13") == "May-13"
}

test "a number that can't be a day is a year" {
  expect american.convert(each("APR31", "4-31", "4/1931", "1931-04")) == "Apr-31"
  expect american.convert("1-1-29") == "1/1/2029"
  expect american.convert("1-1-30") == "1/1/1930"
}

test "a full date keeps its own year" {
  conversion = DateConversion { order: each(DateOrder.all), style: :iso, year: 2021 }
  expect conversion.convert(each("7440-02-1", "1-Feb-7440", "Feb 1/7440")) == "7440-02-01"
}

test "serial numbers are Excel's" {
  expect serial.convert("1900-01-01") == "1"
  expect serial.convert("1900-02-28") == "59"
  expect serial.convert("1900-03-01") == "61"
  expect serial.convert("9999-12-31") == "2958465"
}

test "a year is only filled in if there's one that has the day" {
  expect serial.convert("SEPT2") is none
  expect DateConversion { ..serial, year: 2021 }.convert("FEB29") is none
}

test "other text isn't a date" {
  others = [
    "", "12", "SEPT", "MA1", "MARK1", "SEPTIN2", "SEPT0", "SEPT123", "13-13", "1-2-", "-1-2",
    "1--2", "1 2", "1.2", "1-2-03-4", "2-30-21", "1899-12", "12345-1", "MAR-APR", "1é2", "MARé",
  ]

  expect each(american, british).convert(each(others)) is none
}

test "a conversion describes itself" {
  expect "{DateConversion { ..serial, year: 2021 }}"
    == "read as a date (month first, serial, in 2021)"
}

test "the years to try are those that the records show" {
  conversions = conversions_to_try(["44441", "2019-09-02", "31/12/2023", "123", "2-Sep"])
  expect Set.of(conversions.filter_map(conversion => conversion.year)) == Set.of([2019, 2021, 2023])
}

type AnyYear = Int where 1900 <= it <= 9999

// The calendar is written out here, so that the tests don't share it with the code.
const calendar: List<Text> = [
  "January", "February", "March", "April", "May", "June",
  "July", "August", "September", "October", "November", "December",
]

fn days_in(year: Int, month: Int) -> Int {
  is_leap = year % 4 == 0 and (year % 100 != 0 or year % 400 == 0)
  [31, if is_leap { 29 } else { 28 }, 31, 30, 31, 30, 31, 31, 30, 31, 30, 31][month - 1]
}

// Counts the days from the start of 1900, which Excel takes for a leap year.
fn counted_serial(year: Int, month: Int, day: Int) -> Int {
  var days = day
  for each_year in 1900..=year {
    for each_month in 1..=if each_year == year { month - 1 } else { 12 } {
      days += if each_year == 1900 and each_month == 2 {
        29
      } else {
        days_in(each_year, each_month)
      }
    }
  }

  days
}

test "every day of a year is read and written as it should be" (year: AnyYear) {
  for month in 1..=12 {
    name = calendar[month - 1]
    day_zero = counted_serial(year, month, 0)
    for day in 1..=31 {
      dd = day.zero_pad(2)
      mm = month.zero_pad(2)
      for order in DateOrder.all {
        is_american = order == :month_first
        numeric = if is_american { "{month}-{day}" } else { "{day}-{month}" }
        written: List<Text> = [
          "{day}-{name[..3]}",
          "{dd}-{name[..3]}",
          "{name[..3]}-{dd}",
          if is_american { "{month}/{day}/{year}" } else { "{dd}/{mm}/{year}" },
          "{year}-{mm}-{dd}",
          "{day_zero + day}",
        ]

        for at, style in DateStyle.all {
          conversion = DateConversion { order, style, year }
          full = ["{year}-{mm}-{dd}", "{numeric}-{year}", "{day} {name} {year}"]
          if day > days_in(year, month) {
            for text in full { expect conversion.convert(text) is none }
            continue
          }

          for text in full { expect conversion.convert(text) == written[max(at, 3)] }
          for text in [numeric, "{name.upper_ascii()}{day}", "{dd}{name[..3]}"] {
            expect conversion.convert(text) == written[at]
          }
        }
      }
    }
  }
}

test "a full date is the same date however its parts are spelled" {
  year = each(1930..=2029)
  conversion = DateConversion { order: each(DateOrder.all), style: :iso }
  for y in ["{year}", (year % 100).zero_pad(2), "{year % 100}"] {
    for m in ["3", "03", "Mar", "MARCH"] {
      for d in ["4", "04"] {
        parts: List<Text> = if conversion.order == :month_first { [m, d, y] } else { [d, m, y] }
        for mark in ["-", "/"] {
          expect conversion.convert(parts.join(mark)) == "{year}-03-04"
        }
      }
    }
  }
}

// Returns the day as 1975-05-08, if the calendar has it. The year is given by its last two digits.
fn calendar_day(short_year: Int, month: Int, day: Int) -> Text? {
  year = 1930 + (short_year + 70) % 100
  if not (1 <= month <= 12 and 1 <= day <= days_in(year, month)) { return none }
  "{year}-{month.zero_pad(2)}-{day.zero_pad(2)}"
}

test "three short parts are read in the chain's order, or else with a two-digit year first" {
  order = each(DateOrder.all)
  conversion = DateConversion { order, style: :iso }
  for a in 0..=99 {
    for b in 0..=32 {
      for c in 0..=32 {
        day_first = calendar_day(c, b, a)
        in_order = if order == :day_first { day_first } else { calendar_day(c, a, b) }
        either = in_order else calendar_day(a, b, c)
        expect conversion.convert("{a.zero_pad(2)}-{b.zero_pad(2)}-{c}") == either
        expect conversion.convert("{a}/{b}/{c.zero_pad(2)}")
          == if a < 10 { in_order } else { either }

        // A month's name in the middle has its day before it, whatever the order.
        name = calendar.get(b - 1) else continue
        expect conversion.convert("{a.zero_pad(2)} {name} {c}")
          == (day_first else calendar_day(a, b, c))
      }
    }
  }
}

test "a record shows the year that it has in either order" {
  (record, years) =
    each(("13/09/20", [2013, 2020][..]), ("09/13/20", [2020][..]), ("75-05-8", [1975][..]))
  expect years_shown([record]) == years
}

test "a year that was filled in shows in the record" (year: AnyYear, order: DateOrder) {
  for style in DateStyle.all.filter(each => each.shows_year) {
    for text in ["JAN1", "DEC31"] {
      record = DateConversion { order, style, year }.convert(text) else panic("it's a date")
      is_shown = style != :serial or record.size == 5
      expect years_shown([record]) == if is_shown { [year] } else { [] }
    }
  }
}
