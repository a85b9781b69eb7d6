// What a spreadsheet does to text that it takes for a date. It follows Excel in English.

import time { Date, Month, Year }

// Whether 3-4 is read as March 4 or as the 3rd of April.
pub type DateOrder = month_first | day_first

// How the date is written back. The styles without a year are a spreadsheet's own choice, so they
// give way to Mar-21 for a month with a year, and to the short style for a full date.
pub table DateStyle | shows_year: Bool {
  day_month         | false  // 2-Sep
  padded_day_month  | false  // 02-Sep
  month_day         | false  // Sep-02
  short             | true   // 9/2/2021, or 02/09/2021 if the day is first
  iso               | true   // 2021-09-02
  serial            | true   // 44441
}

// The year is the one that the spreadsheet filled in for an identifier such as SEPT2. Without it,
// a style that shows the year only changes identifiers that have their own.
pub data DateConversion { order: DateOrder, style: DateStyle, year: Year? = none }

DateConversion is Shown {
  fn text(self) -> Text {
    filled_in = if @year is some(year) { ", in {year}" } else { "" }
    "read as a date ({@order.name}, {@style.name}{filled_in})".replace("_", " ")
  }
}

const month_names: List<Text> = [
  "January", "February", "March", "April", "May", "June",
  "July", "August", "September", "October", "November", "December",
]

fn short_name(month: Month) -> Str { month_names[month - 1][..3] }

// A month's name may be cut short after its third letter, as in SEP and SEPT.
fn read_month(word: Str) -> Month? {
  if word.size < 3 { return none }
  at = try month_names.find_where(name => name.first_bytes(word.size).equals_no_case_ascii(word))
  Month.of(at + 1)
}

// No part of a date has more than four digits.
type PartValue = Int where 0 <= it <= 9999

// One part of a date, with a number's count of digits.
type Part = name(Month) | number(PartValue, Int)

const digit_set = ascii_set_where(c => c is '0'..='9')
const letter_set = ascii_set_where(c => c is 'a'..='z' | 'A'..='Z')

// Splits text such as SEPT2 or 3/4/21 into its parts, of which a date has up to three.
fn read_parts(text: Str) -> List<Part>? {
  var parts = List<Part>(), at = 0
  for _ in 0..3 {
    start = at
    at = text.bytes.skip(start, digit_set)
    if at - start > 4 { return none }
    if at > start {
      parts.push(:number(try PartValue.of(try text[start..at].to_int()), at - start))
    } else {
      at = text.bytes.skip(start, letter_set)
      parts.push(:name(try read_month(text[start..at])))
    }

    next = text.get(at) else return parts
    is_beside_name =
      parts.last() is some(:name(_)) or text.get(at + 1) is some('a'..='z' | 'A'..='Z')
    if next is '-' | '/' or (next == ' ' and is_beside_name) { at += 1 }
  }

  none
}

// As much of a date as the text gives. A `month_of_year` is on the first of its month.
type Reading = day_of_month(Month, Int) | month_of_year(Date) | full(Date)

// Excel takes 29 for 2029 and 30 for 1930, and has no dates before 1900.
fn read_year(part: Part) -> Int? {
  match part {
    :number(year, 2) => if year < 30 { 2000 + year } else { 1900 + year }
    :number(year, 4) if year >= 1900 => year
    else => none
  }
}

fn read_day_or_month(part: Part) -> Int? {
  if part is :number(number, 1..=2) { number } else { none }
}

fn month_in(part: Part) -> Int? {
  if part is :name(month) { month } else { read_day_or_month(part) }
}

fn day_of_month(month: Part, day: Part) -> Reading? {
  any_leap_year = 2000
  date = try Date.of(any_leap_year, try month_in(month), try read_day_or_month(day))
  :day_of_month(date.month, date.day)
}

fn month_of_year(month: Part, year: Part) -> Reading? {
  :month_of_year(try Date.of(try read_year(year), try month_in(month), 1))
}

// Beside both a day and a month, one digit is enough for the year, as in 1-2-3.
fn full_date(year: Part, month: Part, day: Part) -> Reading? {
  padded = if year is :number(digit, 1) { Part.number(digit, 2) } else { year }
  :full(try Date.of(try read_year(padded), try month_in(month), try read_day_or_month(day)))
}

// A month's name settles which part is the day, whatever the order.
fn year_last(a: Part, b: Part, year: Part, order: DateOrder) -> Reading? {
  is_day_first = b is :name(_) or (order == :day_first and a is :number(_, _))
  if is_day_first { full_date(year, b, a) } else { full_date(year, a, b) }
}

fn read_date(text: Str, order: DateOrder) -> Reading? {
  match try read_parts(text) {
    [a, b] if a is :number(_, 4) => month_of_year(b, a)
    [a, b] if order == :day_first and a is :number(_, _) =>
      day_of_month(b, a) else month_of_year(a, b)
    [a, b] => day_of_month(a, b) else month_of_year(a, b) else day_of_month(b, a)
    [a, b, c] if a is :number(_, 4) => full_date(a, b, c)
    [a, b, c] if a is :number(_, 2) => year_last(a, b, c, order) else full_date(a, b, c)
    [a, b, c] => year_last(a, b, c, order)
    else => none
  }
}

// The serial number of January 1, 1970.
const serial_of_day_zero = 25_569

// Excel counts a February 29 in 1900, so the serial numbers before it are one lower.
fn serial_number(date: Date) -> Int {
  date.day_number() + serial_of_day_zero - if date.year == 1900 and date.month <= 2 { 1 } else { 0 }
}

fn DateConversion.write(self, date: Date) -> Text {
  match @style {
    :iso => "{date}"
    :serial => "{serial_number(date)}"
    :short | :day_month | :padded_day_month | :month_day => match @order {
      :month_first => "{date.month}/{date.day}/{date.year}"
      :day_first => "{date.day.zero_pad(2)}/{date.month.zero_pad(2)}/{date.year}"
    }
  }
}

// Returns the text as it's shown after the conversion, or none if it isn't taken for a date.
pub fn DateConversion.convert(self, text: Str) -> Text? {
  claim result is none or is_date(text)

  match try read_date(text, @order) {
    :day_of_month(month, day) => match @style {
      :day_month => "{day}-{short_name(month)}"
      :padded_day_month => "{day.zero_pad(2)}-{short_name(month)}"
      :month_day => "{short_name(month)}-{day.zero_pad(2)}"
      :short | :iso | :serial => @write(try Date.of(try @year, month, day))
    }
    :month_of_year(date) if not @style.shows_year => {
      "{short_name(date.month)}-{(date.year % 100).zero_pad(2)}"
    }
    :month_of_year(date) | :full(date) => @write(date)
  }
}

// Returns whether any conversion might change the text.
pub fn is_date(text: Str) -> Bool {
  read_date(text, :month_first) is not none or read_date(text, :day_first) is not none
}

// Returns whether any conversion might fill in a year for the text.
pub fn lacks_year(text: Str) -> Bool {
  read_date(text, :month_first) is some(:day_of_month(_, _))
    or read_date(text, :day_first) is some(:day_of_month(_, _))
}

pub fn DateConversion.without_year(self) -> DateConversion { DateConversion { ..self, year: none } }

// A year to fill in only makes a difference to a text that lacks one, and that would otherwise be
// passed over.
pub proof fn year_only_fills_in(conversion: DateConversion, text: Str) {
  require text.size <= Size.max_items()
  claim conversion.without_year().convert(text) == conversion.convert(text)
    or (lacks_year(text) and conversion.without_year().convert(text) is none)
}

// Returns the year of a record that's a full date, or a serial number from 1927 to 2173. The
// order can matter, as 13/09/20 is in 2020 if the day is first, and otherwise in 2013.
fn year_shown(record: Str, order: DateOrder) -> Year? {
  if record.size == 5 and record.parse_digits(10) is some(serial) and 10_000 <= serial <= 99_999 {
    return Date.from_day_number(Int(serial) - serial_of_day_zero).year
  }

  if read_date(record, order) is some(:full(date)) { date.year } else { none }
}

spec fn any_shows(records: [Text], year: Year) -> Bool {
  any order in DateOrder.all {
    any record in records { year_shown(record, order) == year }
  }
}

// Whether the conversion could have written these records. A year that was filled in has to show
// in one of them.
pub spec fn is_worth_trying(conversion: DateConversion, records: [Text]) -> Bool {
  year = conversion.year else return true
  conversion.style.shows_year and any_shows(records, year)
}

pub fn conversions_to_try(records: [Text]) -> List<DateConversion> {
  claim every each: DateConversion { result.has(each) == is_worth_trying(each, records) }

  years = years_shown(records)
  DateStyle.all.flat_map(style => DateOrder.all.flat_map(order => with_years(order, style, years)))
}

fn years_shown(records: [Text]) -> List<Year> {
  claim every year: Year { result.has(year) == any_shows(records, year) }

  years = DateOrder.all.flat_map(order => records.filter_map(record => year_shown(record, order)))
  Set.of(years).keys().sorted()
}

// Returns the conversion that fills in no year, and then one for each year if the style shows it.
fn with_years(order: DateOrder, style: DateStyle, years: [Year]) -> List<DateConversion> {
  claim every each: DateConversion {
    result.has(each)
      == (each.order == order
        and each.style == style
        and if each.year is some(year) { style.shows_year and years.has(year) })
  }

  plain = [DateConversion { order, style }]
  if style.shows_year {
    plain + years.map(year => DateConversion { order, style, year })
  } else {
    plain
  }
}
