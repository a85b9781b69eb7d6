// Checks that a large column takes work in proportion to its size. A test counts CPU time in steps,
// so these limits mean the same on any machine.

import random
import sim
import tasks
import unmangle { Chain, DateConversion, FloatStyle, Kind, Report }
import ./columns { DateLike, History, digits, excel, in_turn, numbers, short_pairs }
import ./reports { offers }

const rows = 5000

const spreadsheet_kinds: List<Kind> = [:lost_zeros, :rounding, :truncation, :date_conversion]

fn recover_within(known: [Text], records: [Text], kinds: [Kind], per_row: Duration) -> Report {
  limits = tasks.Limits { cpu: :total(per_row * records.size) }
  tasks.isolated(limits: limits, () => unmangle.recover(known, records, kinds))
}

fn expect_within(known: [Text], records: [Text], kinds: [Kind], per_row: Duration) {
  expect recover_within(known, records, kinds, per_row).outcomes.size == records.size
}

// The limit is for a spreadsheet's kinds. Naming floats too gives several times as many chains.
fn expect_quick(known: [Text], records: [Text], per_row: Duration) {
  expect_within(known, records, spreadsheet_kinds, per_row)
  expect_within(known, records, Kind.all, per_row * 4)
}

// slow/long_ids.stet times 100,000 of them by the clock.
test "ids of 19 digits are quick in any float style" {
  set_time_limit(120s)
  var rng = random.new(1)
  chain = Chain { steps: [:float_conversion(each(FloatStyle.all))] }
  known = List.filled_by(1000, _ => digits(edit rng, 19))
  expect_within(known, known.map(id => chain.apply(id)), Kind.all, 2400us)
}

test "round ids are quick, though hundreds of chains tie for them" {
  set_time_limit(120s)
  chain = Chain { steps: [:float_conversion(:capital)] }
  known = List.filled_by(1000, row => (row * 10.pow(13)).zero_pad(19))
  expect_within(known, known.map(id => chain.apply(id)), Kind.all, 3200us)
}

test "short numbers and bar codes are quick when half of them went through Excel" {
  set_time_limit(120s)
  var rng = random.new(1)
  known = List.filled_by(rows, row => if row % 2 == 0 { "{row}" } else { digits(edit rng, 12) })
  records = known.map(id => if rng.below(2) == 0 { excel.apply(id) } else { id })
  expect_quick(known, records, 1600us)
}

test "five-digit codes are quick beside part numbers that could be cut into dates" {
  set_time_limit(120s)
  var rng = random.new(1)
  known = List.filled_by(rows, row => {
    if row % 2 == 0 { digits(edit rng, 5) } else { "{1 + rng.below(99)}-{digits(edit rng, 5)}" }
  })

  expect_quick(known, known.map(id => excel.apply(id)), 200us)
}

test "five-digit codes and gene names are quick with two stray digits among the records" {
  set_time_limit(120s)
  var rng = random.new(1)
  known = List.filled_by(rows, row => if row < 30 { "SEPT{row + 1}" } else { digits(edit rng, 5) })
  expect_quick(known, known.map(id => excel.apply(id)) + ["1", "9"], 1600us)
}

test "stray digits add little work to a column of codes" {
  set_time_limit(120s)
  var rng = random.new(1)
  known = List.filled_by(rows, _ => digits(edit rng, 5))
  strays: List<Text> = each([], ["0", "9"], ["0", "1", "2", "3", "4", "5", "6", "7", "9"])
  expect_quick(known, known.map(id => excel.apply(id)) + strays, 40us)
}

test "named placeholders add little work, however many there are" {
  set_time_limit(120s)
  var rng = random.new(1)
  known = List.filled_by(rows, _ => digits(edit rng, 5))
  placeholders = List.filled_by(rows, row => "{row}.0")
  records = known.map(id => excel.apply(id)) + placeholders

  // This is the limit for the codes alone.
  report = tasks.isolated(limits: tasks.Limits { cpu: :total(40us * rows) }, () => {
    unmangle.recover(known, records, spreadsheet_kinds, placeholders: placeholders)
  })

  expect report.outcomes.count(outcome => outcome is :placeholder(..)) == rows
}

fn cas_number(edit rng: random.Rng) -> Text {
  "{50 + rng.below(9950)}-{digits(edit rng, 2)}-{digits(edit rng, 1)}"
}

test "chemicals' CAS numbers are quick, though they show hundreds of years" {
  set_time_limit(120s)
  var rng = random.new(1)
  known = List.filled_by(rows, _ => cas_number(edit rng))
  expect_quick(known, known.map(id => excel.apply(id)), 100us)
}

fn short_date(edit rng: random.Rng) -> Text {
  "{digits(edit rng, 2)}-{(1 + rng.below(12)).zero_pad(2)}-{(1 + rng.below(28)).zero_pad(2)}"
}

test "dates with a short year first are quick, though they can be cut to dates without one" {
  set_time_limit(120s)
  var rng = random.new(1)
  known = List.filled_by(rows, _ => short_date(edit rng))
  expect_quick(known, known.map(id => excel.apply(id)), 200us)
}

// What a list's identifiers look like, and the work that each row may take.
table Shape   | per_row: Duration {
  any_number  | 1600us  // 42 or 01234567890123
  bar_code    | 1600us  // 012345678905, among consecutive numbers
  part_number | 1600us  // 7-12345, among five-digit codes
  gene        | 1600us  // SEPT2, among five-digit codes
  short_pair  | 3200us  // 3-4 or 12-345, among five-digit codes
  cas_number  | 200us   // 7440-02-0
  sort_code   | 200us   // 12-04-56
  full_date   | 200us   // 1987-03-21
  year_first  | 600us   // 87-03-21
  year_last   | 600us   // 21-03-87
}

fn identifier(edit rng: random.Rng, shape: Shape, row: Int) -> Text {
  match shape {
    :any_number => digits(edit rng, 2 + rng.below(13))
    :bar_code => if row % 2 == 0 { "{row}" } else { digits(edit rng, 12) }
    :part_number if row % 2 == 0 => "{1 + rng.below(99)}-{digits(edit rng, 5)}"
    :gene if row < 30 => "SEPT{row + 1}"
    :short_pair if row % 2 == 0 => "{1 + rng.below(20)}-{1 + rng.below(999)}"
    :part_number | :gene | :short_pair => digits(edit rng, 5)
    :cas_number => cas_number(edit rng)
    :sort_code => List.filled_by(3, _ => digits(edit rng, 2)).join("-")
    :full_date => "{1900 + rng.below(130)}-{(1 + rng.below(12)).zero_pad(2)}-{10 + rng.below(19)}"
    :year_first => short_date(edit rng)
    :year_last => short_date(edit rng).split('-').list().reversed().join("-")
  }
}

test "any shape of identifier is quick, whatever happened to the column" {
  set_time_limit(120s)
  shape = each(Shape.all)
  history = each(History.all)

  var rng = random.new(2)
  ids = List.filled_by(rows, row => identifier(edit rng, shape, row))
  (known, records) = history.column(edit rng, ids)
  expect_quick(known, records, shape.per_row)
}

// Returns a limit that's enough for the column, and at most a fifth more than it needs.
fn work_for(known: [Text], records: [Text]) -> Duration {
  sim.allow_panics(100)
  var per_row = 5us
  loop {
    _ = recover_within(
      known, records, Kind.all, per_row,
    ) catch tasks.StopReport { reason: :cpu, .. } {
      per_row += per_row / 5
      continue
    }

    return per_row * records.size
  }
}

// A cut can make these of nearly any identifier, and other steps can join it on the way.
test "short placeholders add at most half to the work for any shape of identifier" {
  set_time_limit(120s)
  var rng = random.new(3)
  shape = each(Shape.all)
  ids = List.filled_by(1000, row => identifier(edit rng, shape, row))
  records = ids.map(id => excel.apply(id))
  known = ids + numbers(edit rng, each(0, 5), 19, 19)
  placeholders: List<Text> = ["0", "1", "9", "99"]

  counted = records.filter(record => not placeholders.has(record))
  limits = tasks.Limits { cpu: :total(work_for(known, counted) * 3 / 2) }
  report = tasks.isolated(limits: limits, () => {
    unmangle.recover(known, counted + placeholders, Kind.all, placeholders: placeholders)
  })

  expect report.outcomes.count(outcome => outcome is :placeholder(_)) == placeholders.size
}

test "a list that's slightly out of date is quick, though its missing codes could be dates" {
  set_time_limit(120s)
  var rng = random.new(1), codes = List.filled_by(100_000, code => code.zero_pad(5))
  rng.shuffle(edit codes)
  bar_codes = numbers(edit rng, 5000, 13, 13)
  known = codes[250..5000] + bar_codes[250..] + short_pairs()
  records = (known + codes[..250] + bar_codes[..250]).map(id => excel.apply(id))

  report = recover_within(known, records, Kind.all, 3ms)
  expect report.accepted == [Chain {}, excel]
  for row, id in known { expect offers(report.outcomes[row], id) }
}

test "any mix of numbers and dates is quick with some ids missing from the list" {
  set_time_limit(120s)
  var rng = random.new(2)
  ids = numbers(edit rng, 300, 13, 13) + each(DateLike.all).ids(edit rng)
  percent = each(5, 30)
  known = ids.filter(id => id == "3-4" or rng.below(100) >= percent)
  expect_within(known, ids.map(id => excel.apply(id)), Kind.all, 6ms)
}

test "numbers of many lengths are quick when every other row went through Excel" {
  set_time_limit(120s)
  var rng = random.new(1)
  known = numbers(edit rng, 2000, 3, 19)
  records = in_turn(known, [Chain {}, excel])
  report = recover_within(known, records, Kind.all, 2500us)
  for row, id in known { expect offers(report.outcomes[row], id) }
}

test "numbers of many lengths are quick in any merged column" {
  set_time_limit(120s)
  zeroed = Chain { steps: [:rounding(:zeroed, 15), :lost_zeros] }
  point = Chain { steps: [:float_conversion(:point)] }
  cut = Chain { steps: [:truncation(12)] }
  merges: List<(List<Chain>, Duration)> = [
    ([excel, zeroed], 2ms),
    ([excel, cut], 2500us),
    ([excel, point], 4ms),
    ([excel, Chain {}, point], 8ms),
  ]

  (trips, per_row) = each(merges)
  var rng = random.new(2)
  known = numbers(edit rng, 2000, 3, 19)
  expect_within(known, known.map(id => trips[rng.below(trips.size)].apply(id)), Kind.all, per_row)
}

// The last round only has short numbers or dates, which most cuts and roundings pass over.
test "a merged column is quick, though thousands of chains tie for its last round" {
  set_time_limit(120s)
  var rng = random.new(1)
  serial = DateConversion { order: :month_first, style: :serial, year: 2021 }
  trip = Chain { steps: [:rounding(:general, 6), :lost_zeros, :date_conversion(serial)] }
  known = numbers(edit rng, 3000, 3, 19) + short_pairs()
  records = in_turn(known, [Chain {}, trip])
  report = recover_within(known, records, Kind.all, 4ms)
  for row, id in known { expect offers(report.outcomes[row], id) }
}

test "ids of 77 digits are quick through Excel" {
  set_time_limit(120s)
  var rng = random.new(1)
  known = numbers(edit rng, 40, 77, 77)
  report = recover_within(known, known.map(id => excel.apply(id)), Kind.all, 40ms)
  expect report.accepted == [Chain {}, Chain { steps: [:rounding(:general, 6)] }]
  for row, id in known { expect offers(report.outcomes[row], id) }
}

// A number is cut at every width, and each of those is read and written in full.
test "numbers of any length in a float's range take work by the square of their length" {
  set_time_limit(120s)
  var rng = random.new(2)
  length = each(25, 39, 100, 200, 308)
  known = numbers(edit rng, 5, length, length)
  expect_within(known, known.map(id => excel.apply(id)), Kind.all, 8us * length * length)
}
