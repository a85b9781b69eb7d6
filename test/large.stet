// Recovers large columns, and prints how long each took. An argument changes the number of rows.

import random
import unmangle { Chain, DateConversion, Kind, Step }

data WrongOutcome { column: Text, row: Size }

fn digits(edit rng: random.Rng, count: Int) -> Text {
  var text = ""
  for _ in 0..count { text.add_int(rng.below(10)) }
  text
}

const unknown_words = List.filled_by(100, at => "stray {at}")

// Damages the rows by each of the trips in turn, and adds the stray records at the end. They
// may be named as placeholders.
fn check(
  column: Str,
  known: [Text],
  trips: [List<Step>],
  strays: [Text] = unknown_words,
  are_named: Bool = false,
) {
  chains = trips.map(steps => Chain { steps })
  records = List.filled_by(known.size, row => chains[row % chains.size].apply(known[row])) + strays

  placeholders = if are_named { strays } else { [] }
  start = Clock.monotonic()
  report = unmangle.recover(known, records, Kind.all, placeholders: placeholders)
  elapsed = Clock.monotonic() - start

  var recovered = 0
  for row, outcome in report.outcomes {
    is_right = match outcome {
      :recovered(candidate) => known.get(row) == candidate.original
      :ambiguous(candidates) => candidates.value.any(each => known.get(row) == each.original)
      :unmatched => row >= known.size and not are_named
      :placeholder(_) => row >= known.size and are_named
    }

    if not is_right { fail WrongOutcome { column, row } }
    if outcome is :recovered(_) { recovered += 1 }
  }

  Console.print("{column}: recovered {recovered} of {known.size} in {elapsed.ms()} ms")
}

fn main() {
  rows = Env.args().first()?.to_int() else 20_000
  var rng = random.new(1)

  codes = List.filled_by(rows, row => row.zero_pad(7))
  check("consecutive codes", codes, [[:lost_zeros]])
  check("consecutive codes, merged", codes, [[], [:lost_zeros]])
  check("consecutive codes and placeholders", codes[10..], [[:lost_zeros]], ["0", "1", "9"])
  fillers = List.filled_by(rows, row => "{row}.0")
  check("consecutive codes, half placeholders", codes, [[:lost_zeros]], fillers, are_named: true)
  with_dates = codes + ["SEPT2", "3-4", "12-25"]
  check("consecutive codes and a few dates, merged", with_dates, [[], [:lost_zeros]])

  long = List.filled_by(rows, _ => digits(edit rng, 18))
  check("18 digits, zeroed", long, [[:rounding(:zeroed, 15), :lost_zeros]])
  check("18 digits, General", long, [[:rounding(:general, 6), :lost_zeros]])
  check("18 digits, merged", long, [[], [:rounding(:zeroed, 15), :lost_zeros], [:truncation(12)]])

  check("consecutive codes, with a point", codes, [[:float_conversion(:point)]])
  check("18 digits, as floats", long, [[:float_conversion(:plain)]])

  serial = DateConversion { order: :month_first, style: :serial, year: 2021 }
  parts = List.filled_by(rows, row => if row < 28 { "SEPT{row + 1}" } else { "{row % 13}-{row}" })
  check("part numbers and dates", parts, [[:date_conversion(serial)]])

  written = Step.date_conversion(DateConversion { order: :month_first, style: :day_month })
  chemicals = List.filled_by(rows, row => "{50 + row % 9950}-{digits(edit rng, 2)}-{row % 7}")
  check("CAS numbers", chemicals, [[written]])

  days = List.filled_by(rows, row => "{digits(edit rng, 2)}-{1 + row % 12}-{1 + row / 12 % 28}")
  check("dates with a short year first", days, [[written]])

  stock = List.filled_by(rows, row => {
    if row % 2 == 0 { digits(edit rng, 5) } else { "{row % 99}-{digits(edit rng, 5)}" }
  })

  check("five-digit codes and part numbers", stock, [[:lost_zeros, written]])

  keys = List.filled_by(rows, _ => "key-{digits(edit rng, 32)}")
  check("36 characters, cut", keys, [[:truncation(20)]])
}
