// Recovers large columns, and prints how long each took. An argument changes the number of rows.

import random
import unmangle { DateConversion, Step }
import ../tests/columns { digits }
import ../tests/trials { check }

const strays = List.filled_by(100, at => "stray {at}")

fn main() {
  rows = Env.args().first()?.to_int() else 20_000
  var rng = random.new(1)

  codes = List.filled_by(rows, row => row.zero_pad(7))
  _ = check("consecutive codes", codes, [[:lost_zeros]], strays)
  _ = check("consecutive codes, merged", codes, [[], [:lost_zeros]], strays)
  _ = check("consecutive codes and stray digits", codes[10..], [[:lost_zeros]], ["0", "1", "9"])
  fillers = List.filled_by(rows, row => "{row}.0")
  _ = check("consecutive codes, half placeholders", codes, [[:lost_zeros]], placeholders: fillers)
  with_dates = codes + ["SEPT2", "3-4", "12-25"]
  _ = check("consecutive codes and a few dates, merged", with_dates, [[], [:lost_zeros]], strays)

  long = List.filled_by(rows, _ => digits(edit rng, 18))
  _ = check("18 digits, zeroed", long, [[:rounding(:zeroed, 15), :lost_zeros]], strays)
  _ = check("18 digits, General", long, [[:rounding(:general, 6), :lost_zeros]], strays)
  _ = check(
    "18 digits, merged",
    long,
    [[], [:rounding(:zeroed, 15), :lost_zeros], [:truncation(12)]],
    strays,
  )

  _ = check("consecutive codes, with a point", codes, [[:float_conversion(:point)]], strays)
  _ = check("18 digits, as floats", long, [[:float_conversion(:plain)]], strays)

  serial = DateConversion { order: :month_first, style: :serial, year: 2021 }
  parts = List.filled_by(rows, row => if row < 28 { "SEPT{row + 1}" } else { "{row % 13}-{row}" })
  _ = check("part numbers and dates", parts, [[:date_conversion(serial)]], strays)

  written = Step.date_conversion(DateConversion { order: :month_first, style: :day_month })
  chemicals = List.filled_by(rows, row => "{50 + row % 9950}-{digits(edit rng, 2)}-{row % 7}")
  _ = check("CAS numbers", chemicals, [[written]], strays)

  days = List.filled_by(rows, row => "{digits(edit rng, 2)}-{1 + row % 12}-{1 + row / 12 % 28}")
  _ = check("dates with a short year first", days, [[written]], strays)

  stock = List.filled_by(rows, row => {
    if row % 2 == 0 { digits(edit rng, 5) } else { "{row % 99}-{digits(edit rng, 5)}" }
  })

  _ = check("five-digit codes and part numbers", stock, [[:lost_zeros, written]], strays)

  keys = List.filled_by(rows, _ => "key-{digits(edit rng, 32)}")
  _ = check("36 characters, cut", keys, [[:truncation(20)]], strays)
}
