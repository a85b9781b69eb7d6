// Checks that a large column takes work in proportion to its size. A test counts CPU time in steps,
// so these limits mean the same on any machine. Each is about twice what's needed.

import random
import tasks
import unmangle { Chain, DateConversion, Kind }

const rows = 5000

const excel = Chain {
  steps: [
    :rounding(:general, 6),
    :lost_zeros,
    :date_conversion(DateConversion { order: :month_first, style: :day_month }),
  ],
}

fn digits(edit rng: random.Rng, count: Int) -> Text {
  var text = ""
  for _ in 0..count { text.add_int(rng.below(10)) }
  text
}

fn expect_quick(known: [Text], records: [Text], per_row: Duration) {
  limits = tasks.Limits { cpu: :total(per_row * records.size) }
  report = tasks.isolated(limits: limits, () => unmangle.recover(known, records, Kind.all))
  expect report.outcomes.size == records.size
}

test "short numbers and bar codes are quick when half of them went through Excel" {
  set_time_limit(120s)
  var rng = random.new(1)
  known = List.filled_by(rows, row => if row % 2 == 0 { "{row}" } else { digits(edit rng, 12) })
  records = known.map(id => if rng.below(2) == 0 { excel.apply(id) } else { id })
  expect_quick(known, records, 1600us)
}
