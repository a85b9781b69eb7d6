// Checks that 100,000 ids of 19 digits are recovered from each float style in under a minute.

import random
import unmangle { Chain, FloatStyle, Kind }

data Failure { style: FloatStyle, problem: Text }

fn main() {
  var rng = random.new(1)
  known = List.filled_by(100_000, _ => "{1 + rng.below(9)}{rng.below(10.pow(18)).zero_pad(18)}")
  for style in FloatStyle.all {
    chain = Chain { steps: [:float_conversion(style)] }
    records = known.map(id => chain.apply(id))

    start = Clock.monotonic()
    report = unmangle.recover(known, records, Kind.all)
    elapsed = Clock.monotonic() - start
    Console.print("{chain}: {elapsed.ms()} ms")

    if elapsed >= 1m { fail Failure { style, problem: "it took too long" } }
    for row, outcome in report.outcomes {
      is_right = outcome is :recovered(found) and found.original == known[row]
      if not is_right {
        fail Failure { style, problem: "row {row} wasn't recovered" }
      }
    }
  }
}
