// Checks that 100,000 ids of 19 digits are recovered from each float style in under a minute.

import random
import unmangle { Chain, FloatStyle, Kind }

const rows = 100_000

data Failure { style: FloatStyle, problem: Text }

fn check(known: [Text]) {
  for style in FloatStyle.all {
    chain = Chain { steps: [:float_conversion(style)] }
    records = known.map(id => chain.apply(id))

    start = Clock.monotonic()
    report = unmangle.recover(known, records, Kind.all)
    elapsed = Clock.monotonic() - start
    Console.print("  {chain}: {elapsed.ms()} ms")

    if elapsed >= 1m { fail Failure { style, problem: "it took too long" } }
    for row, outcome in report.outcomes {
      is_right = outcome is :recovered(found) and found.original == known[row]
      if not is_right {
        fail Failure { style, problem: "row {row} wasn't recovered" }
      }
    }
  }
}

fn main() {
  var rng = random.new(1)
  Console.print("Random ids")
  check(List.filled_by(rows, _ => "{1 + rng.below(9)}{rng.below(10.pow(18)).zero_pad(18)}"))

  // These are the slowest that we know of, since most roundings leave them alone and so tie.
  Console.print("Round ids")
  check(List.filled_by(rows, row => (row * 10.pow(11)).zero_pad(19)))
}
