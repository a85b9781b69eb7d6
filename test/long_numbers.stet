// Recovers the two columns of numbers that are too large for tests/work.tests to run in full, and
// prints how long each took.

import random
import unmangle { Chain, Kind, Report }

data Failure { column: Text, problem: Text }

const general = Chain { steps: [:rounding(:general, 6)] }
const excel = Chain { steps: general.steps + [:lost_zeros] }

fn digits(edit rng: random.Rng, count: Int) -> Text {
  var text = ""
  for _ in 0..count { text.add_int(rng.below(10)) }
  text
}

// Damages the rows by each of the trips in turn, and checks that each is offered its identifier.
fn check(column: Str, known: [Text], trips: [Chain]) -> Report {
  records = List.filled_by(known.size, row => trips[row % trips.size].apply(known[row]))

  start = Clock.monotonic()
  report = unmangle.recover(known, records, Kind.all)
  Console.print("{column}: {(Clock.monotonic() - start).ms()} ms")

  for row, id in known {
    is_offered = match report.outcomes[row] {
      :recovered(found) => found.original == id
      :ambiguous(candidates) => candidates.value.any(each => each.original == id)
      :unmatched | :placeholder(_) => false
    }

    if not is_offered {
      fail Failure { column, problem: "row {row} wasn't offered {id}" }
    }
  }

  report
}

fn main() {
  var rng = random.new(1)
  mixed = List.filled_by(20_000, _ => digits(edit rng, 3 + rng.below(17)))
  _ = check("3 to 19 digits, merged", mixed, [Chain {}, excel])

  column = "77 digits"
  report = check(column, List.filled_by(5000, _ => digits(edit rng, 77)), [excel])
  if report.accepted != [Chain {}, general] {
    fail Failure { column, problem: "it accepted {report.accepted}" }
  }
}
