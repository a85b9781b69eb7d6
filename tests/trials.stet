// Damages, times and verifies a large column, for the scripts in test/ and slow/.

import ../unmangle { Chain, Kind, Report, Step }
import ./columns { in_turn }
import ./reports { offers }

pub data Failure { column: Text, problem: Text }

pub data Trial { report: Report, recovered: Size, elapsed: Duration }

// Damages the rows by each of the trips in turn, adds the strays and then the placeholders, and
// prints how long it takes to recover that column. Fails unless each damaged row is offered its
// identifier, each stray is unmatched, and just the placeholders are marked.
pub fn check(
  column: Str,
  known: [Text],
  trips: [List<Step>],
  strays: [Text] = [],
  placeholders: [Text] = [],
) -> Trial {
  records = in_turn(known, trips.map(steps => Chain { steps })) + strays + placeholders

  start = Clock.monotonic()
  report = unmangle.recover(known, records, Kind.all, placeholders: placeholders)
  elapsed = Clock.monotonic() - start

  for row in 0..records.size {
    outcome = report.outcomes[row]
    is_right = if row < known.size {
      offers(outcome, known[row]) and outcome is not :placeholder(_)
    } else if row < known.size + strays.size {
      outcome is :unmatched
    } else {
      outcome is :placeholder(_)
    }

    if not is_right {
      fail Failure { column, problem: "row {row} has the wrong outcome" }
    }
  }

  recovered = report.outcomes.count(outcome => outcome is :recovered(_))
  Console.print("{column}: recovered {recovered} of {known.size} in {elapsed.ms()} ms")
  Trial { report, recovered, elapsed }
}
