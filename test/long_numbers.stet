// Recovers the two columns of numbers that are too large for tests/work.tests to run in full, and
// prints how long each took.

import random
import unmangle { Chain }
import ../tests/columns { digits, excel, numbers }
import ../tests/trials { Failure, check }

fn main() {
  var rng = random.new(1)
  _ = check("3 to 19 digits, merged", numbers(edit rng, 20_000, 3, 19), [[], excel.steps])

  column = "77 digits"
  trial = check(column, List.filled_by(5000, _ => digits(edit rng, 77)), [excel.steps])
  if trial.report.accepted != [Chain {}, Chain { steps: [:rounding(:general, 6)] }] {
    fail Failure { column, problem: "it accepted {trial.report.accepted}" }
  }
}
