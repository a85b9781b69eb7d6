// Checks that 100,000 ids of 19 digits are recovered from each float style in under a minute.

import random
import unmangle { FloatStyle }
import ../tests/trials { Failure, check }

const rows = 100_000

fn through_each_style(shape: Str, known: [Text]) {
  for style in FloatStyle.all {
    column = "{shape}, in the {style.name} style"
    trial = check(column, known, [[:float_conversion(style)]])
    if trial.elapsed >= 1m { fail Failure { column, problem: "it took too long" } }
    if trial.recovered < known.size { fail Failure { column, problem: "a row wasn't recovered" } }
  }
}

fn main() {
  var rng = random.new(1)
  ids = List.filled_by(rows, _ => "{1 + rng.below(9)}{rng.below(10.pow(18)).zero_pad(18)}")
  through_each_style("random ids", ids)

  // These are the slowest that we know of, since most roundings leave them alone and so tie.
  through_each_style("round ids", List.filled_by(rows, row => (row * 10.pow(11)).zero_pad(19)))
}
