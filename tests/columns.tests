// What the tests of time and memory make their columns from.

import random
import unmangle { Chain, DateConversion, Outcome }

pub const excel = Chain {
  steps: [
    :rounding(:general, 6),
    :lost_zeros,
    :date_conversion(DateConversion { order: :month_first, style: :day_month }),
  ],
}

pub fn digits(edit rng: random.Rng, count: Int) -> Text {
  var text = ""
  for _ in 0..count { text.add_int(rng.below(10)) }
  text
}

pub fn numbers(edit rng: random.Rng, count: Size, shortest: Int, longest: Int) -> List<Text> {
  List.filled_by(count, _ => digits(edit rng, shortest + rng.below(longest - shortest + 1)))
}

// These look like 7-21-4830, so as dates they show thousands of years.
pub fn part_numbers(edit rng: random.Rng, count: Size) -> List<Text> {
  List.filled_by(count, _ => "{1 + rng.below(12)}-{1 + rng.below(28)}-{digits(edit rng, 4)}")
}

pub fn offers(outcome: Outcome, original: Str) -> Bool {
  match outcome {
    :recovered(candidate) => candidate.original == original
    :ambiguous(candidates) => candidates.value.any(candidate => candidate.original == original)
    :unmatched | :placeholder => false
  }
}
