// What the scripts, and the tests of time and memory, make their columns from.

import random
import ../unmangle { Chain, DateConversion }

pub const excel = Chain {
  steps: [
    :rounding(:general, 6),
    :lost_zeros,
    :date_conversion(DateConversion { order: :month_first, style: :day_month }),
  ],
}

pub fn digits(edit rng: random.Rng, count: Int) -> Text {
  var text = ""
  for _ in 0..count { text.add_int(rng.below(10)) }
  text
}

pub fn numbers(edit rng: random.Rng, count: Size, shortest: Int, longest: Int) -> List<Text> {
  List.filled_by(count, _ => digits(edit rng, shortest + rng.below(longest - shortest + 1)))
}

// These look like 7-21-4830, so as dates they show thousands of years.
pub fn part_numbers(edit rng: random.Rng, count: Size) -> List<Text> {
  List.filled_by(count, _ => "{1 + rng.below(12)}-{1 + rng.below(28)}-{digits(edit rng, 4)}")
}

// The codes from 1-1 to 12-28.
pub fn short_pairs() -> List<Text> { List.filled_by(336, at => "{1 + at / 28}-{1 + at % 28}") }

// Ways for a list to have dates that lack a year, and records that show many years.
pub type DateLike = genes | pairs | parts | full_dates

pub fn DateLike.ids(self, edit rng: random.Rng) -> List<Text> {
  match self {
    :genes => List.filled_by(14, at => "SEPT{at + 1}") + numbers(edit rng, 300, 5, 5)
    :pairs => short_pairs() + numbers(edit rng, 300, 5, 5)
    :parts => part_numbers(edit rng, 300) + ["3-4"]
    :full_dates => List.filled_by(300, at => "{1900 + at}-{1 + at % 12}-{1 + at % 28}") + ["3-4"]
  }
}

// Damages the identifiers by each of the trips in turn.
pub fn in_turn(ids: [Text], trips: [Chain]) -> List<Text> {
  List.filled_by(ids.size, row => trips[row % trips.size].apply(ids[row]))
}

// What has happened to the column.
pub type History = undamaged | one_trip | merged | half_unknown | with_strays

// Returns the known list and the records.
pub fn History.column(self, edit rng: random.Rng, ids: [Text]) -> (List<Text>, List<Text>) {
  damaged = ids.map(id => excel.apply(id))
  records: List<Text> = match self {
    :undamaged => ids
    :one_trip | :half_unknown => damaged
    :merged => List.filled_by(ids.size, at => if rng.below(2) == 0 { damaged[at] } else { ids[at] })
    :with_strays => damaged + ["", "0", "1", "9", "n/a", "12345"]
  }

  (ids[..if self == :half_unknown { ids.size / 2 } else { ids.size }], records)
}
