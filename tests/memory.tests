// Checks that a column takes memory in proportion to its size.

import random
import tasks
import unmangle { Kind, Report }
import ./columns { DateLike, History, excel, numbers, part_numbers }
import ./reports { offers }

fn recover_within(megabytes: Int, known: [Text], records: [Text]) -> Report {
  limits = tasks.Limits { memory: megabytes * 1_000_000 }
  tasks.isolated(limits: limits, () => unmangle.recover(known, records, Kind.all))
}

test "numbers take little memory beside identifiers that look like dates" {
  set_time_limit(120s)
  var rng = random.new(1)
  known = if each(true, false) {
    numbers(edit rng, 5000, 1, 13) + part_numbers(edit rng, 5000) + ["3-4"]
  } else {
    numbers(edit rng, 20_000, 3, 19) + ["SEPT2"]
  }

  // A limit is loose by up to three times, so this one keeps the call under 250 MB.
  report = recover_within(80, known, known.map(id => excel.apply(id)))
  for row, id in known { expect offers(report.outcomes[row], id) }
}

test "any mix of numbers and dates takes memory by its rows, whatever happened to it" {
  set_time_limit(120s)
  var rng = random.new(2)
  (shape, history) = (each(DateLike.all), each(History.all))
  ids = numbers(edit rng, 300, 1, 13) + shape.ids(edit rng)
  (known, records) = history.column(edit rng, ids)

  // That column's report is itself large, since it warns of each pair in every accepted year.
  megabytes = if shape == :pairs and history == :merged { 40 } else { 20 }
  expect recover_within(megabytes, known, records).outcomes.size == records.size
}
