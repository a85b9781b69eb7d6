// Answers that follow the rules but could surprise a user, which README.md lists under Limits.

import unmangle { Kind, Support, find_vulnerable, recover }
import ./reports { accepted, explained, recovered, summary, warnings, with_chain }

test "any five-digit record shows a year, so an unknown number can come back as a gene" {
  expect explained(recover(["10001", "20002", "SEPT2"], ["10001", "20002", "17412"], Kind.all)) == [
    "10001: undamaged",
    "20002: undamaged",
    "SEPT2: read as a date (month first, serial, in 1947)",
  ]
}

test "an unused gene name puts an intact number in doubt, unless dates are left out" {
  known: List<Text> = ["10001", "17412", "SEPT2"]
  expect recovered(known, known[..2]) == ["10001", "17412|SEPT2"]

  kinds = Kind.all.filter(kind => kind != :date_conversion)
  expect summary(recover(known, known[..2], kinds).outcomes) == known[..2]
}

test "rows that all became one text count once" {
  known = List.filled_by(100, at => "{400_000_000_000 + at}")
  records = known[..50] + List.filled(50, "4E+11")
  report = recover(known, records, [:rounding])
  expect summary(report.outcomes) == known[..50] + List.filled(50, "?")
  expect accepted(report) == ["undamaged"]

  loose = recover(known, records, [:rounding], Support { min_texts: 1, lossy_cap: 1 })
  expect summary(loose.outcomes[50..]) == List.filled(50, known.join("|"))
}

test "a tie can name a cut where zeros were lost" {
  known: List<Text> = ["1.10", "2.20", "3.30", "4.125"]
  report = recover(known, ["1.1", "2.2", "3.3"], Kind.all)
  expect explained(report) == known[..3].map(id => "{id}: cut to 3 characters")
  expect accepted(report) == ["undamaged", "cut to 3 characters"]
}

test "a cut in a merged column can go unseen, even by the warning" {
  records: List<Text> = ["AB-1", "CD-20", "EF-30"]
  report = recover(["AB-10", "AB-1", "CD-20", "EF-30"], records, Kind.all)
  expect explained(report) == records.map(id => "{id}: undamaged")
  expect accepted(report) == ["undamaged"]
  expect report.vulnerable.is_empty()
}

test "some spellings aren't read as numbers" {
  hazards = find_vulnerable([".50", "007.", "1,000", " 007", "007 ", "007"], Kind.all)
  expect warnings(hazards) == ["007 > 7"]
  expect with_chain(hazards[0].candidates[0]) == "007: zeros lost"
  expect recovered(["123456789012"], ["1,23457E+11"]) == ["?"]
}

test "the General format leaves a long fraction alone" {
  expect find_vulnerable(["1.1234567890123"], Kind.all).is_empty()
}
