import ./tests/reports { accepted, recovered, summary, warnings }

test "00123 is recovered from 123, with its chain" {
  report = recover(["00123", "00456"], ["123"], [:lost_zeros])
  chain = Chain { steps: [:lost_zeros] }
  expect report.outcomes == [:recovered(Candidate { original: "00123", chain })]
  expect report.accepted == [Chain {}, chain]
}

test "the rest of the column decides what a record is" {
  known: List<Text> = ["00123", "12399", "00456", "78900"]
  expect recovered(known, ["123", "456"]) == ["00123|12399", "00456"]
  expect recovered(known, ["123", "456", "78900"]) == ["00123", "00456", "78900"]
  expect recovered(known, ["123", "004", "789"]) == ["12399", "00456", "78900"]
  expect recovered(known, ["123"]) == ["00123|12399"]
}

test "a record that looks undamaged is in doubt until the column rules the damage out" {
  known: List<Text> = ["123", "00123", "00456"]
  expect recovered(known, ["123"]) == ["123|00123"]
  expect recovered(known, ["123", "456"]) == ["123|00123", "00456"]
  expect recovered(known, ["123", "00456"]) == ["123", "00456"]
}

test "truncation is noticed even if every record is a known identifier" {
  known = List.filled_by(100, at => "A{at}")
  expect recovered(known, ["A1", "A2"])[0] == "A1|A10|A11|A12|A13|A14|A15|A16|A17|A18|A19"
  expect recovered(known, ["A1", "A2", "A30"]) == ["A1", "A2", "A30"]
}

test "long numbers that lost their last digits" {
  known: List<Text> = ["4111111111111119", "4222222222222226", "4222222222222227"]
  records: List<Text> = ["4111111111111110", "4222222222222220"]
  expect recovered(known, records) == ["4111111111111119", "4222222222222226|4222222222222227"]
  expect accepted(recover(known, records, Kind.all)) == ["undamaged", "zeroed after 15 digits"]
}

test "numbers that a float couldn't tell apart are kept apart" {
  known: List<Text> = ["09007199254740992", "09007199254740993"]
  expect recovered(known, ["9007199254740993"]) == ["09007199254740993"]
}

test "a number is recovered from an exponent of any size" {
  long = "1" + "2".repeat(320)
  expect recovered([long], ["1.22222E+320"]) == [long]
  expect recovered(["9999E304"], ["1.00E+308"]) == ["9999E304"]
}

test "one trip can damage each identifier in its own way" {
  known: List<Text> = ["00123", "0123456789012", "SEPT2", "2310009E13", "TP53"]
  records: List<Text> = ["123", "1.23457E+11", "2-Sep", "2.31E+19", "TP53"]
  expect recovered(known, records) == known
  expect accepted(recover(known, records, Kind.all)) == [
    "undamaged",
    "shown in General format with 6 digits, then zeros lost, then read as a date (month first, day month)",
  ]
}

test "the year of a date is worked out from the column" {
  known: List<Text> = ["SEPT2", "MARCH1", "MARC1", "TP53"]
  records: List<Text> = ["44441", "44256", "TP53"]
  expect recovered(known, records) == ["SEPT2", "MARCH1|MARC1", "TP53"]
  expect accepted(recover(known, records, Kind.all))
    == ["undamaged", "read as a date (month first, serial, in 2021)"]
}

test "only a number of five digits shows a year" {
  expect recovered(["SEPT2"], ["444", "44442"]) == ["SEPT2", "?"]
  expect recovered(["SEPT2"], ["444", "044441"]) == ["?", "?"]
}

test "the order of day and month is worked out from the column" {
  known: List<Text> = ["3-4", "4-3", "5-6"]
  expect recovered(known, ["4-Mar"]) == ["3-4|4-3"]
  expect recovered(known, ["4-Mar", "6-May"]) == ["3-4", "5-6"]
  expect recovered(known, ["4-Mar", "5-Jun"]) == ["4-3", "5-6"]
}

test "a code such as 1-2-3 is taken for a date" {
  known: List<Text> = ["1-2-3", "1-2-03", "5-6-07"]
  expect recovered(known, ["1/2/2003", "5/6/2007"]) == ["1-2-3|1-2-03", "5-6-07"]
  expect warnings(find_vulnerable(["1-2-3"], Kind.all))
    == ["1-2-3 > 1/2/2003", "1-2-3 > 01/02/2003"]
}

test "a chemical such as 75-05-8 is taken for a date with its year first" {
  known: List<Text> = ["75-05-8", "5-8-75", "75-09-2", "64-17-5"]
  outcomes = recover(known, ["5/8/1975", "9/2/1975", "64-17-5"], [:date_conversion]).outcomes
  expect summary(outcomes) == ["75-05-8|5-8-75", "75-09-2", "64-17-5"]
  expect outcomes[2] == :recovered(Candidate { original: "64-17-5", chain: Chain {} })
}

test "truncation can come before or after the spreadsheet" {
  known: List<Text> = ["0012345", "0098765", "5550000"]
  expect accepted(recover(known, ["1234", "9876", "555000"], Kind.all))
    == ["undamaged", "cut to 6 characters, then zeros lost"]
  expect accepted(recover(known, ["1234", "9876", "5550"], Kind.all))
    == ["undamaged", "zeros lost, then cut to 4 characters"]
}

test "the zeros that a rounding leaves can be lost" {
  expect accepted(recover(["1.2049", "3.456"], ["1.2", "3.46"], Kind.all))
    == ["undamaged", "rounded to 3 digits, then zeros lost"]
}

test "a stray record isn't explained by damage that the others didn't suffer" {
  known: List<Text> = ["AB-100", "AB-200", "XY-300"]
  records: List<Text> = ["AB-100", "AB-200", "XY", "XY", "XY", ""]
  expect recovered(known, records) == ["AB-100", "AB-200", "?", "?", "?", "?"]
}

test "only the kinds that were asked for are used" {
  expect summary(recover(["00123", "7"], ["123", "7"], [:rounding]).outcomes) == ["?", "7"]
  expect summary(recover(["00123", "7"], ["123", "7"], []).outcomes) == ["?", "7"]
}

test "each text counts once, either as evidence or as marked" {
  texts = distinct_texts(["123", "0", "8", "123", "0"], ["n/a", "0"])
  expect texts == Texts { unmarked: ["123", "8"], marked: Set.of(["0"]) }
}

test "either list may be empty" {
  expect recovered([], ["123"]) == ["?"]
  expect recovered(["00123"], []).is_empty()
  expect recovered([""], [""]) == [""]
}

const merged_known: List<Text> = [
  "00123", "00456", "00789", "AB-1000", "CD-2000", "EF-3000", "GH-4000", "IJ-5000",
]

test "parts of a merged column can have different damage" {
  records: List<Text> = ["123", "456", "EF-3000", "GH-4000", "AB-1", "CD-2", "00789"]
  expect recovered(merged_known, records)
    == ["00123", "00456", "EF-3000", "GH-4000", "AB-1000", "CD-2000", "00789"]
}

test "damage that only one record shows is accepted on request" {
  records: List<Text> = ["00123", "00456", "789"]
  expect recovered(merged_known, records) == ["00123", "00456", "?"]
  expect recovered(merged_known, records, Support { min_texts: 1 }) == ["00123", "00456", "00789"]
}

test "a further chain has to explain a fair share of what's left" {
  records = ["EF-3000", "GH-4000", "IJ-5000", "AB", "CD"] + List.filled_by(5, at => "stray {at}")
  expect recovered(merged_known, records)[3..5] == ["?", "?"]
  expect recovered(merged_known, records[..9])[3..5] == ["AB-1000", "CD-2000"]
}

test "a further chain puts earlier recoveries in doubt" {
  known: List<Text> = ["00123", "00456", "78900", "99999", "12399", "AAA-1", "BBB-1"]
  records: List<Text> = ["123", "456", "78900", "99999", "AAA", "BBB"]
  expect recovered(known, records[..4])[0] == "00123"
  expect recovered(known, records)[0] == "00123|12399"
}

test "vulnerable identifiers are found before any damage is done" {
  known: List<Text> = ["TP53", "00123", "SEPT2", "4111111111111119", "456", "12E3"]
  expect warnings(find_vulnerable(known, Kind.all)) == [
    "00123 > 123",
    "SEPT2 > 2-Sep",
    "SEPT2 > 02-Sep",
    "4111111111111119 > 4111111111111110",
    "4111111111111119 > 4.11111E+15",
    "12E3 > 1.20E+04",
    "12E3 > 12000",
  ]

  expect warnings(find_vulnerable(known, [:lost_zeros, :truncation])) == ["00123 > 123"]
}

test "the warning reads the year first where the order makes no date" {
  known: List<Text> = ["75-05-8", "13-05-8", "12-04-05", "64-17-5", "50-00-0"]
  expect warnings(find_vulnerable(known, Kind.all)) == [
    "75-05-8 > 5/8/1975",
    "75-05-8 > 08/05/1975",
    "13-05-8 > 5/8/2013",
    "13-05-8 > 13/05/2008",
    "12-04-05 > 12/4/2005",
    "12-04-05 > 12/04/2005",
  ]
}

test "a warning says whether the damage could be undone" {
  hazards = find_vulnerable(["00123", "123", "0456"], [:lost_zeros])
  expect warnings(hazards) == ["00123|123 > 123", "0456 > 456"]
  expect hazards.map(hazard => hazard.is_collision()) == [true, false]
}

test "the warning covers the plain float step" {
  known: List<Text> = [
    "9007199254740992", "9007199254740993", "9007199254740994", "00123", "12E3", "456", "SEPT2",
  ]
  hazards = find_vulnerable(known, [:float_conversion])
  expect warnings(hazards)
    == ["9007199254740992|9007199254740993 > 9007199254740992", "00123 > 123", "12E3 > 12000"]
  expect hazards.map(hazard => hazard.is_collision()) == [true, false, false]
}

test "the warning still names lost zeros where the float step does the same" {
  expect find_vulnerable(["00123"], Kind.all)[0].candidates[0].chain.steps == [:lost_zeros]
}

test "a report warns of the damage that it saw, even for identifiers that aren't in the column" {
  report = recover(["AB-100", "CD-100", "CD-101", "X", "007"], ["AB-1"], Kind.all)
  expect warnings(report.vulnerable) == ["AB-100 > AB-1", "CD-100|CD-101 > CD-1", "007 > 7"]
}
