// Columns whose placeholders the caller has named.

import unmangle { Kind, Report, Support }
import ./reports { accepted, explained, offered, originals, summary, with_chain }

fn recover(known: [Text], records: [Text], placeholders: [Text] = []) -> Report {
  unmangle.recover(known, records, Kind.all, placeholders: placeholders)
}

fn warned_of(report: Report) -> List<Text> { report.vulnerable.map(hazard => hazard.text) }

test "placeholders bring in no cut" {
  known: List<Text> = ["00123", "00456", "90210", "10001"]
  records: List<Text> = ["123", "0", "456", "9", "90210", "9", "777"]
  report = recover(known, records, ["0", "9"])
  expect explained(report)
    == ["00123: zeros lost", "_", "00456: zeros lost", "_", "90210: undamaged", "_", "?"]
  expect accepted(report) == ["undamaged", "zeros lost"]
  expect warned_of(report) == ["123", "456"]

  unnamed = recover(known, records)
  expect accepted(unnamed) == ["undamaged", "zeros lost", "cut to 1 character"]
  expect explained(unnamed)[3] == "90210: cut to 1 character"
}

test "placeholders aren't among the records that a round leaves" {
  known = List.filled_by(10, at => (at + 1).zero_pad(5))
  missing: List<Text> = ["n/a", "N/A", "NULL", "nan", "-"]
  records = known[..8] + ["9.0", "10.0"] + missing
  intact = known[..8].map(id => "{id}: undamaged")
  expect explained(recover(known, records, missing))
    == intact
      + ["00009: read as a float (point)", "00010: read as a float (point)"]
      + List.filled(5, "_")

  expect explained(recover(known, records)) == intact + List.filled(7, "?")
}

test "a row holds a placeholder only if its whole text is exactly that" {
  records: List<Text> = ["123", "n/a", "N/A", "n/a ", "", "456"]
  expect explained(recover(["00123", "00456"], records, ["n/a", "", "NULL", "n/a"]))
    == ["00123: zeros lost", "_", "?", "?", "_", "00456: zeros lost"]
}

test "a placeholder shows no exponent" {
  known: List<Text> = ["123456789012"]
  records: List<Text> = ["1.23457E", "9.99E+99"]
  expect explained(recover(known, records, ["9.99E+99"])) == ["?", "_"]
  expect explained(recover(known, records))[0]
    == "123456789012: shown in General format with 6 digits, then cut to 8 characters"
}

test "a column may hold nothing but placeholders" {
  report = recover(["90210", "00123"], ["9", "9"], ["9"])
  expect explained(report) == ["_", "_"]
  expect accepted(report) == ["undamaged"]
  expect warned_of(report) == ["123"]
  expect originals(report.vulnerable[0].candidates) == ["00123"]
}

test "a placeholder shows no style or year" {
  (id, record, shown) = each(("00123", "123.", "7.0"), ("SEPT2", "9/2/202", "1/1/2021"))
  expect summary(recover([id], [record, shown], [shown]).outcomes) == ["?", "_"]
  expect summary(recover([id], [record, shown]).outcomes) == [id, "?"]
}

test "placeholders aren't counted in the column that sets a cut's support" {
  known = List.filled_by(200, at => "P{(at + 1).zero_pad(3)}-X")
  records = known[..196] + ["P197", "P198", "P199", "P200", "n/a"]
  expect summary(recover(known, records, ["n/a"]).outcomes) == known + ["_"]
  expect summary(recover(known, records).outcomes) == known[..196] + List.filled(5, "?")
}

test "a placeholder is marked even if it's an identifier, or some fit it" {
  known: List<Text> = ["00123", "99999", "00000", "09", "009"]
  report = recover(known, ["123", "99999", "0", "9"], ["99999", "0", "9"])
  expect summary(report.outcomes) == ["00123", "_99999", "_00000", "_09|009"]
  expect warned_of(report) == ["123", "0", "9"]
}

test "an identifier that's also a placeholder can still be behind another row" {
  expect explained(recover(["00099"], ["99", "00099"], ["00099"]))
    == ["00099: zeros lost", "_00099"]
}

test "placeholders can come after a support" {
  known: List<Text> = ["00123", "00456", "00789"]
  records: List<Text> = ["00123", "00456", "789", "0"]
  report = unmangle.recover(known, records, Kind.all, Support { min_texts: 1 }, ["0"])
  expect summary(report.outcomes) == known + ["_"]
}

test "a marked row that's an identifier can be told from a missing value" {
  report = recover(["DE", "NA"], ["DE", "NA", "n/a"], ["NA", "n/a"])
  expect report.outcomes[1] != report.outcomes[2]
}

// Describes what each marked row lists.
fn marked_rows(report: Report) -> List<List<Text>> {
  marked = report.outcomes.filter(outcome => outcome is :placeholder(_))
  marked.map(outcome => offered(outcome).map(candidate => with_chain(candidate)))
}

test "a marked row shows itself if it's an identifier" {
  report = recover(["DE", "NA", "FR"], ["DE", "NA", "FR"], ["NA"])
  expect explained(report) == ["DE: undamaged", "_NA", "FR: undamaged"]
  expect marked_rows(report) == [["NA: undamaged"]]
}

test "a marked row shows all that fit it, and none is chosen" {
  report = recover(["00000", "09", "009", "00123"], ["0", "9", "123", "n/a"], ["0", "9", "n/a"])
  expect explained(report) == ["_00000", "_09|009", "00123: zeros lost", "_"]
  expect marked_rows(report) == [["00000: zeros lost"], ["09: zeros lost", "009: zeros lost"], []]
  expect accepted(report) == ["undamaged", "zeros lost"]
}

test "a marked row counts the tied chains that the report doesn't list" {
  report = unmangle.recover(
    ["1230004", "765432"],
    ["1230000", "765000"],
    [:rounding],
    placeholders: ["765000"],
  )
  expect explained(report) == ["1230004: zeroed after 6 digits", "_765432"]
  expect marked_rows(report) == [["765432: zeroed after 3 digits"]]
  expect accepted(report) == ["undamaged", "zeroed after 6 digits"]
  expect warned_of(report) == ["1230000"]
}

test "that includes a tied chain with a step that changes no other row" {
  report = recover(["AB", "WXYZ-1"], ["AB", "WXYZ", "W"], ["WXYZ", "W"])
  expect marked_rows(report) == [["WXYZ-1: cut to 4 characters"], []]
  expect accepted(report) == ["undamaged"]
}

test "a marked row shows nothing by a chain that only it would bring in" {
  known: List<Text> = ["00123", "00456", "90210", "10001"]
  expect marked_rows(recover(known, ["123", "0", "456", "9", "777"], ["0", "9"])) == [[], []]
  expect marked_rows(recover(["00000", "00123"], ["0.0", "123"], ["0.0"])) == [[]]
}

test "a marked row can fit by a cut that's wider than any identifier or other row" {
  kinds: List<Kind> = [:date_conversion, :truncation]
  report = unmangle.recover(["4-3", "12E3"], ["12E3", "Mar-0"], kinds, placeholders: ["Mar-0"])
  expect explained(report) == ["12E3: undamaged", "_4-3"]
  expect marked_rows(report)
    == [["4-3: read as a date (day first, month day), then cut to 5 characters"]]
  expect accepted(report) == ["undamaged"]
}
