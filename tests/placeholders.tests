// Columns whose placeholders the caller has named.

import unmangle { Kind, Report, Support }
import ../helpers { summary }

fn recover(known: [Text], records: [Text], placeholders: [Text] = []) -> Report {
  unmangle.recover(known, records, Kind.all, placeholders: placeholders)
}

// Describes each outcome as `summary` does, but with a recovery's chain, as in "00123: zeros lost".
fn explained(report: Report) -> List<Text> {
  report.outcomes.map(outcome => match outcome {
    :recovered(found) => "{found.original}: {found.chain}"
    else => summary([outcome])[0]
  })
}

fn accepted(report: Report) -> List<Text> { report.accepted.map(chain => "{chain}") }

fn warned_of(report: Report) -> List<Text> { report.vulnerable.map(hazard => hazard.text) }

test "placeholders bring in no cut" {
  known: List<Text> = ["00123", "00456", "90210", "10001"]
  records: List<Text> = ["123", "0", "456", "9", "90210", "9", "777"]
  report = recover(known, records, ["0", "9"])
  expect explained(report)
    == ["00123: zeros lost", "_", "00456: zeros lost", "_", "90210: undamaged", "_", "?"]
  expect accepted(report) == ["undamaged", "zeros lost"]
  expect warned_of(report) == ["123", "456"]

  unnamed = recover(known, records)
  expect accepted(unnamed) == ["undamaged", "zeros lost", "cut to 1 character"]
  expect explained(unnamed)[3] == "90210: cut to 1 character"
}

test "placeholders aren't among the records that a round leaves" {
  known = List.filled_by(10, at => (at + 1).zero_pad(5))
  missing: List<Text> = ["n/a", "N/A", "NULL", "nan", "-"]
  records = known[..8] + ["9.0", "10.0"] + missing
  intact = known[..8].map(id => "{id}: undamaged")
  expect explained(recover(known, records, missing))
    == intact
      + ["00009: read as a float (point)", "00010: read as a float (point)"]
      + List.filled(5, "_")

  expect explained(recover(known, records)) == intact + List.filled(7, "?")
}

test "a row holds a placeholder only if its whole text is exactly that" {
  records: List<Text> = ["123", "n/a", "N/A", "n/a ", "", "456"]
  expect explained(recover(["00123", "00456"], records, ["n/a", "", "NULL", "n/a"]))
    == ["00123: zeros lost", "_", "?", "?", "_", "00456: zeros lost"]
}

test "a placeholder shows no exponent" {
  known: List<Text> = ["123456789012"]
  records: List<Text> = ["1.23457E", "9.99E+99"]
  expect explained(recover(known, records, ["9.99E+99"])) == ["?", "_"]
  expect explained(recover(known, records))[0]
    == "123456789012: shown in General format with 6 digits, then cut to 8 characters"
}

test "a column may hold nothing but placeholders" {
  report = recover(["90210", "00123"], ["9", "9"], ["9"])
  expect explained(report) == ["_", "_"]
  expect accepted(report) == ["undamaged"]
  expect warned_of(report) == ["123"]
  expect report.vulnerable[0].candidates.map(each => each.original) == ["00123"]
}

test "a placeholder shows no style or year" {
  (id, record, shown) = each(("00123", "123.", "7.0"), ("SEPT2", "9/2/202", "1/1/2021"))
  expect summary(recover([id], [record, shown], [shown]).outcomes) == ["?", "_"]
  expect summary(recover([id], [record, shown]).outcomes) == [id, "?"]
}

test "placeholders aren't counted in the column that sets a cut's support" {
  known = List.filled_by(200, at => "P{(at + 1).zero_pad(3)}-X")
  records = known[..196] + ["P197", "P198", "P199", "P200", "n/a"]
  expect summary(recover(known, records, ["n/a"]).outcomes) == known + ["_"]
  expect summary(recover(known, records).outcomes) == known[..196] + List.filled(5, "?")
}

test "a placeholder is marked even if it's an identifier, or some fit it" {
  known: List<Text> = ["00123", "99999", "00000", "09", "009"]
  report = recover(known, ["123", "99999", "0", "9"], ["99999", "0", "9"])
  expect summary(report.outcomes) == ["00123", "_", "_", "_"]
  expect warned_of(report) == ["123", "0", "9"]
}

test "an identifier that's also a placeholder can still be behind another row" {
  expect explained(recover(["00099"], ["99", "00099"], ["00099"])) == ["00099: zeros lost", "_"]
}

test "placeholders can come after a support" {
  known: List<Text> = ["00123", "00456", "00789"]
  records: List<Text> = ["00123", "00456", "789", "0"]
  report = unmangle.recover(known, records, Kind.all, Support { min_texts: 1 }, ["0"])
  expect summary(report.outcomes) == known + ["_"]
}

test "a marked row that's an identifier can be told from a missing value" {
  report = recover(["DE", "NA"], ["DE", "NA", "n/a"], ["NA", "n/a"])
  expect report.outcomes[1] != report.outcomes[2]
}
