// Columns that a script or a web service has read as floats.

import unmangle { Kind, recover }
import ./reports { accepted, explained }

fn all_by(chain: Str, ids: [Text]) -> List<Text> { ids.map(id => "{id}: {chain}") }

test "postcodes are recovered from 123.0, but only if floats are named" {
  known: List<Text> = ["00123", "00456", "0456", "78900", "AB-12"]
  records: List<Text> = ["123.0", "456.0", "78900.0", "AB-12", "nan"]
  expect explained(recover(known, records, Kind.all)) == [
    "00123: read as a float (point)",
    "00456|0456",
    "78900: read as a float (point)",
    "AB-12: undamaged",
    "?",
  ]

  expect explained(recover(known, records, [:lost_zeros, :rounding, :truncation, :date_conversion]))
    == ["?", "?", "?", "AB-12: undamaged", "?"]
}

test "long ids are recovered from the nearest float, unless they share it" {
  known: List<Text> = [
    "1234567890123456789", "1234567890123456790", "1587654321098765432", "1700000000000000123",
    "9007199254740993",
  ]

  shared = "{known[0]}|{known[1]}"
  plain: List<Text> = [
    "1234567890123456800", "1587654321098765300", "1700000000000000000", "9007199254740992",
  ]
  expect explained(recover(known, plain, Kind.all))
    == [shared] + all_by("read as a float (plain)", known[2..])

  point: List<Text> = [
    "1.2345678901234568e+18", "1.5876543210987653e+18", "1.7e+18", "9007199254740992.0",
  ]
  expect explained(recover(known, point, Kind.all))
    == [shared] + all_by("read as a float (point)", known[2..])
}

test "a script can follow a spreadsheet" {
  known: List<Text> = ["1234567890123456789", "1587654321098765932", "0042"]
  expect explained(recover(known, ["1.23456789012345E+18", "1.58765432109876E+18", "42"], Kind.all))
    == all_by("zeroed after 15 digits, then read as a float (capital)", known[..2])
      + ["0042: read as a float (capital)"]
}

test "postcodes still come back by their lost zeros" {
  known: List<Text> = ["00123", "00456"]
  expect explained(recover(known, ["123", "456"], Kind.all)) == all_by("zeros lost", known)
  expect accepted(recover(known, ["123", "456"], Kind.all)) == ["undamaged", "zeros lost"]
  expect explained(recover(known, ["123", "456"], [:float_conversion]))
    == all_by("read as a float (plain)", known)
}

test "two records are enough for a float step in a later round" {
  known = List.filled_by(200, at => (at + 1).zero_pad(5))
  expect explained(recover(known, known[..198] + ["199.0", "200.0"], Kind.all))
    == all_by("undamaged", known[..198]) + all_by("read as a float (point)", known[198..])

  expect explained(recover(known, known[..199] + ["200.0"], Kind.all))
    == all_by("undamaged", known[..199]) + ["?"]
}

test "a cut before a float step needs a cut's support" {
  known = List.filled_by(200, at => (100 * at + 101).zero_pad(5))
  cut: List<Text> = ["197.0", "198.0", "199.0", "200.0"]
  expect explained(recover(known, known[..196] + cut, Kind.all))
    == all_by("undamaged", known[..196])
      + all_by("cut to 3 characters, then read as a float (point)", known[196..])

  expect explained(recover(known, known[..197] + cut[1..], Kind.all))
    == all_by("undamaged", known[..197]) + ["?", "?", "?"]
}

test "a float step comes before a date conversion, and never after it" {
  expect explained(recover(["SEPT2", "00123"], ["44441.0", "123.0"], Kind.all))
    == ["?", "00123: read as a float (point)"]
  expect accepted(recover(["SEPT2", "00123"], ["44441", "123.0"], Kind.all))
    == ["undamaged", "read as a float (point), then read as a date (month first, serial, in 2021)"]
}

test "of tied chains as long as each other, no float comes first, and then each style in turn" {
  known: List<Text> = ["1E-7", "2E21", "03", "4E21", "09007199254740993"]
  records: List<Text> = ["9007199254740993", "4E+21", "3.0", "2000000000000000000000", "1e-7"]
  expect accepted(recover(known, records, [:float_conversion, :lost_zeros])) == [
    "undamaged",
    "zeros lost",
    "read as a float (plain)",
    "read as a float (whole)",
    "read as a float (point)",
    "read as a float (capital)",
  ]
}

test "that order also holds of a float step with a date conversion after it" {
  known: List<Text> = ["12E3", "012000-X", "2-Sep", "SEPTEMBER2"]
  expect accepted(recover(known, ["12000", "2-Sep"], Kind.all)) == [
    "undamaged",
    "read as a float (plain)",
    "cut to 6 characters, then zeros lost",
    "read as a float (plain), then read as a date (month first, day month)",
  ]
}
