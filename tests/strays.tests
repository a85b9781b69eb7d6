// Columns with a few strays: records that nobody named as placeholders, and that could be missing
// values or rare damage.

import unmangle { Kind, Support, recover }
import ./reports { accepted, recovered }

// Every code from 00010 to 19999.
fn postcodes() -> List<Text> { List.filled_by(19_990, at => (at + 10).zero_pad(5)) }

// The multiples of 101 up to 19998, with zeros in front up to this width.
fn multiples(width: Size) -> List<Text> {
  List.filled_by(198, at => (101 * (at + 1)).zero_pad(width))
}

test "two stray digits are unmatched, and put no other record in doubt" {
  records = multiples(1) + ["1", "9"]
  expect recovered(postcodes(), records) == multiples(5) + ["?", "?"]
  expect accepted(recover(postcodes(), records, Kind.all)) == ["undamaged", "zeros lost"]
}

test "with a cap of 0, two records are enough for a cut" {
  outcomes = recovered(postcodes(), multiples(1) + ["1", "9"], Support { lossy_cap: 0 })
  expect (outcomes[..19] + outcomes[198..]).all(outcome => outcome.contains("|"))
  expect outcomes[19..198] == multiples(5)[19..]
}

test "two records are enough for lost zeros, and bring in no cut that ties with it" {
  records = multiples(5) + ["999", "9999"]
  expect recovered(postcodes(), records) == multiples(5) + ["00999", "09999"]
  expect accepted(recover(postcodes(), records, Kind.all)) == ["undamaged", "zeros lost"]
}

test "a cut needs one record in 50, and never more than 20" {
  (size, needed) = each((200, 4), (201, 5), (5000, 20))
  digits = "{size}".size
  known = List.filled_by(size, at => "P{(at + 1).zero_pad(digits)}-X")
  cut = known.map(id => copy id.trim_suffix("-X"))

  enough = known[..size - needed] + cut[size - needed..]
  expect recovered(known, enough) == known
  expect accepted(recover(known, enough, Kind.all))
    == ["undamaged", "cut to {digits + 1} characters"]

  intact = known[..size - needed + 1]
  expect recovered(known, intact + cut[intact.size..]) == intact + List.filled(needed - 1, "?")
}

test "a cut that lacks its support doesn't hold back a date that has its own" {
  intact = List.filled_by(196, at => "G{(at + 1).zero_pad(3)}X") + ["MARCH1", "MARCH5", "DEC1"]
  records = intact + ["2-Sep", "7-Sep", "G001", "G002", "G003"]
  expect recovered(intact + ["SEPT2", "SEPT7"], records)
    == intact + ["SEPT2", "SEPT7", "?", "?", "?"]
}
