// Recovers a column of stock codes that has been opened and saved in a spreadsheet.

import unmangle { Kind }

const known: List<Text> = [
  "00123",
  "00456",
  "0456",
  "00789",
  "SEPT2",
  "TP53",
  "4111111111111119",
  "5500000000000004",
  "5500000000000005",
]

const records: List<Text> = ["123", "456", "2-Sep", "TP53", "4111111111111110", "n/a"]

fn originals(candidates: [unmangle.Candidate]) -> Text {
  candidates.map(candidate => candidate.original).join(" or ")
}

fn main() {
  report = unmangle.recover(known, records, Kind.all)

  Console.print("Accepted chains")
  for chain in report.accepted { Console.print("  {chain}") }

  Console.print("Records")
  for row, outcome in report.outcomes {
    verdict = match outcome {
      :recovered(found) => "is {found.original} ({found.chain})"
      :ambiguous(candidates) => "could be {originals(candidates.value)}"
      :unmatched => "fits nothing"
      :placeholder(listed) => "is a placeholder, and fits {listed.value.size} identifiers"
    }

    Console.print("  {records[row]} {verdict}")
  }

  Console.print("Vulnerable identifiers")
  for hazard in report.vulnerable {
    note = if hazard.is_collision() { " (a collision)" } else { "" }
    Console.print("  {originals(hazard.candidates)} can become {hazard.text}{note}")
  }
}
