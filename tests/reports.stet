// Reads a report for the tests and the scripts, in forms that are short to compare.

import ../unmangle { Candidate, Hazard, Kind, Outcome, Report, Support }

// Returns the identifier that a row was recovered as, or else those that it lists.
pub fn offered(outcome: Outcome) -> List<Candidate> {
  match outcome {
    :recovered(only) => [only]
    :ambiguous(several) | :placeholder(several) => several.value
    :unmatched => []
  }
}

pub fn offers(outcome: Outcome, id: Str) -> Bool {
  offered(outcome).any(candidate => candidate.original == id)
}

pub fn originals(candidates: [Candidate]) -> List<Text> {
  candidates.map(candidate => candidate.original)
}

// Describes a candidate, as in "00123: zeros lost".
pub fn with_chain(candidate: Candidate) -> Text { "{candidate.original}: {candidate.chain}" }

// Lists the identifiers that each outcome offers, as in "00123|123". An unmatched record is "?",
// and a marked row begins with "_".
pub fn summary(outcomes: [Outcome]) -> List<Text> { outcomes.map(outcome => in_short(outcome)) }

fn in_short(outcome: Outcome) -> Text {
  if outcome is :unmatched { return "?" }
  mark = if outcome is :placeholder(_) { "_" } else { "" }
  mark + originals(offered(outcome)).join("|")
}

// Returns the summary of a column that's recovered with all five kinds named.
pub fn recovered(known: [Text], records: [Text], support: Support = Support {}) -> List<Text> {
  summary(unmangle.recover(known, records, Kind.all, support).outcomes)
}

// Describes each outcome as `summary` does, but gives a recovery's chain too.
pub fn explained(report: Report) -> List<Text> {
  report.outcomes.map(outcome => {
    if outcome is :recovered(found) { with_chain(found) } else { in_short(outcome) }
  })
}

pub fn accepted(report: Report) -> List<Text> { report.accepted.map(chain => "{chain}") }

// Describes each entry of a warning, as in "00123|123 > 123".
pub fn warnings(hazards: [Hazard]) -> List<Text> {
  hazards.map(hazard => "{originals(hazard.candidates).join("|")} > {hazard.text}")
}
