import ./matching { Outcome }

// Lists the identifiers that each outcome offers, as in "00123|123". An unmatched record is "?",
// and a marked row begins with "_".
pub fn summary(outcomes: [Outcome]) -> List<Text> {
  outcomes.map(outcome => match outcome {
    :recovered(candidate) => candidate.original
    :ambiguous(candidates) => candidates.value.map(candidate => candidate.original).join("|")
    :unmatched => "?"
    :placeholder(listed) => "_" + listed.value.map(candidate => candidate.original).join("|")
  })
}
