// Matches records to identifiers, once it's settled which chains to accept.

import ./damage { Chain }

// A known identifier, and the steps that turn it into some text.
pub data Candidate { original: Text, chain: Chain }

// What a record turned out to be. One that wasn't damaged is `recovered` by a chain with no steps.
// Candidates are in the order of the known list, and records with the same text share them.
pub type Outcome = recovered(Candidate) | ambiguous(Frozen<List<Candidate>>) | unmatched

// The identifiers that fit one text, each with the steps that lead there.
pub type Origins = Map<Text, Chain>

// Returns every text that the chains make of the identifiers. Where several chains take an
// identifier to the same text, the first is named.
pub fn origins_by_text(known: [Text], chains: [Chain]) -> Map<Text, Origins> {
  var by_text = Map<Text, Origins>()
  for original in known {
    for chain in chains {
      edit origins = by_text.get_or_insert(chain.apply(original), Origins())
      if not origins.has(original) { origins[original] = chain.trimmed_for(original) }
    }
  }

  by_text
}

pub fn candidates_of(origins: Origins) -> List<Candidate> {
  origins.map((original, chain) => Candidate { original, chain })
}

fn outcome_of(origins: Origins) -> Outcome {
  candidates = candidates_of(origins)
  match candidates.size {
    0 => :unmatched
    1 => :recovered(candidates[0])
    else => :ambiguous(Frozen.of(candidates))
  }
}

// Returns an outcome for each record, in order.
pub fn match_records(known: [Text], records: [Text], chains: [Chain]) -> List<Outcome> {
  by_text = origins_by_text(known, chains)
  var decided = Map<Text, Outcome>(), outcomes = List<Outcome>()
  for record in records {
    if not decided.has(record) {
      decided[record] = if by_text.get(record) is some(origins) {
        outcome_of(origins)
      } else {
        :unmatched
      }
    }

    outcomes.push(decided[record])
  }

  outcomes
}
