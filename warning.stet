// Finds the identifiers that damage would change, whether or not they're in the column.

import ./damage { Chain, Kind, Step, after_steps, are_of }
import ./dates { DateConversion }
import ./matching { Candidate, fits }

// A text that damage makes of at least one other identifier, with every identifier that would end
// up as that text. That may include one that was that text all along.
pub data Hazard { text: Text, candidates: List<Candidate> }

// Returns whether several identifiers could end up as this text.
pub fn Hazard.is_collision(self) -> Bool { @candidates.size > 1 }

const excel_stored_digits = 15
const excel_shown_digits = 6

// Returns what Excel does by default when a file is opened and saved, as far as it's of these
// kinds. There's no usual width, so there's no truncation. A script's default is a chain of its
// own.
pub fn usual_chains(kinds: [Kind]) -> List<Chain> {
  claim result.size >= 1 and result[0].steps.is_empty()
  claim every chain in result { are_of(chain.steps, kinds) }

  roundings: List<Step> = [
    :rounding(:zeroed, excel_stored_digits),
    :rounding(:general, excel_shown_digits),
  ]

  conversions = [
    DateConversion { order: :month_first, style: :day_month },
    DateConversion { order: :day_first, style: :padded_day_month },
  ]

  var chains: List<Chain> = [Chain {}]
  for rounding in roundings {
    for conversion in conversions {
      steps: List<Step> = [rounding, :lost_zeros, :date_conversion(conversion)]
      chains.push_unique(Chain { steps: steps.filter(step => kinds.has(step.kind())) })
    }
  }

  if kinds.has(:float_conversion) { chains.push(Chain { steps: [:float_conversion(:plain)] }) }
  chains
}

pub spec fn warns_of(hazards: [Hazard], id: Text, text: Str) -> Bool {
  any hazard in hazards {
    hazard.text == text and any each in hazard.candidates { each.original == id }
  }
}

// Whether there's a warning for every change that one of the chains makes to an identifier.
pub spec fn warns_of_all(hazards: [Hazard], known: [Text], chains: [Chain]) -> Bool {
  every id in known {
    every chain in chains {
      after_steps(chain.steps, id) == id or warns_of(hazards, id, after_steps(chain.steps, id))
    }
  }
}

// Whether the hazard lists just the identifiers that end up as its text, and one of them changes.
pub spec fn is_real(hazard: Hazard, known: [Text], chains: [Chain]) -> Bool {
  matching.lists_all(hazard.candidates, known, chains, hazard.text)
    and any each in hazard.candidates { each.original != hazard.text }
}

// Whether `is_collision` is true just when two different identifiers can end up as the text.
pub spec fn tells_collision(hazard: Hazard, known: [Text], chains: [Chain]) -> Bool {
  hazard.is_collision() == any a in known {
    any b in known {
      a != b and fits(a, chains, hazard.text) and fits(b, chains, hazard.text)
    }
  }
}

proof fn real_tells_collision(hazard: Hazard, known: [Text], chains: [Chain]) {
  require is_real(hazard, known, chains)
  claim tells_collision(hazard, known, chains)

  if hazard.is_collision() {
    prove hazard.candidates[1].original != hazard.candidates[0].original
  }
}

// Whether the hazards cover every change that the chains make and nothing else, with one for each
// text.
pub spec fn is_exact(hazards: [Hazard], known: [Text], chains: [Chain]) -> Bool {
  warns_of_all(hazards, known, chains)
    and (every each in hazards {
      is_real(each, known, chains) and tells_collision(each, known, chains)
    })
    and (every i in 0..hazards.size {
      every j in 0..i { hazards[i].text != hazards[j].text }
    })
}

pub spec fn names_only(hazards: [Hazard], kinds: [Kind]) -> Bool {
  every hazard in hazards {
    every each in hazard.candidates { are_of(each.chain.steps, kinds) }
  }
}

pub proof fn names_only_their_kinds(
  hazards: [Hazard],
  known: [Text],
  chains: [Chain],
  kinds: [Kind],
) {
  require is_exact(hazards, known, chains), every chain in chains { are_of(chain.steps, kinds) }
  claim names_only(hazards, kinds)
}

// Returns a hazard for each text that one of the chains changes an identifier to.
pub fn hazards(known: [Text], chains: [Chain]) -> List<Hazard> {
  claim is_exact(result, known, chains)

  by_text = matching.origins_by_text(known, chains, _ => true)
  var found = List<Hazard>()
  spec entries = by_text.entry_list()
  spec var done = 0

  // Taking the entries frees each one as its hazard is made, when memory is at its peak.
  for text, origins in take by_text {
    invariant every entry in entries[..done] {
      every id, _ in entry.value { id == entry.key or warns_of(found, id, entry.key) }
    }

    invariant every hazard in found {
      any entry in entries[..done] { entry.key == hazard.text }
    }

    spec done += 1
    if origins.any((original, _) => original != text) {
      hazard = Hazard { text, candidates: matching.candidates_of(origins) }
      prove is_real(hazard, known, chains)
      proof real_tells_collision(hazard, known, chains)
      found.push(hazard)
    }
  }

  found
}
