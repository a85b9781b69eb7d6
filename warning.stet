// Finds the identifiers that damage would change, whether or not they're in the column.

import ./damage { Chain, Kind, Step }
import ./dates { DateConversion }
import ./matching { Candidate }

// A text that damage makes of at least one other identifier, with every identifier that would end
// up as that text. That may include one that was that text all along.
pub data Hazard { text: Text, candidates: List<Candidate> }

// Returns whether a record with this text couldn't be recovered.
pub fn Hazard.is_collision(self) -> Bool { @candidates.size > 1 }

const excel_stored_digits = 15
const excel_shown_digits = 6

// Returns what Excel does by default when a file is opened and saved, as far as it's of these
// kinds. There's no usual width, so there's no truncation.
pub fn usual_chains(kinds: [Kind]) -> List<Chain> {
  roundings: List<Step> = [
    :rounding(:zeroed, excel_stored_digits),
    :rounding(:general, excel_shown_digits),
  ]

  conversions = [
    DateConversion { order: :month_first, style: :day_month },
    DateConversion { order: :day_first, style: :padded_day_month },
  ]

  var chains: List<Chain> = [Chain {}]
  for rounding in roundings {
    for conversion in conversions {
      steps: List<Step> = [rounding, :lost_zeros, :date_conversion(conversion)]
      chains.push_unique(Chain { steps: steps.filter(step => kinds.has(step.kind())) })
    }
  }

  chains
}

// Returns a hazard for each text that one of the chains changes an identifier to.
pub fn hazards(known: [Text], chains: [Chain]) -> List<Hazard> {
  var found = List<Hazard>()
  for text, origins in matching.origins_by_text(known, chains) {
    if origins.any((original, _) => original != text) {
      found.push(Hazard { text, candidates: matching.candidates_of(origins) })
    }
  }

  found
}
