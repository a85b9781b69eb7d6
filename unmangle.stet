// Matches identifiers that a spreadsheet or a script has damaged back to a list of the true ones.

pub module

import ./acceptance
import ./damage
import ./dates
import ./evidence
import ./matching
import ./numbers
import ./search
import ./warning

pub type Kind = damage.Kind
pub type Chain = damage.Chain
pub type Step = damage.Step
pub type Width = damage.Width
pub type Rounding = numbers.Rounding
pub type Precision = numbers.Precision
pub type FloatStyle = numbers.FloatStyle
pub type DateConversion = dates.DateConversion
pub type DateOrder = dates.DateOrder
pub type DateStyle = dates.DateStyle
pub type Support = evidence.Support
pub type TextCount = evidence.TextCount
pub type TextCap = evidence.TextCap
pub type Percent = evidence.Percent
pub type Candidate = matching.Candidate
pub type Outcome = matching.Outcome
pub type Hazard = warning.Hazard

pub data Report {
  // One for each record, in order.
  outcomes: List<Outcome>,
  // The chains that best explain the column. The first is the one that does no damage.
  accepted: List<Chain>,
  // The identifiers that the accepted chains, or the defaults, would change.
  vulnerable: List<Hazard>,
}

// Works out which chains of these kinds of damage best explain the records, and which of the known
// identifiers each record could be under them. Pass the whole column at once, since its records
// are the evidence for each other. A row whose whole text is one of the placeholders is no
// evidence, and is never recovered. It's marked, and lists the identifiers that fit it.
pub fn recover(
  known: [Text],
  records: [Text],
  kinds: [Kind],
  support: Support = Support {},
  placeholders: [Text] = [],
) -> Report {
  spec counted = records.filter(record => not placeholders.has(record))
  spec column = acceptance.Column { known, texts: Set.of(counted).keys(), kinds, support }

  // The only recursion is the search's, which is at most six calls deep.
  claim never panics except ["deep recursion"]
  claim terminates

  // -- The accepted chains --

  // Only chains that the rules accept are listed.
  claim every chain in result.accepted { column.accepts(chain.steps) }

  // A few stray records never bring in a cut or a rounding after the first round.
  claim every chain in result.accepted { not column.rests_on_strays(chain.steps) } by {
    acceptance.strays_bring_in_nothing(column, chain.steps)
  }

  // -- Which identifiers a row is offered --

  // Each row has an outcome, and is marked just when it holds a placeholder.
  claim result.outcomes.size == records.size
  claim every row in 0..records.size {
    (result.outcomes[row] is :placeholder(_)) == placeholders.has(records[row])
  }

  // A row, marked or not, is offered just the identifiers that some accepted chain turns into it,
  // even one that's left out as redundant.
  claim every row in 0..records.size {
    every id in known {
      matching.offers(result.outcomes[row], id) == column.allows(id, records[row])
    }
  }

  // An unmarked row is recovered if one identifier fits, ambiguous if several do, and else
  // unmatched.
  claim every row in 0..records.size {
    placeholders.has(records[row])
      or matching.is_right(result.outcomes[row], known, result.accepted, records[row])
  }

  // A marked row lists identifiers from the list, each once and in order, with steps that make its
  // text. They're the steps that changed it, in a chain that the rules accept.
  claim every row in 0..records.size {
    if result.outcomes[row] is :placeholder(listed) {
      matching.are_in_order(listed.value, known) and every each in listed.value {
        known.has(each.original)
          and damage.after_steps(each.chain.steps, each.original) == records[row]
          and any chain: Chain {
            column.accepts(chain.steps)
              and each.chain.steps == damage.changing_steps(chain.steps, each.original)
          }
      }
    }
  }

  // If the whole column made one trip, each record is offered its true identifier, and is never
  // recovered as another.
  claim every row in 0..records.size {
    placeholders.has(records[row]) or every id in known {
      if column.could_be_one_trip(id, records[row]) {
        matching.offers(result.outcomes[row], id)
          and if result.outcomes[row] is :recovered(found) { found.original == id }
      }
    }
  }

  // A record that is a known identifier is never lost, or turned into another one.
  claim every row in 0..records.size {
    if known.has(records[row]) {
      matching.offers(result.outcomes[row], records[row])
        and if result.outcomes[row] is :recovered(found) { found.original == records[row] }
    }
  }

  // -- The steps that come with an identifier --

  // A recovery can be checked by applying its chain.
  claim every row in 0..records.size {
    if result.outcomes[row] is :recovered(found) {
      if found.chain.apply(found.original) returns text { text == records[row] }
    }
  }

  // The steps that are named come from an accepted chain, and each changed the identifier. An
  // undamaged record names none.
  claim every row in 0..records.size {
    every each in matching.offered(result.outcomes[row]) {
      (placeholders.has(records[row])
          or matching.is_named_from(each.chain, each.original, result.accepted, records[row]))
        and damage.all_change(each.chain.steps, each.original)
        and (each.original == records[row]) == each.chain.steps.is_empty()
    }
  }

  // -- The warning --

  // It has every change that the accepted chains and the defaults would make, and no other.
  claim if warning.usual_chains(kinds) returns usual {
    warning.is_exact(result.vulnerable, known, result.accepted + usual)
  }

  // -- The kinds of damage --

  // No kind is used that wasn't asked for.
  claim every chain in result.accepted { damage.are_of(chain.steps, kinds) }
  claim every outcome in result.outcomes {
    every each in matching.offered(outcome) { damage.are_of(each.chain.steps, kinds) }
  }

  claim warning.names_only(result.vulnerable, kinds)

  Texts { unmarked, marked } = distinct_texts(records, placeholders)
  spec texts = unmarked
  prove every record in records { placeholders.has(record) or texts.has(record) }
  ChosenChains { accepted, for_all_rows } =
    choose_chains(known, unmarked, marked.keys(), kinds, support)
  outcomes = matching.match_records(known, records, for_all_rows, marked)
  prove every row in 0..records.size {
    if not placeholders.has(records[row]) {
      matching.is_right(outcomes[row], known, accepted, records[row])
    }
  } by {
    matching.right_without_idle_chains(outcomes[row], known, accepted, for_all_rows, records[row])
  }

  prove every row in 0..records.size {
    if placeholders.has(records[row]) {
      marked.has(records[row])
        and matching.offers_what_fits(outcomes[row], known, for_all_rows, records[row])
    } else {
      texts.has(records[row])
        and matching.offers_what_fits(outcomes[row], known, accepted, records[row])
    }
  }

  prove every row in 0..records.size {
    every each in matching.offered(outcomes[row]) {
      damage.all_change(each.chain.steps, each.original)
        and (each.original == records[row]) == each.chain.steps.is_empty()
    }
  } by {
    matching.names_what_happened(each, known, for_all_rows, records[row])
  }

  // The first chain has no steps, so it takes a known identifier to itself.
  prove every row in 0..records.size {
    if known.has(records[row]) { matching.offers(outcomes[row], records[row]) }
  } by {
    prove damage.after_steps(accepted[0].steps, records[row]) == records[row]
    prove matching.fits(records[row], for_all_rows, records[row])
  }

  warned_of = accepted + warning.usual_chains(kinds)
  vulnerable = warning.hazards(known, warned_of)
  proof warning.names_only_their_kinds(vulnerable, known, warned_of, kinds)
  Report { outcomes, accepted, vulnerable }
}

// A column's texts, each once.
data Texts {
  // The evidence, in the order of the rows.
  unmarked: List<Text>,
  // The placeholders that some row holds.
  marked: Set<Text>,
}

fn distinct_texts(records: [Text], placeholders: [Text]) -> Texts {
  claim result.unmarked == Set.of(records.filter(record => not placeholders.has(record))).keys()
  claim every record in records { placeholders.has(record) or result.unmarked.has(record) }
  claim every text: Text {
    result.marked.has(text) == (records.has(text) and placeholders.has(text))
  }

  // Leaving rows out copies the others, which a call with no placeholders shouldn't pay for.
  if placeholders.is_empty() {
    return Texts { unmarked: Set.of(records).keys(), marked: Set() }
  }

  named = Set.of(placeholders)
  var marked = Set<Text>()
  for record in records {
    if named.has(record) { marked.add(record) }
  }

  Texts { unmarked: Set.of(records.filter(record => not named.has(record))).keys(), marked }
}

data ChosenChains {
  // What the report lists, which is enough for the unmarked rows.
  accepted: List<Chain>,
  // The same, and then the tied chains that only a marked row needs.
  for_all_rows: List<Chain>,
}

// This is a function of its own so that the findings are freed before the rows are matched.
fn choose_chains(
  known: [Text],
  take unmarked: List<Text>,
  take marked: List<Text>,
  kinds: [Kind],
  support: Support,
) -> ChosenChains {
  spec column = acceptance.Column { known, texts: old unmarked, kinds, support }
  proved require unmarked.all_distinct(text => text), marked.all_distinct(text => text)
  claim never panics except ["deep recursion"]
  claim terminates
  claim result.accepted.size >= 1 and result.accepted[0].steps.is_empty()
  claim result.accepted.is_prefix_of(result.for_all_rows)
  claim evidence.are_enough_for(result.accepted, column, column.texts)
  claim evidence.are_enough_for(result.for_all_rows, column, column.texts)
  claim evidence.are_enough_for(result.for_all_rows, column, old marked)

  findings = search.search(known, unmarked, kinds)
  evidence.Verdict { chains, rounds } = evidence.accept_chains(known, findings, support)
  tied = evidence.chains_for_marked(known, findings, rounds, marked, proof_only(support))
  ChosenChains { accepted: chains, for_all_rows: chains + tied }
}

// Returns the identifiers that a spreadsheet's or a script's defaults would change. It needs no
// records, so it can be called before a list is sent out.
pub fn find_vulnerable(known: [Text], kinds: [Kind]) -> List<Hazard> {
  claim never panics
  claim terminates
  claim if warning.usual_chains(kinds) returns usual { warning.is_exact(result, known, usual) }

  claim warning.names_only(result, kinds)

  // An identifier that's in no hazard comes through the defaults unchanged, and nothing else turns
  // into it.
  claim if warning.usual_chains(kinds) returns usual {
    every id in known {
      (any hazard in result {
        any each in hazard.candidates { each.original == id }
      })
        or every other in known { matching.fits(other, usual, id) == (other == id) }
          and every chain in usual { damage.after_steps(chain.steps, id) == id }
    }
  }

  warning.hazards(known, warning.usual_chains(kinds))
}

// Naming placeholders gives the report that taking their rows out would.
pub proof fn placeholders_are_as_if_taken_out(
  known: [Text],
  records: [Text],
  kinds: [Kind],
  support: Support,
  placeholders: [Text],
) {
  spec others = records.filter(record => not placeholders.has(record))
  spec named = recover(known, records, kinds, support, placeholders)
  spec taken_out = recover(known, others, kinds, support)

  claim named.accepted == taken_out.accepted
  claim named.vulnerable == taken_out.vulnerable
  claim every row in 0..records.size {
    every at in 0..others.size {
      if others[at] == records[row] { named.outcomes[row] == taken_out.outcomes[at] }
    }
  } by {
    matching.only_one_is_right(
      named.outcomes[row],
      taken_out.outcomes[at],
      known,
      named.accepted,
      records[row],
    )
  }
}
