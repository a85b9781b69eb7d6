// Matches records to identifiers, once it's settled which chains to accept.

import ./damage { Chain, after_steps, changing_steps }

// A known identifier, and the steps that turn it into some text.
pub data Candidate { original: Text, chain: Chain }

// What a record turned out to be. One that wasn't damaged is `recovered` by a chain with no steps.
// Candidates are in the order of the known list, and records with the same text share them.
pub type Outcome =
  | recovered(Candidate)
  | ambiguous(Frozen<List<Candidate>>)
  | unmatched
  // The row holds a text that the caller named as standing for a missing value. It might be a real
  // record all the same, so this has every identifier that fits it, which may be none.
  | placeholder(Frozen<List<Candidate>>)

// The identifiers that fit one text, each with the steps that lead there.
pub type Origins = Map<Text, Chain>

// Whether one of the chains turns the original into the text.
pub spec fn fits(original: Str, chains: [Chain], text: Str) -> Bool {
  any chain in chains { after_steps(chain.steps, original) == text }
}

// Whether the named steps are those that changed the original, in the first chain that turns it
// into the text.
pub spec fn is_named_from(named: Chain, original: Str, chains: [Chain], text: Str) -> Bool {
  any at, chain in chains {
    after_steps(chain.steps, original) == text
      and named.steps == changing_steps(chain.steps, original)
      and every before in 0..at { after_steps(chains[before].steps, original) != text }
  }
}

// Whether a known identifier fits the text, and the named chain reproduces the text from it.
pub spec fn is_sound(
  original: Text,
  named: Chain,
  known: [Text],
  chains: [Chain],
  text: Str,
) -> Bool {
  known.has(original)
    and fits(original, chains, text)
    and after_steps(named.steps, original) == text
    and is_named_from(named, original, chains, text)
}

// Where an identifier first comes in the known list.
pub spec fn rank(id: Text, known: [Text]) -> Int { known.find(id) else known.size }

pub spec fn are_in_order(candidates: [Candidate], known: [Text]) -> Bool {
  every i in 0..candidates.size {
    every j in 0..i {
      rank(candidates[j].original, known) < rank(candidates[i].original, known)
    }
  }
}

// Whether the candidates are all the identifiers that fit the text, each once and in order.
pub spec fn lists_all(candidates: [Candidate], known: [Text], chains: [Chain], text: Str) -> Bool {
  (every each in candidates { is_sound(each.original, each.chain, known, chains, text) })
    and (every id in known {
      if fits(id, chains, text) {
        any each in candidates { each.original == id }
      }
    })
    and (every i in 0..candidates.size {
      every j in 0..i { candidates[i].original != candidates[j].original }
    })
    and are_in_order(candidates, known)
}

// Whether the outcome offers just what fits the text. It doesn't say which rows should be marked.
pub spec fn is_right(outcome: Outcome, known: [Text], chains: [Chain], text: Str) -> Bool {
  match outcome {
    :recovered(only) => is_sound(only.original, only.chain, known, chains, text)
      and every id in known {
        if fits(id, chains, text) { id == only.original }
      }
    :ambiguous(several) => several.value.size >= 2 and lists_all(several.value, known, chains, text)
    :unmatched => every id in known { not fits(id, chains, text) }
    :placeholder(listed) => lists_all(listed.value, known, chains, text)
  }
}

// Chains that come last, and fit nothing new to the text, make no difference to its outcome.
pub proof fn right_without_idle_chains(
  outcome: Outcome,
  known: [Text],
  first: [Chain],
  all: [Chain],
  text: Str,
) {
  require is_right(outcome, known, all, text), first.is_prefix_of(all)
  require every id in known { fits(id, all, text) == fits(id, first, text) }
  claim is_right(outcome, known, first, text)
}

pub proof fn only_one_is_right(a: Outcome, b: Outcome, known: [Text], chains: [Chain], text: Str) {
  require is_right(a, known, chains, text), is_right(b, known, chains, text)
  require a is not :placeholder(_), b is not :placeholder(_)
  claim a == b

  if a is :ambiguous(these) and b is :ambiguous(those) {
    lists_start_alike(these.value, those.value, these.value.size, known, chains, text)
  }
}

// Each list has the other's next candidate, and is in order, so neither can have it later.
proof fn lists_start_alike(
  a: [Candidate],
  b: [Candidate],
  count: Int,
  known: [Text],
  chains: [Chain],
  text: Str,
) {
  decreases count
  require lists_all(a, known, chains, text), lists_all(b, known, chains, text), 0 <= count <= a.size
  claim count <= b.size and every at in 0..count { a[at] == b[at] }

  if count > 0 { lists_start_alike(a, b, count - 1, known, chains, text) }
}

// The identifiers that an outcome offers.
pub spec fn offered(outcome: Outcome) -> [Candidate] {
  match outcome {
    :recovered(only) => [only]
    :ambiguous(several) | :placeholder(several) => several.value
    :unmatched => []
  }
}

pub spec fn offers(outcome: Outcome, id: Text) -> Bool {
  any each in offered(outcome) { each.original == id }
}

pub spec fn offers_what_fits(outcome: Outcome, known: [Text], chains: [Chain], text: Str) -> Bool {
  (every each in offered(outcome) { is_sound(each.original, each.chain, known, chains, text) })
    and every id in known { offers(outcome, id) == fits(id, chains, text) }
}

// The first chain that fits an undamaged record is the one with no steps.
pub proof fn names_what_happened(candidate: Candidate, known: [Text], chains: [Chain], text: Str) {
  require chains.size >= 1, chains[0].steps.is_empty()
  require is_sound(candidate.original, candidate.chain, known, chains, text)
  claim damage.all_change(candidate.chain.steps, candidate.original)
  claim (candidate.original == text) == candidate.chain.steps.is_empty()
}

pub spec fn holds_only_sound(by_text: Map<Text, Origins>, known: [Text], chains: [Chain]) -> Bool {
  every text, origins in by_text {
    every original, named in origins { is_sound(original, named, known, chains, text) }
  }
}

pub spec fn is_ordered(origins: Origins, known: [Text]) -> Bool {
  entries = origins.entry_list()
  every i in 0..entries.size {
    every j in 0..i { rank(entries[j].key, known) < rank(entries[i].key, known) }
  }
}

pub spec fn holds(
  by_text: Map<Text, Origins>,
  id: Text,
  chain: Chain,
  is_wanted: pure fn(Str) -> Bool,
) -> Bool {
  text = after_steps(chain.steps, id)
  if is_wanted(text) { by_text.get(text) is some(origins) and origins.has(id) }
}

// Returns the origins of every wanted text that the chains make of the identifiers. Where several
// chains take an identifier to the same text, the first is named.
pub fn origins_by_text(
  known: [Text],
  chains: [Chain],
  is_wanted: pure fn(Str) -> Bool,
) -> Map<Text, Origins> {
  claim holds_only_sound(result, known, chains) and every text, _ in result { is_wanted(text) }
  claim every _, origins in result { is_ordered(origins, known) }
  claim every id in known {
    every chain in chains { holds(result, id, chain, is_wanted) }
  }

  var by_text = Map<Text, Origins>()
  for at, original in known {
    invariant holds_only_sound(by_text, known, chains)
    invariant every _, origins in by_text { is_ordered(origins, known) }
    invariant every _, origins in by_text {
      every id, _ in origins { rank(id, known) < at }
    }

    invariant every id in known[..at] {
      every chain in chains { holds(by_text, id, chain, is_wanted) }
    }

    for done, chain in chains {
      invariant holds_only_sound(by_text, known, chains)
      invariant every _, origins in by_text { is_ordered(origins, known) }
      invariant every _, origins in by_text {
        every id, _ in origins { rank(id, known) < at or id == original }
      }

      invariant every id in known[..at] {
        every each in chains { holds(by_text, id, each, is_wanted) }
      }

      invariant every each in chains[..done] { holds(by_text, original, each, is_wanted) }

      text = chain.apply(original)
      if not is_wanted(text) { continue }

      edit origins = by_text.get_or_insert(text, Origins())
      if not origins.has(original) {
        prove rank(original, known) == at
        origins[original] = chain.trimmed_for(original)
        prove is_ordered(origins, known)
      }
    }
  }

  by_text
}

pub fn candidates_of(origins: Origins) -> List<Candidate> {
  claim every id, _ in origins {
    any each in result { each.original == id }
  }

  claim result.size == origins.size
  claim every at, entry in origins.entry_list() { result[at].original == entry.key }
  claim every each in result { origins.get(each.original) == each.chain }
  claim every i in 0..result.size {
    every j in 0..i { result[i].original != result[j].original }
  }

  origins.map((original, chain) => Candidate { original, chain })
}

fn outcome_of(take candidates: List<Candidate>, is_placeholder: Bool) -> Outcome {
  if is_placeholder { return :placeholder(Frozen.of(candidates)) }
  match candidates.size {
    0 => :unmatched
    1 => :recovered(candidates[0])
    else => :ambiguous(Frozen.of(candidates))
  }
}

// Returns an outcome for each record, in order.
pub fn match_records(
  known: [Text],
  records: [Text],
  chains: [Chain],
  marked: Set<Text> = Set(),
) -> List<Outcome> {
  claim result.size == records.size
  claim every row, record in records { (result[row] is :placeholder(_)) == marked.has(record) }
  claim every row, record in records { is_right(result[row], known, chains, record) }

  // A text starts with no candidates, which is right unless some chain leads to it.
  var outcomes = Map<Text, Outcome>()
  for row, record in records {
    invariant every each in records[..row] { outcomes.has(each) }
    invariant every text, outcome in outcomes { outcome == outcome_of([], marked.has(text)) }

    if not outcomes.has(record) { outcomes[record] = outcome_of([], marked.has(record)) }
  }

  by_text = origins_by_text(known, chains, text => outcomes.has(text))
  for text, origins in by_text {
    invariant every record in records {
      outcomes.get(record) is some(outcome)
        and (outcome is :placeholder(_)) == marked.has(record)
        and (_rest.has(record) or is_right(outcome, known, chains, record))
    }

    candidates = candidates_of(origins)
    prove lists_all(candidates, known, chains, text)
    outcomes[text] = outcome_of(candidates, marked.has(text))
  }

  records.map(record => outcomes[record])
}
