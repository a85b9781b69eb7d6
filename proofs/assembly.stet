// Why the families have a stand-in for every chain in the scope.

part of assembly

// Whether the chain is made of some of the steps, and one of the cuts at most.
spec fn is_chain_of(chain: [Step], steps: [Step], cuts: [Width]) -> Bool {
  is_short_chain(chain) and every step in chain {
    if step is :truncation(width) { cuts.has(width) } else { steps.has(step) }
  }
}

spec fn is_made_of(family: Family, steps: [Step], cuts: [Width]) -> Bool {
  every chain in family.chains { is_chain_of(chain.steps, steps, cuts) }
}

// Whether the chain is the uncut one, perhaps with one of the cuts before it or after it.
spec fn is_cut_from(chain: [Step], uncut: [Step], cuts: [Width]) -> Bool {
  chain == uncut or any width in cuts {
    chain == uncut + [Step.truncation(width)] or chain == [Step.truncation(width)] + uncut
  }
}

// Whether the families go on from the front with each conversion, uncut and with each cut.
spec fn has_every_cut(
  families: [Family],
  front: [Step],
  conversions: [List<Step>],
  cuts: [Width],
  lengths: Set<Width>,
) -> Bool {
  every each in conversions {
    has_chain(families, front + each) and every width in cuts {
      (has_chain(families, front + each + [Step.truncation(width)]) or not lengths.has(width))
        and has_chain(families, [Step.truncation(width)] + front + each)
    }
  }
}

spec fn of_kind(steps: [Step], kind: Kind) -> [Step] { steps.filter(step => step.kind() == kind) }

// The steps that come before a date conversion, apart from a cut.
spec fn front_of(chain: [Step]) -> [Step] {
  of_kind(chain, :rounding) + of_kind(chain, :lost_zeros) + of_kind(chain, :float_conversion)
}

proof fn sorts_by_kind(chain: [Step], is_cut_first: Bool) {
  require is_in_order(chain, is_cut_first)

  spec uncut = front_of(chain) + of_kind(chain, :date_conversion)
  spec cut = of_kind(chain, :truncation)
  claim every kind: Kind { of_kind(chain, kind).size <= 1 }
  claim chain == if is_cut_first { cut + uncut } else { uncut + cut }

  if chain.last() is some(last) {
    front = chain[..chain.size - 1]
    sorts_by_kind(front, is_cut_first)
    prove every kind: Kind {
      if place(kind, is_cut_first) >= place(last.kind(), is_cut_first) {
        of_kind(front, kind).is_empty()
      }
    } by {
      filter_none(front, step => step.kind() == kind)
    }

    prove every kind: Kind {
      of_kind(chain, kind) == of_kind(front, kind) + if last.kind() == kind { [last] } else { [] }
    }
  }
}

spec fn is_choice(choice: [Step], steps: [Step], kind: Kind) -> Bool {
  choice.is_empty() or (choice.size == 1 and steps.has(choice[0]) and choice[0].kind() == kind)
}

// Whether the chain has one of the steps, or none, for each kind that comes before a date.
spec fn has_choices(chain: [Step], steps: [Step]) -> Bool {
  is_choice(of_kind(chain, :rounding), steps, :rounding)
    and is_choice(of_kind(chain, :lost_zeros), steps, :lost_zeros)
    and is_choice(of_kind(chain, :float_conversion), steps, :float_conversion)
}

// Whether the front is some of the steps, in order, that can come between a cut and a date.
spec fn is_front(front: [Step], steps: [Step]) -> Bool {
  front.size <= 3 and is_in_order(front, false) and every step in front {
    steps.has(step) and step.kind() is :rounding | :lost_zeros | :float_conversion
  }
}

proof fn splits_by_kind(chain: [Step], steps: [Step], cuts: [Width]) {
  require is_chain_of(chain, steps, cuts)

  spec conversion = of_kind(chain, :date_conversion)
  claim has_choices(chain, steps) and is_choice(conversion, steps, :date_conversion)
  claim is_cut_from(chain, front_of(chain) + conversion, cuts)

  sorts_by_kind(chain, is_in_order(chain, true))
  cut = of_kind(chain, :truncation)
  if cut.size == 1 {
    prove cut[0] is :truncation(width) and cuts.has(width) and cut == [Step.truncation(width)]
  }
}

// Whether a cut at the end of the chain, if there is one, is to one of the lengths.
spec fn ends_well(chain: [Step], lengths: Set<Width>) -> Bool {
  if chain.last() is some(:truncation(width)) { lengths.has(width) }
}

// Any other cut at the end passes over an identifier that reaches one of the texts.
proof fn last_cut_is_idle(chain: [Step], known: [Text], texts: [Text]) {
  require is_short_chain(chain), not ends_at_a_length(chain, texts)
  require every id in known { id.size <= Size.max_items() }

  spec uncut = chain[..chain.size - 1]
  claim is_short_chain(uncut) and ends_at_a_length(uncut, texts) and is_lossy(chain)
  claim every id in known {
    if any text in texts { after_steps(chain, id) == text } {
      after_steps(uncut, id) == after_steps(chain, id)
    }
  }
}

proof fn makes_all_chains(
  families: [Family],
  steps: [Step],
  cuts: [Width],
  lengths: Set<Width>,
  useful: Set<Step>,
  targets: [Text],
) {
  require every step: Step {
    steps.has(step) == (useful.has(step) and step is not :truncation(_))
  }

  require every width: Width { cuts.has(width) == useful.has(:truncation(width)) }
  require every family in families { is_made_of(family, steps, cuts) }
  require every chain: List<Step> {
    if is_chain_of(chain, steps, cuts) and ends_well(chain, lengths) { has_chain(families, chain) }
  }

  require every width: Width {
    lengths.has(width) or every text in targets { text.char_count() != width }
  }

  claim are_all_chains(families, useful, targets)
}

// The chains of the useful steps are all in the scope, and stand in for every other chain that is.
pub proof fn families_suffice(
  families: [Family],
  useful: Set<Step>,
  known: [Text],
  targets: [Text],
  scope: Scope,
) {
  require are_all_chains(families, useful, targets), every step in useful { scope.has(step) }
  require every id in known {
    id.size <= Size.max_items() and has_every_useful_step(useful, id, targets, scope)
  }

  claim every family in families {
    every chain in family.chains { scope.tries(chain.steps) }
  }

  claim is_among(Chain {}, families)

  claim every tried: List<Step> {
    if scope.tries(tried) { has_stand_in(tried, families, known, targets) }
  } by {
    kept = useful_part(tried, useful)
    useful_part_stands_in(tried, useful, known, targets, scope)
    if not ends_at_a_length(kept, targets) { last_cut_is_idle(kept, known, targets) }
  }
}
