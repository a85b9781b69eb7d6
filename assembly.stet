// Combines the steps that led to a record into families of chains.

part proofs/assembly

import ./acceptance { is_in_order, is_lossy, is_short_chain, place }
import ./damage { Chain, Kind, Step, Width, after_steps }
import ./family { Choice, Family, has_stand_in, is_among, is_date_choice }
import ./tracing {
  Scope, has_every_useful_step, lengths_of, uncut_steps_among, useful_part, useful_part_stands_in,
}

spec fn is_useful_chain(chain: [Step], useful: Set<Step>) -> Bool {
  is_short_chain(chain) and every step in chain { useful.has(step) }
}

// Whether a cut at the end of the chain, if there is one, is to the length of one of the texts.
spec fn ends_at_a_length(chain: [Step], texts: [Text]) -> Bool {
  if chain.last() is some(:truncation(width)) {
    any text in texts { text.char_count() == width }
  }
}

spec fn has_chain(families: [Family], steps: [Step]) -> Bool {
  any family in families {
    any chain in family.chains { chain.steps == steps }
  }
}

// Whether the families have only chains of useful steps, and all that could end at a target.
pub spec fn are_all_chains(families: [Family], useful: Set<Step>, targets: [Text]) -> Bool {
  (every family in families {
    every chain in family.chains { is_useful_chain(chain.steps, useful) }
  })
    and every chain: List<Step> {
      if is_useful_chain(chain, useful) and ends_at_a_length(chain, targets) {
        has_chain(families, chain)
      }
    }
}

// Returns every chain of useful steps that could end at one of the targets.
pub fn families_for(useful: Set<Step>, targets: [Text], scope: Scope) -> List<Family> {
  proved require every step in useful { scope.has(step) }
  claim never panics
  claim are_all_chains(result, useful, targets)

  steps = uncut_steps_among(useful, scope)
  cuts = widths_among(useful)
  lengths = lengths_of(targets)
  families = families_of(steps, cuts, lengths)
  proof makes_all_chains(families, steps, cuts, lengths, useful, targets)
  families
}

fn widths_among(useful: Set<Step>) -> List<Width> {
  claim every width: Width { result.has(width) == useful.has(:truncation(width)) }

  useful.filter_map(step => if step is :truncation(width) { width } else { none }).sorted()
}

// Returns every chain that can be made of the steps and one of the cuts, unless it ends by cutting
// to a length that no text has.
fn families_of(steps: [Step], cuts: [Width], lengths: Set<Width>) -> List<Family> {
  claim never panics
  claim every family in result { is_made_of(family, steps, cuts) }
  claim every chain: List<Step> {
    if is_chain_of(chain, steps, cuts) and ends_well(chain, lengths) { has_chain(result, chain) }
  }

  var families = List<Family>()
  conversions = Frozen.of(at_most_one(steps, :date_conversion))
  fronts = fronts_of(steps)
  for done, front in fronts {
    invariant every each in fronts[..done] {
      has_every_cut(families, each, conversions.value, cuts, lengths)
    }

    more = with_each_cut(front, conversions, cuts, lengths)
    prove every family in more {
      every chain in family.chains {
        every each in conversions.value {
          if is_cut_from(chain.steps, front + each, cuts) { is_chain_of(chain.steps, steps, cuts) }
        }
      }
    }

    families += more
  }

  prove every chain: List<Step> {
    if is_chain_of(chain, steps, cuts) and ends_well(chain, lengths) { has_chain(families, chain) }
  } by {
    splits_by_kind(chain, steps, cuts)
    prove fronts.has(front_of(chain)) and conversions.has(of_kind(chain, :date_conversion))
  }

  families
}

// Returns the ways to choose the steps that come before a date conversion.
fn fronts_of(steps: [Step]) -> List<List<Step>> {
  claim every front in result { is_front(front, steps) }
  claim every chain: List<Step> {
    if has_choices(chain, steps) { result.has(front_of(chain)) }
  }

  roundings = at_most_one(steps, :rounding)
  zero_losses = at_most_one(steps, :lost_zeros)
  floats = at_most_one(steps, :float_conversion)
  prove every chain: List<Step> {
    if has_choices(chain, steps) {
      roundings.has(of_kind(chain, :rounding))
        and zero_losses.has(of_kind(chain, :lost_zeros))
        and floats.has(of_kind(chain, :float_conversion))
    }
  }

  followed_by(followed_by(roundings, zero_losses), floats)
}

// Returns each of the first choices with each of the second after it.
fn followed_by(first: [List<Step>], second: [List<Step>]) -> List<List<Step>> {
  claim every a in first {
    every b in second { result.has(a + b) }
  }

  claim every both in result {
    any a in first {
      any b in second { both == a + b }
    }
  }

  first.flat_map(a => second.map(b => copy a + b))
}

// Returns the family that isn't cut, and then for each width, the one that's cut last, if that's
// one of the lengths, and the one that's cut first.
fn with_each_cut(
  front: [Step],
  conversions: Frozen<List<Choice>>,
  cuts: [Width],
  lengths: Set<Width>,
) -> List<Family> {
  proved require front.size <= 3, conversions.value.size >= 1
  proved require every choice in conversions.value { is_date_choice(choice) }
  claim has_every_cut(result, front, conversions.value, cuts, lengths)
  claim every family in result {
    every chain in family.chains {
      any each in conversions.value { is_cut_from(chain.steps, front + each, cuts) }
    }
  }

  var families: List<Family> = [Family.new(front, conversions, [])]
  for width in cuts {
    cut = [Step.truncation(width)]
    if lengths.has(width) { families.push(Family.new(front, conversions, cut)) }
    families.push(Family.new(cut + front, conversions, []))
  }

  families
}

// Returns the ways to take no step of this kind, or one.
fn at_most_one(steps: [Step], kind: Kind) -> List<List<Step>> {
  claim result.has([]) and every step in steps { step.kind() != kind or result.has([step]) }
  claim every choice in result {
    choice.size <= 1 and every step in choice { steps.has(step) and step.kind() == kind }
  }

  var choices: List<List<Step>> = [[]]
  for step in steps {
    if step.kind() == kind { choices.push([step]) }
  }

  choices
}
