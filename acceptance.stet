// README.md's rules for accepting chains, for claims to refer to. They weigh every chain that's
// tried against every identifier, and know nothing of the code's shortcuts.

import ./damage { Kind, Step, after_steps }
import ./dates
import ./evidence { Support }
import ./numbers

// Where a kind of step comes in a chain.
pub spec fn place(kind: Kind, is_cut_first: Bool) -> Int {
  match kind {
    :rounding => 1
    :lost_zeros => 2
    :float_conversion => 3
    :date_conversion => 4
    :truncation => if is_cut_first { 0 } else { 5 }
  }
}

pub spec fn is_in_order(steps: [Step], is_cut_first: Bool) -> Bool {
  every i in 0..steps.size {
    every j in 0..i {
      place(steps[j].kind(), is_cut_first) < place(steps[i].kind(), is_cut_first)
    }
  }
}

pub spec fn is_short_chain(steps: [Step]) -> Bool {
  is_in_order(steps, true) or is_in_order(steps, false)
}

// Whether these steps are one of the chains that are tried.
pub spec fn is_tried(steps: [Step], records: [Text], kinds: [Kind]) -> Bool {
  is_short_chain(steps)
    and every step in steps { kinds.has(step.kind()) and is_worth_trying(step, records) }
}

pub spec fn is_worth_trying(step: Step, records: [Text]) -> Bool {
  match step {
    :rounding(rounding, _) => numbers.is_worth_trying(rounding, records)
    :date_conversion(conversion) => dates.is_worth_trying(conversion, records)
    :float_conversion(style) => style.is_worth_trying(records)
    :lost_zeros | :truncation(_) => true
  }
}

// The arguments of one call, with each of the records' texts once.
pub data Column { known: List<Text>, texts: List<Text>, kinds: List<Kind>, support: Support }

// Whether the steps turn some known identifier into the text.
pub spec fn can_explain(steps: [Step], known: [Text], text: Str) -> Bool {
  // Every real text is within that size, but one in a proof needn't be.
  any id in known {
    id.size <= Size.max_items() and after_steps(steps, id) == text
  }
}

pub spec fn score(steps: [Step], known: [Text], texts: [Text]) -> Int {
  texts.count(text => can_explain(steps, known, text))
}

pub spec fn Column.tries(self, steps: [Step]) -> Bool { is_tried(steps, @texts, @kinds) }

// Whether the chain has a truncation or a rounding step.
pub spec fn is_lossy(steps: [Step]) -> Bool {
  any step in steps { step is :truncation(_) | :rounding(_, _) }
}

// What a lossy chain has to score as well: one for every 50 of the column's texts, rounded up, as
// far as the cap. That doesn't apply in the first round, the only one with all the texts left.
pub spec fn Column.lossy_min_score(self, texts_left: Int) -> Int {
  if texts_left == @texts.size { 0 } else { min((@texts.size + 49) / 50, @support.lossy_cap) }
}

// Whether the chain explains enough of the texts that are left to take part in the round.
pub spec fn Column.supports(self, steps: [Step], left: [Text], min_score: Int) -> Bool {
  score(steps, @known, left) >= min_score
    and if is_lossy(steps) { score(steps, @known, left) >= @lossy_min_score(left.size) }
}

// Whether the chain has its support, and no other that has its own explains more.
pub spec fn Column.is_best(self, steps: [Step], left: [Text], min_score: Int) -> Bool {
  opaque
  @tries(steps) and @supports(steps, left, min_score) and every other: List<Step> {
    if @tries(other) and @supports(other, left, min_score) {
      score(other, @known, left) <= score(steps, @known, left)
    }
  }
}

// Whether the round has a best chain, and the text fits such a chain or is undamaged.
pub spec fn Column.settles(self, text: Text, left: [Text], min_score: Int) -> Bool {
  opaque
  any steps: List<Step> {
    @is_best(steps, left, min_score) and (can_explain(steps, @known, text) or @known.has(text))
  }
}

// The lowest score that meets both `min_texts` and `min_percent`.
pub spec fn further_min_score(support: Support, texts_left: Int) -> Int {
  max(support.min_texts, (texts_left * support.min_percent + 99) / 100)
}

// Whether the chain is one of the best in this round, or in a later one.
pub spec fn Column.wins(self, steps: [Step], left: [Text], min_score: Int) -> Bool {
  decreases left.size

  rest = left.filter(text => not @settles(text, left, min_score))
  @is_best(steps, left, min_score)
    or (rest.size < left.size and @wins(steps, rest, further_min_score(@support, rest.size)))
}

// Whether the rules accept the chain, before any is left out as redundant.
pub spec fn Column.accepts(self, steps: [Step]) -> Bool {
  steps.is_empty() or @wins(steps, @texts, 1)
}

// Whether a chain that the rules accept turns the identifier into the text.
pub spec fn Column.allows(self, id: Str, text: Str) -> Bool {
  any steps: List<Step> { @accepts(steps) and after_steps(steps, id) == text }
}

// Whether a chain that's tried could have made the whole column, and this text from this
// identifier.
pub spec fn Column.could_be_one_trip(self, id: Str, text: Str) -> Bool {
  opaque
  any steps: List<Step> {
    @tries(steps)
      and (every each in @texts { can_explain(steps, @known, each) })
      and after_steps(steps, id) == text
  }
}

// No chain can beat one that explains everything.
pub proof fn one_trip_is_allowed(column: Column, id: Text, text: Text) {
  about column.could_be_one_trip(id, text)
  claim if column.could_be_one_trip(id, text) and column.texts.has(text) { column.allows(id, text) }

  prove every steps: List<Step> {
    if column.texts.has(text)
        and column.tries(steps)
        and every each in column.texts { can_explain(steps, column.known, each) } {
      column.accepts(steps)
    }
  } by {
    // Its score is the highest that there can be.
    prove score(steps, column.known, column.texts) == column.texts.size

    // So it wins the first round.
    prove column.is_best(steps, column.texts, 1)
  }
}

// Whether the chain cuts or rounds, didn't win the first round, and fits too few of the texts which
// that round left to be told from placeholders.
pub spec fn Column.rests_on_strays(self, steps: [Step]) -> Bool {
  opaque
  fitted = score(steps, @known, @texts.filter(text => not @settles(text, @texts, 1)))
  is_lossy(steps)
    and not @is_best(steps, @texts, 1)
    and fitted * 50 < @texts.size
    and fitted < @support.lossy_cap
}

pub proof fn strays_bring_in_nothing(column: Column, steps: [Step]) {
  require column.accepts(steps)
  claim not column.rests_on_strays(steps)

  rest = column.texts.filter(text => not column.settles(text, column.texts, 1))
  if rest.size < column.texts.size {
    later_winner_has_support(column, steps, rest, further_min_score(column.support, rest.size))
  }
}

// A chain explains no fewer of these texts than of those that are left when it wins.
proof fn later_winner_has_support(column: Column, steps: [Step], left: [Text], min_score: Int) {
  decreases left.size
  require left.size < column.texts.size
  claim if is_lossy(steps) and column.wins(steps, left, min_score) {
    score(steps, column.known, left) >= column.lossy_min_score(left.size)
  }

  rest = left.filter(text => not column.settles(text, left, min_score))
  if rest.size < left.size {
    later_winner_has_support(column, steps, rest, further_min_score(column.support, rest.size))
  }
}
