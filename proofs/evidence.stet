// Why the rounds and leaving out the redundant chains come to what acceptance.stet says.

part of evidence

proof fn has_no_repeats(clues: [Clue]) {
  require texts_of(clues).all_distinct(text => text)
  claim clues.all_distinct(clue => clue.text)
}

spec fn is_explained(text: Text, families: [Family], known: [Text]) -> Bool {
  any family in families {
    any chain in family.chains { can_explain(chain.steps, known, text) }
  }
}

// No chain explains a clue that has no suspects, so those don't affect a score.
proof fn scores_by_misses(chain: Chain, known: [Text], clues: [Clue]) {
  require every clue in clues { has_suspects(clue, chain, known) }

  spec hopeful = clues.filter(clue => not clue.suspects.is_empty())
  claim score(chain.steps, known, texts_of(clues)) == hopeful.size - misses(chain, known, hopeful)

  if clues.last() is some(last) {
    front = clues[..clues.size - 1]
    scores_by_misses(chain, known, front)
  }
}

proof fn stand_in_scores(chain: Chain, steps: [Step], known: [Text], texts: [Text], left: [Text]) {
  require stands_for(chain, steps, known, texts), every text in left { texts.has(text) }
  claim score(steps, known, left) <= score(chain.steps, known, left)

  if left.size > 0 {
    stand_in_scores(chain, steps, known, texts, left[..left.size - 1])
  }
}

// Whether the findings are complete, and are for this column.
spec fn is_search_of(findings: Findings, column: Column) -> Bool {
  findings.scope.texts == column.texts
    and findings.scope.kinds == column.kinds
    and findings.is_complete(column.known)
}

// Whether the families are the round's best chains, or can stand in for them.
spec fn are_the_best(column: Column, left: [Text], min_score: Int, best: [Family]) -> Bool {
  (every family in best {
    every chain in family.chains { column.is_best(chain.steps, left, min_score) }
  })
    and every steps: List<Step> {
      if column.is_best(steps, left, min_score) {
        has_stand_in(steps, best, column.known, column.texts)
      }
    }
}

// The best of the families' chains are the best of all that are tried.
proof fn finds_the_best(
  column: Column,
  findings: Findings,
  left: [Clue],
  min_score: Int,
  best: [Family],
) {
  spec known = column.known
  spec families = findings.families
  spec lossy_min_score = column.lossy_min_score(left.size)
  spec hopeful = left.filter(clue => not clue.suspects.is_empty())

  require is_search_of(findings, column)
  require every clue in left { findings.traces.clues.has(clue) }
  require every winner in best { is_part_of(winner, families) }
  require every family in families {
    every chain in family.chains {
      is_among(chain, best) == leads(chain, families, known, hopeful, min_score, lossy_min_score)
    }
  }

  claim are_the_best(column, texts_of(left), min_score, best)

  texts = texts_of(left)
  has_texts(findings.traces.clues, left)
  prove every family in families {
    every chain in family.chains {
      column.is_best(chain.steps, texts, min_score)
        == leads(chain, families, known, hopeful, min_score, lossy_min_score)
    }
  } by {
    leader_is_best(column, findings, left, min_score, chain)
  }

  prove every steps: List<Step> {
    every family in families {
      every chain in family.chains {
        if column.is_best(steps, texts, min_score)
            and stands_for(chain, steps, known, column.texts) {
          column.is_best(chain.steps, texts, min_score)
        }
      }
    }
  } by {
    stand_in_scores(chain, steps, known, column.texts, texts)
  }
}

proof fn has_texts(clues: [Clue], part: [Clue]) {
  require every clue in part { clues.has(clue) }
  claim every text in texts_of(part) { texts_of(clues).has(text) }
}

proof fn leader_is_best(
  column: Column,
  findings: Findings,
  left: [Clue],
  min_score: Int,
  chain: Chain,
) {
  spec known = column.known
  spec families = findings.families
  spec lossy_min_score = column.lossy_min_score(left.size)
  spec hopeful = left.filter(clue => not clue.suspects.is_empty())

  require is_search_of(findings, column), is_among(chain, families)
  require every clue in left { findings.traces.clues.has(clue) }

  claim column.is_best(chain.steps, texts_of(left), min_score)
    == leads(chain, families, known, hopeful, min_score, lossy_min_score)

  texts = texts_of(left)
  has_texts(findings.traces.clues, left)
  scores_by_misses(chain, known, left)
  prove every family in families {
    every other in family.chains {
      column.tries(other.steps)
        and score(other.steps, known, texts) == hopeful.size - misses(other, known, hopeful)
    }
  } by {
    scores_by_misses(other, known, left)
  }

  if leads(chain, families, known, hopeful, min_score, lossy_min_score) {
    prove every steps: List<Step> {
      every family in families {
        every other in family.chains {
          if stands_for(other, steps, known, column.texts)
              and column.supports(steps, texts, min_score) {
            score(steps, known, texts) <= score(chain.steps, known, texts)
          }
        }
      }
    } by {
      stand_in_scores(other, steps, known, column.texts, texts)
    }
  }
}

// Whether the accepted families, and the rounds that are still to come, make up just what the rules
// accept.
spec fn is_under_way(
  column: Column,
  findings: Findings,
  accepted: [Family],
  left: [Clue],
  min_score: Int,
) -> Bool {
  known = column.known
  min_score >= 1
    and (every clue in left { findings.traces.clues.has(clue) })
    and is_among(Chain {}, accepted)
    and (every family in accepted { is_part_of(family, findings.families) })
    and (every family in accepted {
      every chain in family.chains { column.accepts(chain.steps) }
    })
    and (every clue in left {
      is_explained(clue.text, accepted, known) == known.has(clue.text)
    })
    and (every steps: List<Step> {
      if column.wins(steps, texts_of(left), min_score) { column.accepts(steps) }
    })
    and every steps: List<Step> {
      if column.accepts(steps) {
        column.wins(steps, texts_of(left), min_score)
          or has_stand_in(steps, accepted, known, column.texts)
      }
    }
}

// What the search found of its own families goes for any part of them.
proof fn parts_are_found(column: Column, findings: Findings, parts: [Family], clues: [Clue]) {
  require is_search_of(findings, column)
  require every part in parts { is_part_of(part, findings.families) }
  require is_indexed(findings.families, clues, column.known)
  claim is_indexed(parts, clues, column.known)
  claim every part in parts {
    every chain in part.chains { column.tries(chain.steps) }
  }
}

proof fn first_round(column: Column, findings: Findings, accepted: [Family]) {
  require is_search_of(findings, column)
  require accepted.size == 1, accepted[0].chains == [Chain {}]
  require every id in column.known { id.size <= Size.max_items() }
  claim is_under_way(column, findings, accepted, findings.traces.clues, 1)

  prove every clue in findings.traces.clues {
    is_explained(clue.text, accepted, column.known) == column.known.has(clue.text)
  } by {
    prove can_explain([], column.known, clue.text) == column.known.has(clue.text)
  }
}

proof fn nothing_more_wins(column: Column, left: [Clue], min_score: Int) {
  require are_the_best(column, texts_of(left), min_score, [])
  claim every steps: List<Step> { not column.wins(steps, texts_of(left), min_score) }

  texts = texts_of(left)
  prove every steps: List<Step> { not column.is_best(steps, texts, min_score) }
}

// Once no chain can win, the accepted families fit all that the rules allow.
proof fn last_round(
  column: Column,
  findings: Findings,
  accepted: [Family],
  left: [Clue],
  min_score: Int,
) {
  require is_under_way(column, findings, accepted, left, min_score)
  require every steps: List<Step> { not column.wins(steps, texts_of(left), min_score) }
  claim every id in column.known {
    every text in column.texts {
      if column.allows(id, text) {
        any family in accepted { fits(id, family.chains, text) }
      }
    }
  }
}

proof fn filters_texts(clues: [Clue], keep_clue: fn(Clue) -> Bool, keep_text: fn(Text) -> Bool) {
  require every clue in clues { keep_clue(clue) == keep_text(clue.text) }
  claim texts_of(clues.filter(keep_clue)) == texts_of(clues).filter(keep_text)

  if clues.last() is some(last) {
    front = clues[..clues.size - 1]
    filters_texts(front, keep_clue, keep_text)
  }
}

proof fn best_settle(column: Column, left: [Text], min_score: Int, best: [Family], text: Text) {
  require best.size > 0, are_the_best(column, left, min_score, best), column.texts.has(text)
  claim column.settles(text, left, min_score)
    == (column.known.has(text) or is_explained(text, best, column.known))
}

proof fn next_round(
  column: Column,
  findings: Findings,
  earlier: [Family],
  left: [Clue],
  min_score: Int,
  best: [Family],
  accepted: [Family],
  rest: [Clue],
) {
  spec known = column.known
  spec texts = texts_of(left)
  spec next_score = acceptance.further_min_score(column.support, rest.size)

  require is_search_of(findings, column)
  require is_under_way(column, findings, earlier, left, min_score)
  require best.size > 0, are_the_best(column, texts_of(left), min_score, best)
  require every winner in best { is_part_of(winner, findings.families) }
  require every family in accepted { earlier.has(family) or best.has(family) }
  require every family in earlier + best { accepted.has(family) }
  require rest == left.filter(clue => not is_explained(clue.text, accepted, known))

  claim rest.size < left.size
  claim is_under_way(column, findings, accepted, rest, next_score)
  claim every steps: List<Step> {
    column.wins(steps, texts, min_score)
      == (column.is_best(steps, texts, min_score) or column.wins(steps, texts_of(rest), next_score))
  }

  winner = best[0].chains[0]
  has_texts(findings.traces.clues, left)
  prove every clue in left {
    column.settles(clue.text, texts, min_score) == is_explained(clue.text, accepted, known)
  } by {
    best_settle(column, texts, min_score, best, clue.text)
  }

  prove column.is_best(winner.steps, texts, min_score)
  filters_texts(
    left,
    clue => not is_explained(clue.text, accepted, known),
    text => not column.settles(text, texts, min_score),
  )
  prove any text in texts { can_explain(winner.steps, known, text) }
  prove every steps: List<Step> {
    column.wins(steps, texts, min_score)
      == (column.is_best(steps, texts, min_score) or column.wins(steps, texts_of(rest), next_score))
  }

  prove every clue in rest {
    not is_explained(clue.text, accepted, known) and not known.has(clue.text)
  }

  prove every steps: List<Step> {
    if has_stand_in(steps, earlier, known, column.texts)
        or has_stand_in(steps, best, known, column.texts) {
      has_stand_in(steps, accepted, known, column.texts)
    }
  }
}

proof fn kept_are_enough(column: Column, accepted: [Family], clues: [Clue], kept: [Chain]) {
  require every chain in kept { is_among(chain, accepted) }
  require every id in column.known { id.size <= Size.max_items() }
  require every family in accepted {
    every chain in family.chains { column.tries(chain.steps) and column.accepts(chain.steps) }
  }

  require every id in column.known {
    every text in texts_of(clues) {
      if id != text and column.allows(id, text) {
        any family in accepted { fits(id, family.chains, text) }
      }
    }
  }

  require every clue in clues {
    every id in column.known {
      if id != clue.text and any family in accepted { fits(id, family.chains, clue.text) } {
        fits(id, kept, clue.text)
      }
    }
  }

  claim are_enough_for([Chain {}] + kept, column, texts_of(clues))
}

// Whether each round is as it says, and has any chain that the rules accept and that's still to
// win.
spec fn are_rounds_so_far(
  rounds: [Round],
  column: Column,
  findings: Findings,
  left: [Clue],
  min_score: Int,
) -> Bool {
  opaque
  (every round in rounds { round.is_true_of(column, findings.traces.clues) })
    and every steps: List<Step> {
      if column.accepts(steps) and not column.wins(steps, texts_of(left), min_score) {
        steps.is_empty() or any round in rounds { round.is_won_by(steps, column) }
      }
    }
}

// The round's best chains are those that score as much as one of its winners.
proof fn notes_the_round(
  column: Column,
  findings: Findings,
  left: [Clue],
  min_score: Int,
  winner: Chain,
  round: Round,
) {
  spec texts = texts_of(left)

  require min_score >= 1, column.is_best(winner.steps, texts, min_score)
  require round.texts == texts, round.positions == left.map(clue => clue.position)
  require round.score == score(winner.steps, column.known, texts)
  require round.lossy_min_score == column.lossy_min_score(left.size)
  require texts.all_distinct(text => text)
  require every clue in left { findings.traces.clues.get(clue.position) == clue }
  require every steps: List<Step> {
    if column.wins(steps, texts, min_score) { column.accepts(steps) }
  }

  claim round.is_true_of(column, findings.traces.clues)
  claim every steps: List<Step> {
    column.is_best(steps, texts, min_score) == round.is_won_by(steps, column)
  }
}

proof fn one_more_round(
  column: Column,
  findings: Findings,
  earlier: [Round],
  left: [Clue],
  min_score: Int,
  best: [Family],
  round: Round,
  rest: [Clue],
  next_score: Int,
) {
  spec known = column.known
  spec texts = texts_of(left)
  spec hopeful = left.filter(clue => not clue.suspects.is_empty())

  require are_rounds_so_far(earlier, column, findings, left, min_score)
  require min_score >= 1, best.size > 0, are_the_best(column, texts, min_score, best)
  require is_indexed(best, left, known)
  require round.texts == texts, round.positions == left.map(clue => clue.position)
  require round.score == hopeful.size - misses(best[0].chains[0], known, hopeful)
  require round.lossy_min_score == column.lossy_min_score(left.size)
  require left.all_distinct(clue => clue.text)
  require every clue in left { findings.traces.clues.get(clue.position) == clue }
  require every steps: List<Step> {
    if column.wins(steps, texts, min_score) { column.accepts(steps) }
  }

  require every steps: List<Step> {
    column.wins(steps, texts, min_score)
      == (column.is_best(steps, texts, min_score) or column.wins(steps, texts_of(rest), next_score))
  }

  claim are_rounds_so_far(earlier + [round], column, findings, rest, next_score)

  scores_by_misses(best[0].chains[0], known, left)
  notes_the_round(column, findings, left, min_score, best[0].chains[0], round)
}
