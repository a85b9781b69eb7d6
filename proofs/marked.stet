// Why the marked rows are shown all that fits them.

part of evidence

// Whether a chain's misses among these clues give its score in the round.
spec fn Round.is_scored_by(self, hopeful: [Clue], known: [Text], findings: Findings) -> Bool {
  (every clue in hopeful { findings.traces.clues.has(clue) })
    and hopeful.all_distinct(clue => clue.text)
    and every chain: Chain {
      if is_tried(chain.steps, findings.scope.texts, findings.scope.kinds) {
        score(chain.steps, known, @texts) == hopeful.size - misses(chain, known, hopeful)
      }
    }
}

proof fn hopeful_decide(round: Round, left: [Clue], known: [Text], findings: Findings) {
  require round.is_over(findings.traces.clues), findings.is_traced(known)
  require left.size == round.positions.size
  require every i, at in round.positions { findings.traces.clues.get(at) == left[i] }

  spec hopeful = left.filter(clue => not clue.suspects.is_empty())
  claim round.is_scored_by(hopeful, known, findings)

  prove texts_of(left) == round.texts
  prove every chain: Chain {
    if is_tried(chain.steps, findings.scope.texts, findings.scope.kinds) {
      score(chain.steps, known, round.texts) == hopeful.size - misses(chain, known, hopeful)
    }
  } by {
    scores_by_misses(chain, known, left)
  }
}

// Whether every chain that's tried and has the step falls short of the round's score.
spec fn Round.is_lost_with(self, step: Step, known: [Text], findings: Findings) -> Bool {
  opaque
  every steps: List<Step> {
    if is_tried(steps, findings.scope.texts, findings.scope.kinds) and steps.has(step) {
      score(steps, known, @texts) < @score
    }
  }
}

proof fn barred_step_loses(
  round: Round,
  step: Step,
  known: [Text],
  findings: Findings,
  clues: [Clue],
) {
  require findings.is_traced(known), round.is_scored_by(clues, known, findings)
  require costs_over(clues.size - round.score, step, known, clues, findings.traces.routes)
  claim round.is_lost_with(step, known, findings)

  prove every steps: List<Step> {
    if is_tried(steps, findings.scope.texts, findings.scope.kinds) and steps.has(step) {
      score(steps, known, round.texts) < round.score
    }
  } by {
    chain = Chain { steps }
    prove findings.scope.tries(chain.steps)
    prove has_suspects_and_routes(chain, known, clues, findings.traces.routes)
  }
}

// Whether each accepted chain has a stand-in for the marked texts, which wins one of the rounds.
spec fn have_stand_ins(
  column: Column,
  rounds: [Round],
  families: [Family],
  marked: [Text],
) -> Bool {
  every steps: List<Step> {
    if column.accepts(steps) and not steps.is_empty() {
      any family in families {
        any chain in family.chains {
          stands_for(chain, steps, column.known, marked)
            and any round in rounds { round.is_won_by(chain.steps, column) }
        }
      }
    }
  }
}

proof fn stand_in_wins(
  column: Column,
  clues: [Clue],
  round: Round,
  steps: [Step],
  chain: Chain,
  marked: [Text],
) {
  require round.is_over(clues), texts_of(clues) == column.texts
  require round.is_won_by(steps, column), column.tries(chain.steps)
  require stands_for(chain, steps, column.known, column.texts + marked)
  claim round.is_won_by(chain.steps, column)
  claim stands_for(chain, steps, column.known, marked)
}

// A round's winner has no losing step, so the search has kept a stand-in for it.
proof fn winners_have_stand_ins(
  column: Column,
  findings: Findings,
  rounds: [Round],
  losing: Set<Step>,
  families: [Family],
  marked: [Text],
) {
  require column.texts == findings.scope.texts, column.kinds == findings.scope.kinds
  require texts_of(findings.traces.clues) == column.texts,
    are_all_rounds_of(rounds, column, findings.traces.clues)
  require every step in losing {
    every round in rounds { round.is_lost_with(step, column.known, findings) }
  }

  require every family in families {
    every chain in family.chains { column.tries(chain.steps) }
  }

  require every steps: List<Step> {
    if column.tries(steps) and every step in steps { not losing.has(step) } {
      has_stand_in(steps, families, column.known, column.texts + marked)
    }
  }

  claim have_stand_ins(column, rounds, families, marked)

  // A winner has a stand-in.
  prove every steps: List<Step> {
    every round in rounds {
      if round.is_won_by(steps, column) {
        has_stand_in(steps, families, column.known, column.texts + marked)
      }
    }
  } by {
    // None of its steps was ruled out of the search.
    prove every step in steps { not round.is_lost_with(step, column.known, findings) }
  }

  // And that scores at least as much, so it wins too.
  prove every steps: List<Step> {
    every round in rounds {
      every family in families {
        every chain in family.chains {
          if round.is_won_by(steps, column)
              and stands_for(chain, steps, column.known, column.texts + marked) {
            round.is_won_by(chain.steps, column) and stands_for(chain, steps, column.known, marked)
          }
        }
      }
    }
  } by {
    stand_in_wins(column, findings.traces.clues, round, steps, chain, marked)
  }
}

// Whether the winners are accepted, and have each of the families' chains that wins a round.
spec fn are_winners(
  winners: [Family],
  families: [Family],
  column: Column,
  rounds: [Round],
) -> Bool {
  opaque
  (every winner in winners {
    is_part_of(winner, families)
      and every chain in winner.chains { column.tries(chain.steps) and column.accepts(chain.steps) }
  })
    and every family in families {
      every chain in family.chains {
        every round in rounds {
          if round.is_won_by(chain.steps, column) { is_among(chain, winners) }
        }
      }
    }
}

proof fn more_winners(
  winners: [Family],
  tied: [Family],
  families: [Family],
  column: Column,
  clues: [Clue],
  earlier: [Round],
  round: Round,
) {
  require are_winners(winners, families, column, earlier), round.is_true_of(column, clues)
  require every winner in tied { is_part_of(winner, families) }
  require every family in families {
    every chain in family.chains {
      is_among(chain, tied) == round.is_won_by(chain.steps, column)
    }
  }

  claim are_winners(winners + tied, families, column, earlier + [round])

  prove every winner in tied {
    every chain in winner.chains { round.is_won_by(chain.steps, column) }
  }
}

proof fn winners_fit_all(
  column: Column,
  rounds: [Round],
  families: [Family],
  winners: [Family],
  clues: [Clue],
) {
  require have_stand_ins(column, rounds, families, texts_of(clues))
  require are_winners(winners, families, column, rounds), is_indexed(families, clues, column.known)
  require every id in column.known { id.size <= Size.max_items() }
  claim is_indexed(winners, clues, column.known)
  claim every winner in winners {
    every chain in winner.chains { column.tries(chain.steps) and column.accepts(chain.steps) }
  }

  claim every id in column.known {
    every text in texts_of(clues) {
      if id != text and column.allows(id, text) {
        any family in winners { fits(id, family.chains, text) }
      }
    }
  }

  prove every steps: List<Step> {
    if column.accepts(steps) and not steps.is_empty() {
      has_stand_in(steps, winners, column.known, texts_of(clues))
    }
  }
}

// No accepted chain changes anything into a clue that has no suspects.
proof fn nothing_fits(column: Column, rounds: [Round], families: [Family], clues: [Clue]) {
  require have_stand_ins(column, rounds, families, texts_of(clues))
  require is_indexed(families, clues, column.known),
    every clue in clues { clue.suspects.is_empty() }
  require every id in column.known { id.size <= Size.max_items() }
  claim are_enough_for([Chain {}], column, texts_of(clues))

  prove every family in families {
    every chain in family.chains {
      every clue in clues {
        every id in column.known { after_steps(chain.steps, id) != clue.text }
      }
    }
  }
}
