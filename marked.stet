// Finds the accepted chains that lead to a marked row's text. The report may list none of them,
// and they may have a step that the search left out, because it leads to no other row.

part of evidence

// Returns enough of the accepted chains to show all that they change into one of the marked texts.
pub fn chains_for_marked(
  known: [Text],
  findings: Findings,
  rounds: [Round],
  marked: [Text],
  support: ProofOnly<Support>,
) -> List<Chain> {
  spec column = Column { known, texts: findings.scope.texts, kinds: findings.scope.kinds, support }
  proved require findings.is_traced(known), are_all_rounds_of(rounds, column, findings.traces.clues)
  proved require marked.all_distinct(text => text)
  claim never panics except ["deep recursion"]
  claim terminates
  claim are_enough_for([Chain {}] + result, column, marked)

  if marked.is_empty() { return [] }
  losing = losing_steps(known, findings, rounds)
  MarkedFindings { clues, families } = findings.search_with_marked(known, marked, losing)
  proof winners_have_stand_ins(column, findings, rounds, losing, families, marked)
  if clues.all(clue => clue.suspects.is_empty()) {
    proof nothing_fits(column, rounds, families, clues)
    return []
  }

  var winners = List<Family>()
  for done, round in rounds {
    // Every chain that wins one of the rounds so far is among them.
    invariant are_winners(winners, families, column, rounds[..done])

    tied = round.winners_among(families, known, findings, support)
    proof more_winners(
      winners,
      tied,
      families,
      column,
      findings.traces.clues,
      rounds[..done],
      round,
    )
    winners += tied
  }

  proof winners_fit_all(column, rounds, families, winners, clues)
  kept = without_redundant(known, clues, winners)
  proof kept_are_enough(column, winners, clues, kept)
  kept
}

// Returns the round's clues, without those that no chain explains.
fn Round.hopeful_clues(self, known: [Text], findings: Findings) -> List<Clue> {
  proved require @is_over(findings.traces.clues), findings.is_traced(known)
  claim never panics
  claim @is_scored_by(result, known, findings)

  left = @positions.map(at => findings.traces.clues[at])
  proof hopeful_decide(self, left, known, findings)
  left.filter(clue => not clue.suspects.is_empty())
}

// Returns the families' chains that win the round, in the order that they'd be listed.
fn Round.winners_among(
  self,
  families: [Family],
  known: [Text],
  findings: Findings,
  support: ProofOnly<Support>,
) -> List<Family> {
  spec column = Column { known, texts: findings.scope.texts, kinds: findings.scope.kinds, support }
  proved require @is_true_of(column, findings.traces.clues), findings.is_traced(known)
  proved require is_indexed(families, findings.traces.clues, known)
  proved require is_routed(families, findings.traces.clues, findings.traces.routes, known)
  proved require every family in families {
    every chain in family.chains { column.tries(chain.steps) }
  }

  claim never panics
  claim every winner in result { is_part_of(winner, families) }
  claim every family in families {
    every chain in family.chains { is_among(chain, result) == @is_won_by(chain.steps, column) }
  }

  // No chain that has its support can beat the round's score, so those that reach it are the best.
  clues = @hopeful_clues(known, findings)
  tied = best_chains(known, clues, families, findings.traces.routes, @score, @lossy_min_score)
  in_listing_order(tied.families)
}

// Returns some cuts and roundings that no winner of any round has. A cut can make a short text of
// nearly any identifier, so without this, every step that could come before it would be weighed.
fn losing_steps(known: [Text], findings: Findings, rounds: [Round]) -> Set<Step> {
  proved require findings.is_traced(known),
    every round in rounds { round.is_over(findings.traces.clues) }
  claim never panics
  claim every step in result {
    every round in rounds { round.is_lost_with(step, known, findings) }
  }

  var losing = steps_to_doubt(findings.scope.texts, findings.scope.kinds)
  for round in rounds { losing = round.losers_among(losing, known, findings) }

  Set.of(losing)
}

// Returns those of the steps that plainly keep a chain from winning the round.
fn Round.losers_among(self, steps: [Step], known: [Text], findings: Findings) -> List<Step> {
  proved require @is_over(findings.traces.clues), findings.is_traced(known)
  claim never panics
  claim every step in result { steps.has(step) and @is_lost_with(step, known, findings) }

  clues = @hopeful_clues(known, findings)
  var losers = List<Step>()
  for step in steps {
    if misses_over(clues.size - @score, step, known, clues, findings.traces.routes) {
      proof barred_step_loses(self, step, known, findings, clues)
      losers.push(step)
    }
  }

  losers
}

// Each of these may take a pass over the texts, so the cuts stop at their median length.
fn steps_to_doubt(texts: [Text], kinds: [Kind]) -> List<Step> {
  claim never panics

  var steps = List<Step>()
  if kinds.has(:rounding) { steps += tracing.roundings_for(texts) }
  if kinds.has(:truncation) and not texts.is_empty() {
    median = texts.map(text => text.size).sorted()[texts.size / 2]
    for width in 1..=median { steps.push(:truncation(width)) }
  }

  steps
}
