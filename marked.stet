// Finds the accepted chains that lead to a marked row's text. The report may list none of them,
// and they may have a step that the search left out, because it leads to no other row.

part of evidence

// Returns enough of the accepted chains to show all that they change into one of the marked texts.
pub fn chains_for_marked(
  known: [Text],
  findings: Findings,
  rounds: [Round],
  marked: [Text],
  support: ProofOnly<Support>,
) -> List<Chain> {
  spec column = Column { known, texts: findings.scope.texts, kinds: findings.scope.kinds, support }
  proved require findings.is_traced(known), decide(rounds, column, findings.clues)
  proved require marked.all_distinct(text => text)
  claim never panics except ["deep recursion"]
  claim terminates
  claim show_all([Chain {}] + result, column, marked)

  if marked.is_empty() or rounds.is_empty() { return [] }
  (clues, families) = findings.widened(known, marked, losing_steps(known, findings, rounds))

  var tied = List<Family>()
  if clues.any(clue => not clue.suspects.is_empty()) {
    tied = winners_among(families, known, findings, rounds)
  }

  without_redundant(known, clues, tied)
}

// Returns the round's clues, without those that no chain explains.
fn Round.hopeful_among(self, clues: [Clue]) -> List<Clue> {
  @positions.map(at => clues[at]).filter(clue => not clue.suspects.is_empty())
}

// Returns the families' chains that win one of the rounds, in the order that they'd be listed.
fn winners_among(
  families: [Family],
  known: [Text],
  findings: Findings,
  rounds: [Round],
) -> List<Family> {
  var winners = List<Family>()
  for round in rounds {
    clues = round.hopeful_among(findings.clues)
    (tied, _) =
      best_chains(known, clues, families, findings.routes, round.score, round.lossy_min_score)
    winners += in_listing_order(tied)
  }

  winners
}

// Returns some cuts and roundings that no winner of any round has. A cut can make a short text of
// nearly any identifier, so without this, every step that could come before it would be weighed.
fn losing_steps(known: [Text], findings: Findings, rounds: [Round]) -> Set<Step> {
  var losing = steps_to_doubt(findings.scope.texts, findings.scope.kinds)
  for round in rounds {
    clues = round.hopeful_among(findings.clues)
    losing.retain(
      step => misses_over(clues.size - round.score, step, known, clues, findings.routes)
    )
  }

  Set.of(losing)
}

// Each of these may take a pass over the texts, so the cuts stop at their median length.
fn steps_to_doubt(texts: [Text], kinds: [Kind]) -> List<Step> {
  claim never panics

  var steps = List<Step>()
  if kinds.has(:rounding) { steps += search.roundings_for(texts) }
  if kinds.has(:truncation) and not texts.is_empty() {
    median = texts.map(text => text.size).sorted()[texts.size / 2]
    for width in 1..=median { steps.push(:truncation(width)) }
  }

  steps
}

// Returns true only if every chain that's tried and has this step misses more clues than the limit.
fn misses_over(limit: Int, step: Step, known: [Text], clues: [Clue], routes: Routes) -> Bool {
  match step {
    :rounding(rounding, precision) => {
      bars_over(limit, :rounding(rounding, precision), known, clues, routes)
    }
    :truncation(width) => bars_over(limit, :last_cut(width), known, clues, routes)
      and bars_over(limit, :first_cut(width), known, clues, routes)
    :lost_zeros | :float_conversion(_) | :date_conversion(_) => false
  }
}

fn bars_over(limit: Int, hurdle: Hurdle, known: [Text], clues: [Clue], routes: Routes) -> Bool {
  var barred = 0
  for clue in clues {
    if hurdle.bars(clue, known, routes) { barred += 1 }
    if barred > limit { return true }
  }

  false
}
