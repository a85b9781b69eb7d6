// Holds the rounds that decide which chains the column as a whole supports.
//
// A chain's score is the number of distinct texts that it explains, including those that it leaves
// as they are. So a record that kept its zeros counts against the chains that would lose them, and
// a mistake that's repeated on a thousand rows only counts once.

part marked, proofs/evidence, proofs/marked

import ./acceptance { Column, can_explain, is_lossy, is_tried, score }
import ./clue { Clue, has_suspects, is_indexed, is_indexed_by, misses, stay_distinct, texts_of }
import ./damage { Chain, Kind, Step, after_steps }
import ./family { Family, has_stand_in, is_among, is_part_of, stands_for }
import ./hurdles { costs_over, has_suspects_and_routes, is_routed, misses_over }
import ./listing { in_listing_order }
import ./matching { fits }
import ./race { best_chains, leads }
import ./redundancy { without_redundant }
import ./search { Findings, MarkedFindings }
import ./tracing

pub type TextCount = Int where it >= 1
pub type TextCap = Int where it >= 0
pub type Percent = Int where 0 <= it <= 100

// What a further chain has to explain of the distinct texts that the chains so far have left over.
pub data Support {
  min_texts: TextCount = 2,
  // Without this, a few of any large set of stray records would fit some chain by chance.
  min_percent: Percent = 33,
  // A lossy chain, which cuts or rounds, fits almost any placeholder such as 0 or 9. So it also has
  // to explain one text for every 50 in the whole column, or this many if that's fewer.
  lossy_cap: TextCap = 20,
}

fn Support.min_score(self, texts_left: Size) -> Int {
  claim result == acceptance.further_min_score(self, texts_left)

  max(@min_texts, (texts_left * @min_percent).ceil_div(100))
}

const texts_per_lossy_text = 50

fn Support.lossy_min_score(self, all_texts: Size) -> Int {
  min(all_texts.ceil_div(texts_per_lossy_text), @lossy_cap)
}

// What a chain had to explain to be among a round's best.
pub type Round {
  // The clues that were left for it.
  positions: List<Size>,
  texts: ProofOnly<List<Text>>,
  score: Int,
  lossy_min_score: Int,
}

spec fn Round.is_won_by(self, steps: [Step], column: Column) -> Bool {
  hits = score(steps, column.known, @texts)
  column.tries(steps) and hits >= @score and (not is_lossy(steps) or hits >= @lossy_min_score)
}

// Whether the round has some of these clues, and takes a score of at least one to win.
spec fn Round.is_over(self, clues: [Clue]) -> Bool {
  @score >= 1
    and @texts.size == @positions.size
    and @texts.all_distinct(text => text)
    and every i, at in @positions { clues.get(at) is some(clue) and clue.text == @texts[i] }
}

// Whether any chain that wins the round is accepted, and only ties with the others.
spec fn Round.is_true_of(self, column: Column, clues: [Clue]) -> Bool {
  @is_over(clues) and every steps: List<Step> {
    if @is_won_by(steps, column) {
      column.accepts(steps) and score(steps, column.known, @texts) == @score
    }
  }
}

// Whether the chains that the rules accept are just those that win one of the rounds.
pub spec fn are_all_rounds_of(rounds: [Round], column: Column, clues: [Clue]) -> Bool {
  (every round in rounds { round.is_true_of(column, clues) }) and every steps: List<Step> {
    if column.accepts(steps) {
      steps.is_empty() or any round in rounds { round.is_won_by(steps, column) }
    }
  }
}

pub data Verdict {
  // Enough of the accepted chains to show all that fits the clues. The first is always the one with
  // no steps, so that a record that is a known identifier can't be taken for another.
  chains: List<Chain>,
  // The rounds that the accepted chains won, including those that aren't listed.
  rounds: List<Round>,
}

// Holds rounds until no chain has the support for another.
pub fn accept_chains(known: [Text], findings: Findings, support: Support) -> Verdict {
  spec column = Column { known, texts: findings.scope.texts, kinds: findings.scope.kinds, support }
  proved require findings.is_complete(known)
  proved require column.texts.all_distinct(text => text)
  claim never panics except ["deep recursion"]
  claim terminates
  claim result.chains.size >= 1 and result.chains[0].steps.is_empty()
  claim are_enough_for(result.chains, column, column.texts)
    and are_all_rounds_of(result.rounds, column, findings.traces.clues)

  prove findings.traces.clues.all_distinct(clue => clue.text) by {
    has_no_repeats(findings.traces.clues)
  }

  var accepted: List<Family> = [Family.new([], Frozen.of([[]]), [])], rounds = List<Round>()
  var left = copy findings.traces.clues, min_score = 1, lossy_min_score = 0
  proof first_round(column, findings, accepted)

  // Parts of a merged column may have made different trips, so what's left gets another round.
  // Each round explains at least one clue, so there are no more rounds than clues.
  for done in 0..findings.traces.clues.size {
    invariant is_under_way(column, findings, accepted, left, min_score)
    invariant are_rounds_so_far(rounds, column, findings, left, min_score)
    invariant lossy_min_score == column.lossy_min_score(left.size)
    invariant left.size <= findings.traces.clues.size - done
    invariant left.all_distinct(clue => clue.text)

    hopeful = left.filter(clue => not clue.suspects.is_empty())
    tied = best_chains(
      known, hopeful, findings.families, findings.traces.routes, min_score, lossy_min_score,
    )
    best = in_listing_order(tied.families)
    proof finds_the_best(column, findings, left, min_score, best)
    if best.is_empty() {
      proof nothing_more_wins(column, left, min_score)
      break
    }

    round = Round {
      positions: left.map(clue => clue.position),
      texts: proof_only(texts_of(left)),
      score: tied.score,
      lossy_min_score,
    }

    spec winners = best
    spec earlier = accepted
    spec left_earlier = left
    spec min_earlier = min_score
    proof parts_are_found(column, findings, best, left)
    accepted += best
    proof stay_distinct(left, clue => not is_explained(clue.text, accepted, known))
    proof parts_are_found(column, findings, accepted, left)
    drop_explained(edit left, accepted, known)
    min_score = support.min_score(left.size)
    lossy_min_score = support.lossy_min_score(findings.traces.clues.size)
    proof next_round(column, findings, earlier, left_earlier, min_earlier, winners, accepted, left)
    proof one_more_round(
      column, findings, rounds, left_earlier, min_earlier, winners, round, left, min_score,
    )
    rounds.push(round)
  }

  proof last_round(column, findings, accepted, left, min_score)
  proof parts_are_found(column, findings, accepted, findings.traces.clues)
  clues = if is_worth_narrowing(findings.traces.clues, accepted.size, known.size) {
    findings.search_narrowed_to(accepted, known)
  } else {
    findings.traces.clues
  }

  kept = without_redundant(known, clues, accepted)
  proof kept_are_enough(column, accepted, clues, kept)
  Verdict { chains: [Chain {}] + kept, rounds }
}

// Searching from an identifier takes about as long as trying this many families on it.
const families_per_search = 500

// Returns whether a search that clears some suspects costs less than trying every family on them.
// Thousands of families can tie for a round of short numbers.
fn is_worth_narrowing(clues: [Clue], family_count: Size, id_count: Size) -> Bool {
  claim never panics

  searches = family_count / families_per_search
  searches > 0 and clues.flat_map(clue => clue.suspects).size > id_count / searches
}

// Whether the rules accept the chains, and no other that they accept fits anything more to the
// texts.
pub spec fn are_enough_for(chains: [Chain], column: Column, texts: [Text]) -> Bool {
  (every chain in chains { column.tries(chain.steps) and column.accepts(chain.steps) })
    and every id in column.known {
      every text in texts { fits(id, chains, text) == column.allows(id, text) }
    }
}

fn drop_explained(edit clues: List<Clue>, families: [Family], known: [Text]) {
  proved require is_indexed(families, clues, known)
  claim never panics
  claim clues == (old clues).filter(clue => not is_explained(clue.text, families, known))

  clues.retain(clue => not any_explains(families, known, clue))
}

fn any_explains(families: [Family], known: [Text], clue: Clue) -> Bool {
  proved require every family in families { is_indexed_by(family, clue, known) }
  claim never panics
  claim result == is_explained(clue.text, families, known)

  families.any(family => one_explains(family, known, clue))
}

// Returns whether one of the family's chains explains the clue.
fn one_explains(family: Family, known: [Text], clue: Clue) -> Bool {
  proved require is_indexed_by(family, clue, known)
  claim never panics
  claim result == any chain in family.chains { can_explain(chain.steps, known, clue.text) }

  // Tied chains mostly explain the same clues, so the first meets every suspect before the rest do.
  first = family.chain(0)
  if clue.suspects.any(suspect => first.apply(known[suspect]) == clue.text) { return true }

  clue.suspects.any(suspect => family.images(known[suspect]).any(image => image.1 == clue.text))
}
