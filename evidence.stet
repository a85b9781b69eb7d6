// Decides which chains the column as a whole supports.
//
// A chain's score is the number of distinct texts that it explains, including those that it leaves
// as they are. So a record that kept its zeros counts against the chains that would lose them, and
// a mistake that's repeated on a thousand rows only counts once.

import ./damage { Chain }
import ./search { Clue, Family, Findings, is_among }

pub type TextCount = Int where it >= 1
pub type Percent = Int where 0 <= it <= 100

// What a further chain has to explain of the distinct texts that the chains so far have left over.
// Without the percentage, a few of any large set of stray records would fit some chain by chance.
pub data Support { min_texts: TextCount = 2, min_percent: Percent = 33 }

fn Support.min_score(self, texts_left: Size) -> Int {
  max(@min_texts, (texts_left * @min_percent).ceil_div(100))
}

// Returns the chains to accept. The first is always the one with no steps, so that a record that
// is a known identifier can't be taken for a different one.
pub fn accept_chains(known: [Text], findings: Findings, support: Support) -> List<Chain> {
  claim result.size >= 1 and result[0].steps.is_empty()
  claim every chain in result { chain.steps.is_empty() or is_among(chain, findings.families) }

  var accepted: List<Family> = [Family { chains: [Chain {}] }]
  var left = copy findings.clues, min_score = 1

  // Parts of a merged column may have made different trips, so what's left gets another round.
  // Each round explains at least one clue, so there are no more rounds than clues.
  for _ in findings.clues {
    invariant every family in accepted {
      every chain in family.chains { chain.steps.is_empty() or is_among(chain, findings.families) }
    }

    hopeful = left.filter(clue => not clue.suspects.is_empty())
    best = best_chains(known, hopeful, findings.families, min_score)
    if best.is_empty() { break }

    accepted += best.sorted_by(family => family.chains[0].steps.size)
    left.retain(clue => not accepted.any(family => {
      family.chains_for(clue).any(chain => explains(chain, known, clue))
    }))

    min_score = support.min_score(left.size)
  }

  [Chain {}] + without_redundant(known, findings.clues, accepted)
}

fn explains(chain: Chain, known: [Text], clue: Clue) -> Bool {
  clue.suspects.any(suspect => chain.apply(known[suspect]) == clue.text)
}

// Moves a chain's position just past its next miss, or returns true if it has no more.
fn run_lap(chain: Chain, known: [Text], clues: [Clue], edit position: Size) -> Bool {
  hits = clues[position..].find_where(clue => not explains(chain, known, clue)) else return true
  position += hits + 1
  false
}

// A family runs as one through the clues that don't involve dates. Then its chains each run through
// the others, and so each gets a position.
type Runner = together(Size) | apart(List<Size>)

// Returns all the chains that tie for the highest score. Preferring the shorter of two would be a
// guess: it would rule out damage that nothing in the column speaks against.
fn best_chains(known: [Text], clues: [Clue], families: [Family], min_score: Int) -> List<Family> {
  claim every winner in result {
    every chain in winner.chains { is_among(chain, families) }
  }

  plain = clues.filter(clue => not clue.involves_dates)
  dated = clues.filter(clue => clue.involves_dates)

  // The chains race through the clues, and a miss costs a lap. Those that finish first have the
  // fewest misses, and a poor chain never sees most of the column.
  var runners = List.filled(families.size, Runner.together(0)), winners = List<Family>()
  for _ in min_score..=clues.size {
    for at, family in families {
      if edit runners[at] is :together(position) {
        if not run_lap(family.chains[0], known, plain, edit position) { continue }
        runners[at] = :apart(List.filled(family.chains.size, 0))
      }

      if edit runners[at] is :apart(positions) {
        var finished = List<Chain>()
        for member, chain in family.chains {
          if run_lap(chain, known, dated, edit positions[member]) { finished.push(chain) }
        }

        if not finished.is_empty() { winners.push(Family { chains: finished }) }
      }
    }

    if not winners.is_empty() { break }
  }

  winners
}

// Keeps each chain that's the first to take some identifier to some record. The others would
// change no outcome.
fn without_redundant(known: [Text], clues: [Clue], families: [Family]) -> List<Chain> {
  claim every chain in result { is_among(chain, families) }

  var needed = Set<(Size, Size)>()
  for clue in clues {
    for suspect in clue.suspects {
      original = known[suspect]
      if original == clue.text { continue }
      for at, family in families {
        member = family.chains_for(clue).find_where(chain => chain.apply(original) == clue.text)
          else continue
        needed.add((at, member))
        break
      }
    }
  }

  needed.keys().sorted().map(((at, member)) => families[at].chains[member])
}
