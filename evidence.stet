// Decides which chains the column as a whole supports.
//
// A chain's score is the number of distinct texts that it explains, including those that it leaves
// as they are. So a record that kept its zeros counts against the chains that would lose them, and
// a mistake that's repeated on a thousand rows only counts once.

import ./damage { Chain }
import ./search { Clue, Findings }

pub type TextCount = Int where it >= 1
pub type Percent = Int where 0 <= it <= 100

// What a further chain has to explain of the distinct texts that the chains so far have left over.
// Without the percentage, a few of any large set of stray records would fit some chain by chance.
pub data Support { min_texts: TextCount = 2, min_percent: Percent = 33 }

fn Support.min_score(self, texts_left: Size) -> Int {
  max(@min_texts, (texts_left * @min_percent).ceil_div(100))
}

// Returns the chains to accept. The first is always the one with no steps, so that a record that
// is a known identifier can't be taken for a different one.
pub fn accept_chains(known: [Text], findings: Findings, support: Support) -> List<Chain> {
  var accepted: List<Chain> = [Chain {}], left = copy findings.clues, min_score = 1

  // Parts of a merged column may have made different trips, so what's left gets another round.
  loop {
    hopeful = left.filter(clue => not clue.suspects.is_empty())
    best = best_chains(known, hopeful, findings.chains, min_score)
    if best.is_empty() { break }

    accepted += best
    left.retain(clue => not accepted.any(chain => explains(chain, known, clue)))
    min_score = support.min_score(left.size)
  }

  [Chain {}] + without_redundant(known, findings.clues, accepted)
}

fn explains(chain: Chain, known: [Text], clue: Clue) -> Bool {
  clue.suspects.any(suspect => chain.apply(known[suspect]) == clue.text)
}

// Returns all the chains that tie for the highest score. Preferring the shorter of two would be a
// guess: it would rule out damage that nothing in the column speaks against.
fn best_chains(known: [Text], clues: [Clue], chains: [Chain], min_score: Int) -> List<Chain> {
  // The chains race through the clues, and each lap takes every chain just past its next miss.
  // Those that finish first have the fewest misses, and a poor chain never sees most of the column.
  var positions = List.filled(chains.size, 0), finished = List<Chain>()
  for _ in min_score..=clues.size {
    for at, chain in chains {
      match clues[positions[at]..].find_where(clue => not explains(chain, known, clue)) {
        some(hits) => positions[at] += hits + 1
        none => finished.push(chain)
      }
    }

    if not finished.is_empty() { break }
  }

  finished
}

// Keeps each chain that's the first to take some identifier to some record. The others would
// change no outcome.
fn without_redundant(known: [Text], clues: [Clue], chains: [Chain]) -> List<Chain> {
  var needed = Set<Size>()
  for clue in clues {
    for suspect in clue.suspects {
      original = known[suspect]
      if original == clue.text { continue }
      if chains.find_where(chain => chain.apply(original) == clue.text) is some(at) {
        needed.add(at)
      }
    }
  }

  needed.keys().sorted().map(at => chains[at])
}
