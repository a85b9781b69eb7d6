// A record's text with the identifiers that could be behind it, and the terms that claims use for
// those.

import ./acceptance { can_explain }
import ./damage { Chain, after_steps }
import ./family { Family }

// One of the column's distinct texts.
pub data Clue {
  text: Text,
  // Where it is among those texts.
  position: Size,
  // The positions of the identifiers that could be behind it.
  suspects: List<Size> = [],
}

pub spec fn Clue.is_within(self, known: [Text]) -> Bool {
  every suspect in @suspects { suspect < known.size }
}

pub spec fn Clue.extends(self, before: Clue) -> Bool {
  @text == before.text
    and @position == before.position
    and every suspect in before.suspects { @suspects.has(suspect) }
}

pub spec fn texts_of(clues: [Clue]) -> [Text] { clues.map(clue => clue.text) }

// Whether the clue's suspects include every identifier that the chain turns into its text.
pub spec fn has_suspects(clue: Clue, chain: Chain, known: [Text]) -> Bool {
  clue.is_within(known) and every at, id in known {
    if after_steps(chain.steps, id) == clue.text { clue.suspects.has(at) }
  }
}

// Whether it's safe to try the family on just the clue's suspects.
pub spec fn is_indexed_by(family: Family, clue: Clue, known: [Text]) -> Bool {
  clue.is_within(known) and every chain in family.chains { has_suspects(clue, chain, known) }
}

pub spec fn is_indexed(families: [Family], clues: [Clue], known: [Text]) -> Bool {
  every family in families {
    every clue in clues { is_indexed_by(family, clue, known) }
  }
}

// How many of the clues the chain fails to explain.
pub spec fn misses(chain: Chain, known: [Text], clues: [Clue]) -> Int {
  claim 0 <= result <= clues.size

  clues.count(clue => not can_explain(chain.steps, known, clue.text))
}

pub proof fn stay_distinct(clues: [Clue], keep: fn(Clue) -> Bool) {
  require clues.all_distinct(clue => clue.text)
  claim clues.filter(keep).all_distinct(clue => clue.text)
  claim texts_of(clues.filter(keep)).all_distinct(text => text)

  if clues.size > 0 { stay_distinct(clues[..clues.size - 1], keep) }
}
