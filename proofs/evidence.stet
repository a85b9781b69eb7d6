// Why the race finds the best chains.

part of evidence

// Whether the clue's suspects include every identifier that the chain turns into its text.
spec fn has_suspects(clue: Clue, chain: Chain, known: [Text]) -> Bool {
  every at, id in known {
    if after_steps(chain.steps, id) == clue.text { clue.suspects.has(at) }
  }
}

spec fn misses(chain: Chain, known: [Text], clues: [Clue]) -> Int {
  claim 0 <= result <= clues.size

  clues.count(clue => not can_explain(chain.steps, known, clue.text))
}

proof fn first_miss(chain: Chain, known: [Text], clues: [Clue], at: Int) {
  require 0 <= at < clues.size, not can_explain(chain.steps, known, clues[at].text)
  require every i in 0..at { can_explain(chain.steps, known, clues[i].text) }
  claim misses(chain, known, clues) == misses(chain, known, clues[at + 1..]) + 1

  prove misses(chain, known, clues[..at]) == 0
  prove clues == clues[..at] + [clues[at]] + clues[at + 1..]
}

// On the clues without dates, a family's first chain has the same misses as any other.
proof fn splits_misses(family: Family, chain: Chain, known: [Text], clues: [Clue]) {
  require family.chains.has(chain), every clue in clues { family.is_indexed_by(clue, known) }
  claim misses(chain, known, clues)
    == misses(family.chains[0], known, clues.filter(clue => not clue.involves_dates))
      + misses(chain, known, clues.filter(clue => clue.involves_dates))

  if clues.last() is some(last) {
    splits_misses(family, chain, known, clues[..clues.size - 1])
    prove last.involves_dates
      or can_explain(chain.steps, known, last.text)
        == can_explain(family.chains[0].steps, known, last.text)
  }
}

spec fn Runner.is_on_track(self, family: Family, plain: [Clue], dated: [Clue]) -> Bool {
  match self {
    :together(position) => position <= plain.size
    :apart(positions) => positions.size == family.chains.size
      and every each in positions { each <= dated.size }
  }
}

// How many misses lie ahead of one of the family's chains.
spec fn Runner.misses_left(
  self,
  family: Family,
  member: Int,
  known: [Text],
  plain: [Clue],
  dated: [Clue],
) -> Int {
  require @is_on_track(family, plain, dated), 0 <= member < family.chains.size
  claim result >= 0

  chain = family.chains[member]
  match self {
    :together(position) =>
      misses(family.chains[0], known, plain[position..]) + misses(chain, known, dated)
    :apart(positions) => misses(chain, known, dated[positions[member]..])
  }
}

// Whether each of the family's chains has had a miss on each of the laps.
spec fn Runner.has_run(
  self,
  laps: Int,
  family: Family,
  known: [Text],
  clues: [Clue],
  plain: [Clue],
  dated: [Clue],
) -> Bool {
  @is_on_track(family, plain, dated) and every member, chain in family.chains {
    misses(chain, known, clues) == laps + @misses_left(family, member, known, plain, dated)
  }
}

spec fn is_part_of(part: Family, families: [Family]) -> Bool {
  any family in families {
    every chain in part.chains { family.chains.has(chain) }
  }
}

// Whether the chain explains enough of the clues, and none of the families' chains explains more.
spec fn leads(
  chain: Chain,
  families: [Family],
  known: [Text],
  clues: [Clue],
  min_score: Int,
) -> Bool {
  clues.size - misses(chain, known, clues) >= min_score and every family in families {
    every other in family.chains { misses(chain, known, clues) <= misses(other, known, clues) }
  }
}

spec fn fits_at(families: [Family], position: (Size, Size), id: Str, text: Str) -> Bool {
  families.get(position.0) is some(family)
    and family.chains.get(position.1) is some(chain)
    and after_steps(chain.steps, id) == text
}

// Whether one of the needed chains takes the identifier to the text, if it takes a chain to do so
// and any of the families' chains does.
spec fn keeps(needed: Set<(Size, Size)>, families: [Family], id: Text, text: Text) -> Bool {
  if id != text and any family in families { fits(id, family.chains, text) } {
    any position in needed { fits_at(families, position, id, text) }
  }
}
