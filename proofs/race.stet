// Why the chains that finish the race first are those with the fewest misses.

part of race

// Whether all the family's chains turn one of the clue's suspects into its text.
spec fn is_common(family: Family, known: [Text], clue: Clue) -> Bool {
  any suspect in clue.suspects {
    known.get(suspect) is some(id) and family.common_text(id) == clue.text
  }
}

// Any other clue can only be explained by an identifier that reaches the chains as a date.
proof fn dates_decide(family: Family, chain: Chain, known: [Text], clues: [Clue], dated: [Text]) {
  require family.chains.has(chain), every clue in clues { has_suspects(clue, chain, known) }
  require every id in known { id.size <= Size.max_items() }, every id in dated { known.has(id) }
  require every clue in clues {
    is_common(family, known, clue) or every suspect in clue.suspects {
      known.get(suspect) is some(id) and (dated.has(id) or family.common_text(id) is not none)
    }
  }

  claim every clue in clues {
    can_explain(chain.steps, known, clue.text)
      == (is_common(family, known, clue) or can_explain(chain.steps, dated, clue.text))
  }
}

// If the chain explains every clue that isn't open, and only some identifiers can explain one that
// is, then those identifiers decide its misses.
proof fn misses_are_open(
  chain: Chain,
  known: [Text],
  clues: [Clue],
  ids: [Text],
  is_open: fn(Clue) -> Bool,
) {
  require every clue in clues {
    can_explain(chain.steps, known, clue.text)
      == (not is_open(clue) or can_explain(chain.steps, ids, clue.text))
  }

  spec open = clues.filter(is_open)
  claim misses(chain, known, clues) == open.size - score(chain.steps, ids, texts_of(open))

  if clues.size > 0 {
    misses_are_open(chain, known, clues[..clues.size - 1], ids, is_open)
  }
}

// Whether each of the family's chains has had a miss on each of the laps.
spec fn Runner.has_run(self, laps: Int, family: Family, known: [Text], clues: [Clue]) -> Bool {
  @laps >= laps and every chain in family.chains { @is_true_of(chain, known, clues) }
}

// Whether the chain misses every barred clue, and has a miss for each lap among those and the clues
// that have been passed.
spec fn Runner.is_true_of(self, chain: Chain, known: [Text], clues: [Clue]) -> Bool {
  @position <= clues.size
    and (every clue in clues {
      if @barred.has(clue.position) { not can_explain(chain.steps, known, clue.text) }
    })
    and @laps
      <= misses(chain, known, clues[..@position])
        + clues[@position..].count(clue => @barred.has(clue.position))
}

proof fn miss_adds_a_lap(
  before: Runner,
  after: Runner,
  chain: Chain,
  known: [Text],
  clues: [Clue],
) {
  require before.is_true_of(chain, known, clues), before.position < after.position <= clues.size
  require identical(after.barred, before.barred), after.laps == before.laps + 1

  spec at = after.position - 1

  require not before.barred.has(clues[at].position),
    not can_explain(chain.steps, known, clues[at].text)

  claim after.is_true_of(chain, known, clues)

  passed = clues[before.position..at]
  prove passed.count(clue => before.barred.has(clue.position)) <= misses(chain, known, passed)
  prove misses(chain, known, clues[..at])
    == misses(chain, known, clues[..before.position]) + misses(chain, known, passed)
  prove misses(chain, known, clues[..at + 1]) == misses(chain, known, clues[..at]) + 1
  prove clues[before.position..].count(clue => before.barred.has(clue.position))
    == passed.count(clue => before.barred.has(clue.position))
      + clues[at..].count(clue => before.barred.has(clue.position))
  prove clues[at..].count(clue => before.barred.has(clue.position))
    == clues[at + 1..].count(clue => after.barred.has(clue.position))
}

// Whether the runner has counted just some clues that the hurdle bars.
spec fn Runner.starts_past(
  self,
  hurdle: Hurdle,
  known: [Text],
  clues: [Clue],
  routes: Routes,
) -> Bool {
  @position == 0 and @laps <= clues.count(clue => @barred.has(clue.position)) and every at: Int {
    if @barred.has(at) {
      any clue in clues {
        clue.position == at and hurdle.rules_out(clue, known, routes)
      }
    }
  }
}

proof fn start_is_true(
  start: Runner,
  hurdle: Hurdle,
  chain: Chain,
  known: [Text],
  clues: [Clue],
  routes: Routes,
) {
  require start.starts_past(hurdle, known, clues, routes), hurdle.is_in(chain.steps)
  require every clue in clues {
    has_suspects(clue, chain, known) and routes.covers(chain.steps, known, clue)
  }

  require every a in clues {
    every b in clues { a.position != b.position or a == b }
  }

  claim start.is_true_of(chain, known, clues)
}

spec fn Runner.improves_on(
  self,
  before: Runner,
  family: Family,
  known: [Text],
  clues: [Clue],
) -> Bool {
  identical(self, before) or @has_run(before.laps, family, known, clues)
}

// Whether the family has run the laps, or else has dropped out for lack of support.
spec fn Runner.keeps_up(
  self,
  laps: Int,
  family: Family,
  known: [Text],
  clues: [Clue],
  lossy_min_score: Int,
) -> Bool {
  @has_run(laps, family, known, clues) or every chain in family.chains {
    not stays_in(chain, clues.size - laps, lossy_min_score)
      and not stays_in(chain, clues.size - misses(chain, known, clues), lossy_min_score)
  }
}

// A lossy family that's run too many laps to have its support is out for good.
proof fn drops_out(
  runner: Runner,
  lap: Int,
  family: Family,
  known: [Text],
  clues: [Clue],
  lossy_min_score: Int,
) {
  require runner.keeps_up(lap, family, known, clues, lossy_min_score)
  require clues.size - lap < lossy_min_score, every chain in family.chains { is_lossy(chain.steps) }
  claim runner.keeps_up(lap + 1, family, known, clues, lossy_min_score)
  claim every chain in family.chains {
    not stays_in(chain, clues.size - misses(chain, known, clues), lossy_min_score)
  }
}
