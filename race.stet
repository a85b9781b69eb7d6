// Finds the chains with the highest score in one round, without working out every chain's score.

part proofs/race

import bitset { BitSet }
import ./acceptance { can_explain, is_lossy, score }
import ./clue { Clue, has_suspects, is_indexed, is_indexed_by, misses, stay_distinct, texts_of }
import ./damage { Chain }
import ./family { ChoicePool, DateCache, Family, is_among, is_part_of }
import ./hurdles { Hurdle, Routes, hurdles_of, is_routed }

// The chains that tie for a round's highest score. There are none if no chain has its support.
pub data Winners { families: List<Family>, score: Int }

// Whether a chain with this score is still in the round, as far as cuts and roundings go.
pub spec fn stays_in(chain: Chain, hits: Int, lossy_min_score: Int) -> Bool {
  not is_lossy(chain.steps) or hits >= lossy_min_score
}

// Whether the chain explains enough of the clues, and none of the families' chains that stay in
// explains more.
pub spec fn leads(
  chain: Chain,
  families: [Family],
  known: [Text],
  clues: [Clue],
  min_score: Int,
  lossy_min_score: Int,
) -> Bool {
  hits = clues.size - misses(chain, known, clues)
  hits >= min_score and stays_in(chain, hits, lossy_min_score) and every family in families {
    every other in family.chains {
      if stays_in(other, clues.size - misses(other, known, clues), lossy_min_score) {
        misses(chain, known, clues) <= misses(other, known, clues)
      }
    }
  }
}

// Returns all the chains that tie for the highest score, of those that have their support.
// Preferring the shorter of two would be a guess: it would rule out damage that nothing in the
// column speaks against.
pub fn best_chains(
  known: [Text],
  take course: List<Clue>,
  families: [Family],
  routes: Routes,
  min_score: Int,
  lossy_min_score: Int,
) -> Winners {
  spec clues = old course
  proved require is_indexed(families, clues, known), min_score >= 1
  proved require is_routed(families, clues, routes, known)
  proved require clues.all_distinct(clue => clue.text)
  claim never panics
  claim every winner in result.families { is_part_of(winner, families) }
  claim every winner in result.families {
    every chain in winner.chains { clues.size - misses(chain, known, clues) == result.score }
  }

  claim every family in families {
    every chain in family.chains {
      is_among(chain, result.families)
        == leads(chain, families, known, clues, min_score, lossy_min_score)
    }
  }

  // A miss has to try all of a clue's suspects, so the clues with the fewest come first.
  course.sort_by(clue => clue.suspects.size)

  // The chains race through the clues, and a miss costs a lap. Those that finish first have the
  // fewest misses, and a poor chain never sees most of the column.
  var runners = List.filled(families.size, Runner {}), winners = List<Family>()
  var pool = ChoicePool(), cache = DateCache(course.map(clue => clue.text))
  hurdle_lap = lap_for_hurdles(families, course.size)
  for lap in 0..course.size - min_score + 1 {
    invariant runners.size == families.size and every clue in course { cache.texts.has(clue.text) }
    invariant every at, family in families {
      runners[at].keeps_up(lap, family, known, course, lossy_min_score)
    }

    if lap == hurdle_lap { apply_hurdles(edit runners, families, known, course, routes) }
    for at, family in families {
      invariant runners.size == families.size
        and every clue in course { cache.texts.has(clue.text) }
      invariant every i in at..families.size {
        runners[i].keeps_up(lap, families[i], known, course, lossy_min_score)
      }

      invariant not winners.is_empty() or every i in 0..at {
        runners[i].keeps_up(lap + 1, families[i], known, course, lossy_min_score)
      }

      invariant every winner in winners {
        is_part_of(winner, families) and every chain in winner.chains {
          misses(chain, known, clues) == lap and stays_in(chain, clues.size - lap, lossy_min_score)
        }
      }

      invariant every each in families[..at] {
        every chain in each.chains {
          misses(chain, known, clues) > lap
            or is_among(chain, winners)
            or not stays_in(chain, clues.size - misses(chain, known, clues), lossy_min_score)
        }
      }

      if course.size - lap < lossy_min_score and family.is_lossy() {
        proof drops_out(runners[at], lap, family, known, course, lossy_min_score)
        continue
      }

      finished = runners[at].advance(lap, family, known, course, edit cache)
      if not finished.is_empty() { winners.push(family.with_only(finished, edit pool)) }
    }

    if not winners.is_empty() {
      prove is_among(winners[0].chains[0], families)
        and misses(winners[0].chains[0], known, clues) == lap
      return Winners { families: winners, score: course.size - lap }
    }
  }

  Winners { families: [], score: 0 }
}

// A family runs as one past the clues that all its chains miss. If it gets to the end, its chains'
// misses are counted.
type Runner {
  // Each of its chains is known to have this many misses, so it sits out the laps before that one.
  laps: Size = 0,
  position: Size = 0,
  // The positions of the clues that were counted as misses at the start.
  barred: Frozen<BitSet> = Frozen.of(BitSet()),
}

// Runs a lap, and returns the positions of the family's chains whose number of misses is that
// lap's.
fn Runner.advance(
  edit self,
  lap: Size,
  family: Family,
  known: [Text],
  clues: [Clue],
  edit cache: DateCache,
) -> List<Size> {
  proved require @has_run(lap, family, known, clues)
  proved require every clue in clues { cache.texts.has(clue.text) }
  proved require is_indexed([family], clues, known), clues.all_distinct(clue => clue.text)
  claim never panics
  claim identical(cache.texts, old cache.texts)
  claim every member in result { member < family.chains.size }
  claim every member, chain in family.chains {
    misses(chain, known, clues) >= lap
      and result.has(member) == (misses(chain, known, clues) == lap)
  }

  claim not result.is_empty() or @has_run(lap + 1, family, known, clues)

  prove every chain in family.chains { @laps <= misses(chain, known, clues) }

  if lap < @laps { return [] }
  next_miss = clues[@position..].find_where(clue => {
    not @barred.has(clue.position) and all_miss(family, known, clue)
  })

  if next_miss is some(passed) {
    spec before = self
    @position += passed + 1
    @laps += 1
    prove every chain in family.chains { @is_true_of(chain, known, clues) } by {
      miss_adds_a_lap(before, self, chain, known, clues)
    }

    return []
  }

  counts = count_misses(family, known, clues, edit cache)
  @position = clues.size
  @laps = counts.min() else panic("a family has a chain")
  List.filled_by(counts.size, member => Size(member)).filter(member => counts[member] == lap)
}

// Returns a runner for any family that has the hurdle.
fn Runner.past(hurdle: Hurdle, known: [Text], clues: [Clue], routes: Routes) -> Runner {
  proved require every clue in clues { clue.is_within(known) }
  claim never panics
  claim result.starts_past(hurdle, known, clues, routes)

  barred = hurdle.barred_among(clues, known, routes, limit: clues.size)
  Runner { laps: barred.count, barred: Frozen.of(take barred.positions) }
}

// Starts each family again from its highest hurdle, if that shows more misses than it has found.
fn apply_hurdles(
  edit runners: List<Runner>,
  families: [Family],
  known: [Text],
  clues: [Clue],
  routes: Routes,
) {
  proved require runners.size == families.size
  proved require is_indexed(families, clues, known), is_routed(families, clues, routes, known)
  claim never panics
  claim runners.size == families.size
  claim every at, family in families {
    runners[at].improves_on((old runners)[at], family, known, clues)
  }

  var starts = Map<Hurdle, Runner>()
  for at, family in families {
    invariant every hurdle, start in starts { start.starts_past(hurdle, known, clues, routes) }

    for hurdle in hurdles_of(family) {
      if not starts.has(hurdle) { starts[hurdle] = Runner.past(hurdle, known, clues, routes) }
      start = starts[hurdle]
      prove every chain in family.chains { start.is_true_of(chain, known, clues) } by {
        start_is_true(start, hurdle, chain, known, clues, routes)
      }

      if start.laps > runners[at].laps { runners[at] = start }
    }
  }
}

// Returns the lap by which a race has cost as much as trying its hurdles would. Most end sooner.
fn lap_for_hurdles(families: [Family], clue_count: Size) -> Int {
  claim never panics

  hurdles = Set.of(families.flat_map(family => hurdles_of(family)))
  families_per_hurdle = families.size / max(hurdles.size, 1)
  clue_count / max(families_per_hurdle, 1)
}

// Returns true only if none of the family's chains explains the clue. Any date is given the benefit
// of the doubt.
fn all_miss(family: Family, known: [Text], clue: Clue) -> Bool {
  proved require is_indexed_by(family, clue, known)
  claim never panics
  claim if result {
    every chain in family.chains { not can_explain(chain.steps, known, clue.text) }
  }

  clue.suspects.all(
    suspect => family.common_text(known[suspect]) is some(text) and text != clue.text
  )
}

// Returns whether the family's chains all explain the clue, by an identifier that isn't a date.
fn all_explain(family: Family, known: [Text], clue: Clue) -> Bool {
  proved require clue.is_within(known)
  claim never panics
  claim result == is_common(family, known, clue)

  clue.suspects.any(suspect => family.common_text(known[suspect]) == clue.text)
}

// Returns how many of the clues each of the family's chains fails to explain.
fn count_misses(family: Family, known: [Text], clues: [Clue], edit cache: DateCache) -> List<Size> {
  proved require every clue in clues { cache.texts.has(clue.text) }
  proved require is_indexed([family], clues, known), clues.all_distinct(clue => clue.text)
  claim never panics
  claim identical(cache.texts, old cache.texts)
  claim result.size == family.chains.size
  claim every member, chain in family.chains { result[member] == misses(chain, known, clues) }

  open = clues.filter(clue => not all_explain(family, known, clue))
  texts = open.map(clue => clue.text)
  prove open == clues.filter(clue => not is_common(family, known, clue))
  proof stay_distinct(clues, clue => not is_common(family, known, clue))

  // If any date matters, they all go in, so that the cache sees the same ones from family to
  // family.
  var dated = dated_suspects(family, known, open)
  if not dated.is_empty() { dated = dated_suspects(family, known, clues) }
  scores = family.scores(dated, texts, edit cache)
  prove every chain in family.chains {
    misses(chain, known, clues) == open.size - score(chain.steps, dated, texts)
  } by {
    dates_decide(family, chain, known, clues, dated)
    misses_are_open(chain, known, clues, dated, clue => not is_common(family, known, clue))
  }

  prove every hits in scores { hits <= open.size }
  scores.map(hits => open.size - hits)
}

// Returns the identifiers behind the clues that reach the family's chains as dates.
fn dated_suspects(family: Family, known: [Text], clues: [Clue]) -> List<Text> {
  proved require every clue in clues { clue.is_within(known) }
  claim never panics
  claim every id in result { known.has(id) }
  claim every clue in clues {
    every suspect in clue.suspects {
      result.has(known[suspect]) or family.common_text(known[suspect]) is not none
    }
  }

  suspects = Set.of(clues.flat_map(clue => clue.suspects)).keys()
  suspects.map(suspect => known[suspect]).filter(id => family.common_text(id) is none)
}
