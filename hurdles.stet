// Finds the clues that one cut or rounding rules out, whatever else is in the chain. Hundreds of
// families share each such step, so this spares each of them from finding those misses for itself.

import bitset { BitSet }
import ./acceptance { can_explain }
import ./clue { Clue, has_suspects, misses }
import ./damage { Chain, Step, Width, after_steps }
import ./family { Family }
import ./numbers { Precision, Rounding }

// The positions of the clues that each cut or rounding leads to, by changing a text on the way.
pub type Routes { by_step: Map<Step, BitSet> = Map(), by_any_cut: BitSet = BitSet() }

pub fn Routes.new() -> Routes { Routes {} }

fn Routes.has(self, step: Step, position: Int) -> Bool {
  @by_step.get(step) is some(positions) and positions.has(position)
}

pub spec fn Routes.notes(self, step: Step, position: Int) -> Bool {
  opaque
  match step {
    :rounding(_, _) => @has(step, position)
    :truncation(_) => @has(step, position) and @by_any_cut.has(position)
    else => true
  }
}

pub spec fn Routes.includes(self, other: Routes) -> Bool {
  every step: Step {
    every position: Int {
      if other.notes(step, position) { @notes(step, position) }
    }
  }
}

pub fn Routes.add(edit self, step: Step, positions: [Size]) {
  claim @includes(old self) and every position in positions { @notes(step, position) }

  if step.is_lossy() {
    add_each(edit @by_step.get_or_insert(step, BitSet()), positions)
  }

  if step is :truncation(_) { add_each(edit @by_any_cut, positions) }
}

fn add_each(edit set: BitSet, positions: [Size]) {
  claim every at: Int { not (old set).has(at) or set.has(at) }
  claim every at in positions { set.has(at) }

  for position in positions { set.add(position) }
}

// Whether each of the steps is noted for the clue, if it changes what's left of the identifier.
pub spec fn Routes.notes_all(self, steps: [Step], id: Str, position: Int) -> Bool {
  opaque
  every at, step in steps {
    step.change(after_steps(steps[..at], id)) is none or @notes(step, position)
  }
}

// Whether the routes are complete for all the ways that the steps explain the clue.
pub spec fn Routes.covers(self, steps: [Step], known: [Text], clue: Clue) -> Bool {
  opaque
  every id in known {
    if after_steps(steps, id) == clue.text { @notes_all(steps, id, clue.position) }
  }
}

// Whether the routes tell the clues apart, and are complete for all the families' chains.
pub spec fn is_routed(families: [Family], clues: [Clue], routes: Routes, known: [Text]) -> Bool {
  (every a in clues {
    every b in clues { a.position != b.position or a == b }
  })
    and every family in families {
      every chain in family.chains {
        every clue in clues { routes.covers(chain.steps, known, clue) }
      }
    }
}

pub type Hurdle = first_cut(Width) | rounding(Rounding, Precision) | last_cut(Width)

pub spec fn Hurdle.is_in(self, steps: [Step]) -> Bool {
  match self {
    :first_cut(width) => steps.first() == Step.truncation(width)
    :rounding(rounding, precision) => {
      at = if steps.first() is some(:truncation(_)) { 1 } else { 0 }
      steps.get(at) == Step.rounding(rounding, precision)
    }
    :last_cut(width) => steps.last() == Step.truncation(width)
  }
}

pub fn hurdles_of(family: Family) -> List<Hurdle> {
  claim every hurdle in result {
    every chain in family.chains { hurdle.is_in(chain.steps) }
  }

  var hurdles = List<Hurdle>()
  front = family.front.steps
  if front.first() is some(:truncation(width)) { hurdles.push(:first_cut(width)) }
  if front.get(hurdles.size) is some(:rounding(rounding, precision)) {
    hurdles.push(:rounding(rounding, precision))
  }

  if family.back.steps.last() is some(:truncation(width)) { hurdles.push(:last_cut(width)) }
  hurdles
}

pub spec fn Hurdle.rules_out(self, clue: Clue, known: [Text], routes: Routes) -> Bool {
  opaque
  every chain: Chain {
    if @is_in(chain.steps)
        and has_suspects(clue, chain, known)
        and routes.covers(chain.steps, known, clue) {
      not can_explain(chain.steps, known, clue.text)
    }
  }
}

// Returns true only if no chain with this hurdle explains the clue. A step that doesn't lead to the
// clue would have to pass over one of its suspects.
fn Hurdle.bars(self, clue: Clue, known: [Text], routes: Routes) -> Bool {
  proved require clue.is_within(known)
  claim never panics
  claim if result { @rules_out(clue, known, routes) }

  step: Step = match self {
    :last_cut(width) => return clue.text.char_count() > width
    :first_cut(width) => :truncation(width)

    // The rounding might pass over what a cut has left of a suspect.
    :rounding(_, _) if routes.by_any_cut.has(clue.position) => return false
    :rounding(rounding, precision) => :rounding(rounding, precision)
  }

  not routes.has(step, clue.position)
    and clue.suspects.all(suspect => step.change(known[suspect]) is not none)
}

// Whether the suspects and the routes are complete for this chain.
pub spec fn has_suspects_and_routes(
  chain: Chain,
  known: [Text],
  clues: [Clue],
  routes: Routes,
) -> Bool {
  every clue in clues {
    has_suspects(clue, chain, known) and routes.covers(chain.steps, known, clue)
  }
}

// Some clues that every chain with a certain hurdle misses.
pub data Barred { positions: BitSet, count: Size }

// Returns the clues that the hurdle bars, but stops as soon as there are more than the limit.
pub fn Hurdle.barred_among(
  self,
  clues: [Clue],
  known: [Text],
  routes: Routes,
  limit: Int,
) -> Barred {
  proved require every clue in clues { clue.is_within(known) }
  claim never panics
  claim result.count <= clues.count(clue => result.positions.has(clue.position))
  claim every at: Int {
    if result.positions.has(at) {
      any clue in clues { clue.position == at and @rules_out(clue, known, routes) }
    }
  }

  claim every chain: Chain {
    if @is_in(chain.steps) and has_suspects_and_routes(chain, known, clues, routes) {
      result.count <= misses(chain, known, clues)
    }
  }

  var positions = BitSet(), count: Size = 0
  for done, clue in clues {
    invariant count <= clues[..done].count(each => positions.has(each.position))

    invariant every chain: Chain {
      if @is_in(chain.steps) and has_suspects_and_routes(chain, known, clues, routes) {
        count <= misses(chain, known, clues[..done])
      }
    }

    if count > limit { break }
    if @bars(clue, known, routes) {
      positions.add(clue.position)
      count += 1
    }
  }

  Barred { positions, count }
}

// Whether every chain that has the step, and was traced, misses more clues than the limit.
pub spec fn costs_over(
  limit: Int,
  step: Step,
  known: [Text],
  clues: [Clue],
  routes: Routes,
) -> Bool {
  opaque
  every chain: Chain {
    if acceptance.is_short_chain(chain.steps)
        and chain.steps.has(step)
        and has_suspects_and_routes(chain, known, clues, routes) {
      misses(chain, known, clues) > limit
    }
  }
}

// Returns true only if every chain that's tried and has this step misses more clues than the limit.
pub fn misses_over(limit: Int, step: Step, known: [Text], clues: [Clue], routes: Routes) -> Bool {
  proved require every clue in clues { clue.is_within(known) }
  claim never panics
  claim if result { costs_over(limit, step, known, clues, routes) }

  match step {
    :rounding(rounding, precision) => {
      Hurdle.rounding(rounding, precision).barred_among(clues, known, routes, limit).count > limit
    }
    :truncation(width) => Hurdle.last_cut(width).barred_among(clues, known, routes, limit).count
        > limit
      and Hurdle.first_cut(width).barred_among(clues, known, routes, limit).count > limit
    :lost_zeros | :float_conversion(_) | :date_conversion(_) => false
  }
}
