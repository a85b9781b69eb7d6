// Why tracing misses nothing.

part of tracing

// Whether the stages are in order, and each has only steps of its own kind.
spec fn are_staged(stages: [Stage]) -> Bool {
  (every stage in stages {
    every step in stage.steps { step.kind() == stage.kind }
  })
    and every i in 0..stages.size {
      every j in 0..i { place(stages[j].kind, false) < place(stages[i].kind, false) }
    }
}

spec fn has_step(stages: [Stage], step: Step) -> Bool {
  any stage in stages { stage.steps.has(step) }
}

spec fn wastes_year(step: Step, text: Str) -> Bool {
  step.has_year() and not dates.lacks_year(text)
}

// Whether each of the steps changes the text, and only has a year if it might fill that in.
spec fn is_lean(steps: [Step], text: Str) -> Bool {
  all_change(steps, text)
    and every at, step in steps { not wastes_year(step, after_steps(steps[..at], text)) }
}

// The steps that change the identifier, without a year that makes no difference to it.
spec fn lean_steps(steps: [Step], id: Str) -> [Step] {
  require id.size <= Size.max_items()
  claim result.size <= steps.size

  last = steps.last() else return []
  front = steps[..steps.size - 1]
  text = after_steps(front, id)
  lean = if wastes_year(last, text) { last.without_year() } else { last }
  lean_steps(front, id) + if last.change(text) is none { [] } else { [lean] }
}

proof fn lean_does_the_same(steps: [Step], id: Str) {
  require id.size <= Size.max_items()
  claim after_steps(lean_steps(steps, id), id) == after_steps(steps, id)
  claim is_lean(lean_steps(steps, id), id)

  if steps.last() is some(last) {
    front = steps[..steps.size - 1]
    lean_does_the_same(front, id)
    damage.year_only_fills_in(last, after_steps(front, id))
  }
}

proof fn lean_comes_from(steps: [Step], id: Str) {
  require id.size <= Size.max_items()
  claim every lean in lean_steps(steps, id) {
    any step in steps { lean == step or lean == step.without_year() }
  }

  if steps.size > 0 { lean_comes_from(steps[..steps.size - 1], id) }
}

// Lean steps can be taken from the front.
proof fn first_lean_step(steps: [Step], text: Str) {
  require text.size <= Size.max_items(), is_lean(steps, text), steps.size > 0
  claim not wastes_year(steps[0], text)
  claim steps[0].change(text) is some(damaged)
    and is_lean(steps[1..], damaged)
    and after_steps(steps[1..], damaged) == after_steps(steps, text)

  prove every at in 1..steps.size {
    after_steps(steps[..at], text)
      == after_steps(steps[1..][..at - 1], after_steps(steps[..1], text))
  }
}

// Whether the steps are a lean way through the stages.
spec fn is_path(steps: [Step], text: Str, stages: [Stage]) -> Bool {
  opaque
  is_lean(steps, text)
    and is_in_order(steps, false)
    and every step in steps { has_step(stages, step) }
}

// Whether the trail and the tracker have recorded steps that end at this text, if that's a clue. In
// the trail, it has to be at `since` or after.
spec fn Tracker.has_followed(self, steps: [Step], end: Str, trail: Trail, since: Int) -> Bool {
  if @clue_at.get(end) is some(at) {
    (any i, each in trail.reached { i >= since and each == at })
      and every step in steps { @useful_steps.has(step) and @routes.notes(step, at) }
  }
}

spec fn Tracker.covers(self, text: Str, stages: [Stage], trail: Trail, since: Int) -> Bool {
  every steps: List<Step> {
    if is_path(steps, text, stages) { @has_followed(steps, after_steps(steps, text), trail, since) }
  }
}

spec fn Tracker.extends(self, before: Tracker) -> Bool {
  identical(@clue_at, before.clue_at)
    and @routes.includes(before.routes)
    and every step in before.useful_steps { @useful_steps.has(step) }
}

// Whether each position in the trail is that of a clue.
spec fn Tracker.knows(self, trail: Trail) -> Bool {
  every at in trail.reached {
    any _, each in @clue_at { each == at }
  }
}

spec fn Trail.includes(self, other: Trail) -> Bool {
  every at in other.reached { @reached.has(at) }
}

spec fn Trail.extends(self, before: Trail) -> Bool {
  @reached.size >= before.reached.size and every i, each in before.reached { @reached[i] == each }
}

// A path that isn't empty goes on from what its first step makes of the text.
proof fn path_goes_on(steps: [Step], text: Str, stages: [Stage], at: Int) {
  require are_staged(stages), is_path(steps, text, stages), steps.size > 0
  require 0 <= at < stages.size, stages[at].steps.has(steps[0])
  claim steps[0].change(text) is some(damaged)
    and is_path(steps[1..], damaged, stages[at + 1..])
    and after_steps(steps[1..], damaged) == after_steps(steps, text)

  first_lean_step(steps, text)
}

spec fn are_distinct(texts: [Text]) -> Bool {
  every i in 0..texts.size {
    every j in 0..i { texts[i] != texts[j] }
  }
}

spec fn Tracker.locates(self, texts: [Text]) -> Bool {
  (every at, text in texts { @clue_at.get(text) == at })
    and every text, _ in @clue_at { texts.has(text) }
}

// Whether each trail is that of the identifier when it's cut to one more than its position.
spec fn Tracker.covers_cuts(self, id: Str, stages: [Stage], scope: Scope, by_cut: [Trail]) -> Bool {
  (every trail in by_cut { @knows(trail) }) and every width: Width {
    if by_cut.get(width - 1) is some(trail) and not scope.skips(:truncation(width)) {
      @covers(id.first_chars(width), stages, trail, 0) and every at in trail.reached {
        @useful_steps.has(:truncation(width)) and @routes.notes(:truncation(width), at)
      }
    }
  }
}

proof fn cuts_stay_covered(
  before: Tracker,
  after: Tracker,
  id: Str,
  stages: [Stage],
  scope: Scope,
  by_cut: [Trail],
) {
  require before.covers_cuts(id, stages, scope, by_cut), after.extends(before)
  claim after.covers_cuts(id, stages, scope, by_cut)
}

// Cutting a text within its prefix is the same as cutting the prefix.
proof fn same_cut(prefix: Str, text: Str, width: Int) {
  require text.size <= Size.max_items(), text.starts_with(prefix), 0 <= width <= prefix.char_count()
  claim text.first_chars(width) == prefix.first_chars(width)

  a = text.first_chars(width)
  b = prefix.first_chars(width)
  if a.size <= b.size { prefix_count(a, b) } else { prefix_count(b, a) }
}

proof fn prefix_count(prefix: Str, text: Str) {
  require text.starts_with(prefix)
  claim prefix == text or prefix.char_count() < text.char_count()
}

// Whether the stages have just the steps in the scope, apart from the cuts.
spec fn are_uncut_stages(stages: [Stage], scope: Scope) -> Bool {
  are_staged(stages)
    and (every stage in stages { stage.kind != :truncation })
    and every step: Step {
      has_step(stages, step) == (step is not :truncation(_) and scope.has(step))
    }
}

// Whether the stages have every step in the scope, but for cuts that can't leave a target.
spec fn have_every_step(stages: [Stage], cut_last: [Stage], targets: [Text], scope: Scope) -> Bool {
  every step: Step {
    if scope.has(step) {
      if step is :truncation(width) {
        has_step(cut_last, step) or every text in targets { text.char_count() != width }
      } else {
        has_step(stages, step) and has_step(cut_last, step)
      }
    }
  }
}

// Whether the steps are a chain in the scope, and are lean for the identifier.
spec fn is_trip(steps: [Step], id: Str, scope: Scope) -> Bool {
  opaque
  scope.tries(steps) and is_lean(steps, id)
}

spec fn can_reach(id: Str, text: Str, scope: Scope) -> Bool {
  opaque
  any steps: List<Step> { is_trip(steps, id, scope) and after_steps(steps, id) == text }
}

spec fn is_noted(clue: Clue, suspect: Int, id: Str, scope: Scope) -> Bool {
  if can_reach(id, clue.text, scope) {
    any each in clue.suspects { each == suspect }
  }
}

// A trip is followed from one of the identifier's cuts, or else from the identifier itself.
proof fn follows_all(
  tracker: Tracker,
  id: Str,
  stages: [Stage],
  cut_last: [Stage],
  by_cut: [Trail],
  trail: Trail,
  targets: [Text],
  scope: Scope,
) {
  require id.size <= Size.max_items()
  require have_every_step(stages, cut_last, targets, scope), tracker.locates(targets)
  require tracker.covers(id, cut_last, trail, 0), every each in by_cut { trail.includes(each) }
  require not scope.kinds.has(:truncation)
    or (tracker.covers_cuts(id, stages, scope, by_cut) and by_cut.size >= id.char_count() - 1)
  claim every steps: List<Step> {
    if is_trip(steps, id, scope) {
      tracker.has_followed(steps, after_steps(steps, id), trail, 0)
    }
  } by {
    if not is_in_order(steps, false) {
      first_lean_step(steps, id)
      prove steps[0] is :truncation(_)
      if steps[0] is :truncation(width) {
        cut = id.first_chars(width)
        prefix_count(cut, id)
        prove steps[0].change(id) == cut and width < id.char_count()
        prove is_path(steps[1..], cut, stages)
        prove tracker.has_followed(steps[1..], after_steps(steps, id), by_cut[width - 1], 0)
      }
    } else if steps.last() is some(:truncation(width))
        and not has_step(cut_last, :truncation(width)) {
      front = steps[..steps.size - 1]
      prove is_path(front, id, cut_last)
      prefix_count(after_steps(steps, id), after_steps(front, id))
      prove after_steps(steps, id).char_count() == width
    } else {
      prove is_path(steps, id, cut_last)
    }
  }

  claim has_every_useful_step(tracker.useful_steps, id, targets, scope)
  claim has_every_route(tracker.routes, id, targets, scope)
  claim every at, text in targets {
    if can_reach(id, text, scope) { trail.reached.has(at) }
  }
}

proof fn trimmed_is_trip(steps: [Step], id: Str, scope: Scope) {
  require id.size <= Size.max_items(), scope.tries(steps)
  claim is_trip(lean_steps(steps, id), id, scope)
  claim after_steps(lean_steps(steps, id), id) == after_steps(steps, id)
  claim lean_steps(steps, id).size <= 5

  prove steps.size <= 5

  lean_does_the_same(steps, id)
  lean_comes_from(steps, id)
  trimming_keeps_order(steps, id, true)

  // The cut may also come last.
  trimming_keeps_order(steps, id, false)
}

proof fn trimming_keeps_order(steps: [Step], id: Str, is_cut_first: Bool) {
  require id.size <= Size.max_items()
  claim if is_in_order(steps, is_cut_first) { is_in_order(lean_steps(steps, id), is_cut_first) }

  if steps.size > 0 {
    trimming_keeps_order(steps[..steps.size - 1], id, is_cut_first)
    lean_comes_from(steps[..steps.size - 1], id)
  }
}

// The steps that are useful as they are, or else without their year.
pub spec fn useful_part(steps: [Step], useful: Set<Step>) -> [Step] {
  last = steps.last() else return []
  kept = if useful.has(last) { last } else { last.without_year() }
  useful_part(steps[..steps.size - 1], useful) + if useful.has(kept) { [kept] } else { [] }
}

// Leaving out the steps and the years that do nothing to an identifier changes nothing.
proof fn useful_does_the_same(steps: [Step], id: Str, useful: Set<Step>) {
  require id.size <= Size.max_items(), every step in lean_steps(steps, id) { useful.has(step) }
  claim after_steps(useful_part(steps, useful), id) == after_steps(steps, id)

  if steps.last() is some(last) {
    front = steps[..steps.size - 1]
    useful_does_the_same(front, id, useful)
    damage.year_only_fills_in(last, after_steps(front, id))
  }
}

// Whether the set has the steps of every trip that takes the identifier to one of the targets.
pub spec fn has_every_useful_step(
  useful: Set<Step>,
  id: Str,
  targets: [Text],
  scope: Scope,
) -> Bool {
  every steps: List<Step> {
    if is_trip(steps, id, scope) and any text in targets { after_steps(steps, id) == text } {
      every step in steps { useful.has(step) }
    }
  }
}

pub proof fn useful_for_both(
  both: Set<Step>,
  for_texts: Set<Step>,
  for_marked: Set<Step>,
  id: Str,
  marked: [Text],
  whole: Scope,
  scope: Scope,
) {
  require every step: Step {
    both.has(step) == ((for_texts.has(step) or for_marked.has(step)) and not scope.skips(step))
  }

  require every step: Step {
    if scope.has(step) { whole.has(step) }
  }

  require has_every_useful_step(for_texts, id, scope.texts, whole)
  require has_every_useful_step(for_marked, id, marked, scope)
  claim has_every_useful_step(both, id, scope.texts + marked, scope)

  prove every steps: List<Step> {
    if is_trip(steps, id, scope) {
      is_trip(steps, id, whole) and every step in steps { not scope.skips(step) }
    }
  }
}

spec fn has_every_route(routes: Routes, id: Str, targets: [Text], scope: Scope) -> Bool {
  every steps: List<Step> {
    every at, text in targets {
      if is_trip(steps, id, scope) and after_steps(steps, id) == text {
        every step in steps { routes.notes(step, at) }
      }
    }
  }
}

// A cut or a rounding that changes the text is one of the lean steps.
proof fn lean_routes_suffice(routes: Routes, steps: [Step], id: Str, position: Int) {
  require id.size <= Size.max_items()
  require every step in lean_steps(steps, id) { routes.notes(step, position) }
  claim routes.notes_all(steps, id, position)

  if steps.size > 0 {
    lean_routes_suffice(routes, steps[..steps.size - 1], id, position)
  }
}

proof fn routes_cover(
  routes: Routes,
  steps: [Step],
  clue: Clue,
  known: [Text],
  targets: [Text],
  scope: Scope,
) {
  require scope.tries(steps), targets.get(clue.position) == clue.text
  require every id in known {
    id.size <= Size.max_items() and has_every_route(routes, id, targets, scope)
  }

  claim routes.covers(steps, known, clue)

  prove every id in known {
    if after_steps(steps, id) == clue.text { routes.notes_all(steps, id, clue.position) }
  } by {
    trimmed_is_trip(steps, id, scope)
    lean_routes_suffice(routes, steps, id, clue.position)
  }
}

proof fn indexes(chain: Chain, clue: Clue, known: [Text], scope: Scope) {
  require clue.is_within(known), scope.tries(chain.steps)
  require every at, id in known {
    id.size <= Size.max_items() and is_noted(clue, at, id, scope)
  }

  claim has_suspects(clue, chain, known)

  prove every id in known { can_reach(id, after_steps(chain.steps, id), scope) } by {
    trimmed_is_trip(chain.steps, id, scope)
  }
}

// What was noted for each identifier's trips goes for every chain in the scope.
proof fn trips_suffice(clues: [Clue], routes: Routes, known: [Text], scope: Scope) {
  require every at, clue in clues { clue.position == at and clue.is_within(known) }
  require every id in known {
    id.size <= Size.max_items() and has_every_route(routes, id, texts_of(clues), scope)
  }

  require every clue in clues {
    every at, id in known { is_noted(clue, at, id, scope) }
  }

  claim every chain: Chain {
    every clue in clues {
      if scope.tries(chain.steps) {
        has_suspects(clue, chain, known) and routes.covers(chain.steps, known, clue)
      }
    }
  } by {
    indexes(chain, clue, known, scope)
    routes_cover(routes, chain.steps, clue, known, texts_of(clues), scope)
  }
}

// What was traced for every chain in the scope goes for any families of them.
pub proof fn traces_serve(families: [Family], traces: Traces, known: [Text], scope: Scope) {
  require traces.are_complete(known, scope)
  require every family in families {
    every chain in family.chains { scope.tries(chain.steps) }
  }

  claim is_indexed(families, traces.clues, known)
    and is_routed(families, traces.clues, traces.routes, known)
}

proof fn useful_keeps_order(steps: [Step], useful: Set<Step>, is_cut_first: Bool) {
  claim every kept in useful_part(steps, useful) {
    useful.has(kept) and any step in steps { kept == step or kept == step.without_year() }
  }

  claim if is_in_order(steps, is_cut_first) {
    is_in_order(useful_part(steps, useful), is_cut_first)
  }

  if steps.size > 0 {
    useful_keeps_order(steps[..steps.size - 1], useful, is_cut_first)
  }
}

// A chain's useful steps take an identifier to any record that the whole chain does.
pub proof fn useful_part_stands_in(
  steps: [Step],
  useful: Set<Step>,
  known: [Text],
  targets: [Text],
  scope: Scope,
) {
  require scope.tries(steps)
  require every id in known { has_every_useful_step(useful, id, targets, scope) }

  spec kept = useful_part(steps, useful)
  claim is_short_chain(kept) and kept.size <= 5
  claim every step in kept { useful.has(step) }
  claim is_lossy(steps) or not is_lossy(kept)
  claim every id in known {
    if any text in targets { after_steps(steps, id) == text } {
      after_steps(kept, id) == after_steps(steps, id)
    }
  } by {
    trimmed_is_trip(steps, id, scope)
    useful_does_the_same(steps, id, useful)
  }

  useful_keeps_order(steps, useful, true)
  useful_keeps_order(steps, useful, false)
}
