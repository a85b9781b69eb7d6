// Tries every short chain on every identifier, to find which could be behind each record.
//
// A chain has at most one step of each kind. The other steps come in a fixed order, and the
// identifier may be truncated either before them or after them.

part proofs/tracing

import ./acceptance { is_in_order, is_lossy, is_short_chain, is_worth_trying, place }
import ./clue { Clue, has_suspects, is_indexed, texts_of }
import ./damage { Chain, Kind, Step, Width, after_steps, all_change }
import ./dates
import ./family { Family }
import ./hurdles { Routes, is_routed }
import ./numbers { Precision, Rounding }

// The order of the steps other than a cut. Rounding comes first, since it can leave zeros at the
// end of a fraction.
const uncut_order: List<Kind> = [:rounding, :lost_zeros, :float_conversion, :date_conversion]

// The chains that a search follows: those that are tried for these texts and kinds, unless they
// have a cut or a rounding that's been ruled out.
pub data Scope { texts: List<Text>, kinds: List<Kind>, ruled_out: Set<Step> = Set() }

pub fn Scope.skips(self, step: Step) -> Bool { step.is_lossy() and @ruled_out.has(step) }

pub spec fn Scope.has(self, step: Step) -> Bool {
  @kinds.has(step.kind()) and is_worth_trying(step, @texts) and not @skips(step)
}

pub spec fn Scope.tries(self, steps: [Step]) -> Bool {
  is_short_chain(steps) and every step in steps { @has(step) }
}

// What comes of following every chain in a scope from every identifier.
pub data Traces {
  clues: List<Clue>,
  // The steps that led to some clue.
  useful: Set<Step>,
  routes: Routes,
}

// Whether the useful steps, the suspects and the routes are complete for every chain in the scope.
pub spec fn Traces.are_complete(self, known: [Text], scope: Scope) -> Bool {
  (every step in @useful { scope.has(step) })
    and (every clue in @clues { clue.is_within(known) })
    and (every at, clue in @clues { clue.position == at })
    and (every id in known { has_every_useful_step(@useful, id, texts_of(@clues), scope) })
    and every chain: Chain {
      if scope.tries(chain.steps) {
        every clue in @clues {
          has_suspects(clue, chain, known) and @routes.covers(chain.steps, known, clue)
        }
      }
    }
}

// The steps to try for one kind of damage.
type Stage { kind: Kind, steps: List<Step>, without_years: List<Step> }
  claim every step: Step {
    @without_years.has(step) == (@steps.has(step) and not step.has_year())
  }

// Returns the steps that are worth following from this text. The records can show thousands of
// years, but a date that has its own comes out the same whichever would be filled in.
fn Stage.steps_for(self, text: Str) -> [Step] {
  proved require every step in @steps { step.kind() == @kind }
  claim every step in result { @steps.has(step) }
  claim every step in @steps {
    if step.change(text) is not none and not wastes_year(step, text) { result.has(step) }
  }

  if @kind != :date_conversion { return @steps }
  if not dates.is_date(text) { return @steps[..0] }
  if dates.lacks_year(text) { @steps } else { @without_years }
}

// Where some steps can take a text: the positions of the clues that they reach.
type Trail { reached: List<Size> = [] }

// The position of each distinct text among the clues, and the steps that have led to one so far.
type Tracker {
  clue_at: Map<Text, Size>,
  useful_steps: Set<Step> = Set(),
  routes: Routes = Routes(),
}

fn Tracker.new(texts: [Text]) -> Tracker {
  proved require are_distinct(texts)
  claim result.locates(texts) and result.useful_steps.is_empty()

  var clue_at = Map<Text, Size>()
  for at, text in texts { clue_at[text] = at }
  Tracker { clue_at }
}

// Notes that the step led to the clues at these positions, if there are any.
inline fn Tracker.note(edit self, step: Step, reached: [Size]) {
  claim @extends(old self) and every at in reached { @routes.notes(step, at) }
  claim every each: Step {
    @useful_steps.has(each)
      == ((old @useful_steps).has(each) or (each == step and reached.size > 0))
  }

  if reached.is_empty() { return }
  @useful_steps.add(step)
  @routes.add(step, reached)
}

// Returns the useful steps other than cuts. They're in a fixed order, so that the chains which are
// made of them don't depend on the order of the rows.
pub fn uncut_steps_among(useful: Set<Step>, scope: Scope) -> List<Step> {
  claim every step: Step {
    result.has(step) == (step is not :truncation(_) and scope.has(step) and useful.has(step))
  }

  uncut_stages(scope).flat_map(stage => stage.steps).filter(step => useful.has(step))
}

// As the last step, a truncation leaves text of exactly its width, so only these widths can lead to
// one of the texts.
pub fn lengths_of(texts: [Text]) -> Set<Width> {
  claim every width: Width {
    result.has(width) or every text in texts { text.char_count() != width }
  }

  Set.of(texts.filter_map(text => Width.of(text.char_count())))
}

// Returns a clue for each target, the steps that led to any of them, and where they led.
pub fn find_suspects(known: [Text], targets: [Text], scope: Scope) -> Traces {
  proved require are_distinct(targets)
  claim never panics except ["deep recursion"]
  claim texts_of(result.clues) == targets
  claim result.are_complete(known, scope)

  stages = uncut_stages(scope)
  may_truncate = scope.kinds.has(:truncation)
  var cut_last = copy stages
  if may_truncate { cut_last.push(stage_for(:truncation, targets, scope)) }
  prove are_staged(cut_last)
  prove every step: Step {
    if has_step(cut_last, step) { scope.has(step) }
  }

  prove every step: Step {
    if has_step(stages, step) { has_step(cut_last, step) }
  }

  prove have_every_step(stages, cut_last, targets, scope)

  // Sorted identifiers share their first characters with their neighbors, and so they share what
  // comes of cutting them first.
  var clues = List.filled_by(targets.size, position => Clue { text: targets[position], position })
  var tracker = Tracker.new(targets)
  var by_cut = List<Trail>(), previous: Str = ""
  order = List.filled_by(known.size, at => at).sorted_by(at => known[at][..])
  for done, suspect in order {
    invariant tracker.locates(targets)
    invariant every clue in clues { clue.is_within(known) }
    invariant clues.size == targets.size
      and every at, clue in clues { clue.text == targets[at] and clue.position == at }
    invariant every step in tracker.useful_steps { scope.has(step) }
    invariant tracker.covers_cuts(previous, stages, scope, by_cut)
    invariant every each in order[..done] {
      has_every_useful_step(tracker.useful_steps, known[each], targets, scope)
    }

    invariant every each in order[..done] {
      has_every_route(tracker.routes, known[each], targets, scope)
    }

    invariant every each in order[..done] {
      every clue in clues { is_noted(clue, each, known[each], scope) }
    }

    original = known[suspect]
    if may_truncate {
      tracker.follow_cuts(original, previous, stages, scope, edit by_cut)
      previous = original
    }

    var trail = joined(by_cut)
    spec after_cuts = tracker
    tracker.follow(original, cut_last, edit trail)
    proof cuts_stay_covered(after_cuts, tracker, previous, stages, scope, by_cut)
    proof follows_all(tracker, original, stages, cut_last, by_cut, trail, targets, scope)
    add_suspect(edit clues, suspect, trail)
    prove every clue in clues { is_noted(clue, suspect, original, scope) }
  }

  prove every at in 0..known.size { order.has(at) }
  prove texts_of(clues) == targets
  proof trips_suffice(clues, tracker.routes, known, scope)
  Traces { clues, useful: take tracker.useful_steps, routes: take tracker.routes }
}

// Returns a stage for each of the scope's kinds but truncation, in order.
fn uncut_stages(scope: Scope) -> List<Stage> {
  claim never panics
  claim are_uncut_stages(result, scope)

  asked = uncut_order.filter(kind => scope.kinds.has(kind))
  prove every kind: Kind {
    asked.has(kind) == (scope.kinds.has(kind) and kind != :truncation)
  }

  asked.map(kind => stage_for(kind, scope.texts, scope))
}

fn stage_for(kind: Kind, targets: [Text], scope: Scope) -> Stage {
  proved require scope.kinds.has(kind)
  claim result.kind == kind
  claim every step in result.steps { step.kind() == kind and scope.has(step) }
  claim every step: Step {
    if step.kind() == kind and scope.has(step) {
      result.steps.has(step)
        or (step is :truncation(width) and every text in targets { text.char_count() != width })
    }
  }

  texts = scope.texts
  tried: List<Step> = match kind {
    :lost_zeros => [:lost_zeros]
    :rounding => roundings_for(texts)
    :date_conversion => dates.conversions_to_try(texts).map(each => Step.date_conversion(each))
    :float_conversion => numbers.styles_to_try(texts).map(style => Step.float_conversion(style))
    :truncation => last_cuts_for(targets)
  }

  prove every step: Step {
    if step.kind() == kind and is_worth_trying(step, texts) {
      tried.has(step)
        or (step is :truncation(width) and every text in targets { text.char_count() != width })
    }
  }

  steps = tried.filter(step => not scope.skips(step))
  Stage { kind, steps, without_years: steps.filter(step => not step.has_year()) }
}

fn last_cuts_for(targets: [Text]) -> List<Step> {
  claim every step in result { step is :truncation(_) }
  claim every width: Width {
    result.has(:truncation(width)) or every text in targets { text.char_count() != width }
  }

  lengths_of(targets).map(width => Step.truncation(width))
}

pub fn roundings_for(texts: [Text]) -> List<Step> {
  claim every step: Step {
    result.has(step) == (step is :rounding(_, _) and is_worth_trying(step, texts))
  }

  numbers.roundings_to_try(texts).flat_map(rounding => at_each_precision(rounding))
}

// The mildest comes first, so that it's the one that's named when several fit.
fn at_each_precision(rounding: Rounding) -> List<Step> {
  claim every step in result { step is :rounding(each, _) and each == rounding }
  claim every precision: Precision { result.has(:rounding(rounding, precision)) }

  List.filled_by(numbers.max_precision, at => Step.rounding(rounding, numbers.max_precision - at))
}

// Adds everything that the stages can make of the text to the trail.
fn Tracker.follow(edit self, text: Str, stages: [Stage], edit trail: Trail) {
  decreases stages.size
  proved require are_staged(stages), @knows(trail)
  claim never panics except ["deep recursion"]
  claim @covers(text, stages, trail, old trail.reached.size)
  claim @extends(old self) and trail.extends(old trail) and @knows(trail)
  claim every step in @useful_steps { (old @useful_steps).has(step) or has_step(stages, step) }

  if @clue_at.get(text) is some(at) { trail.reached.push(at) }
  for at, stage in stages {
    invariant every steps: List<Step> {
      if is_path(steps, text, stages) and (steps.is_empty() or has_step(stages[..at], steps[0])) {
        @has_followed(steps, after_steps(steps, text), trail, old trail.reached.size)
      }
    }

    to_follow = stage.steps_for(text)
    for done, step in to_follow {
      invariant every steps: List<Step> {
        if is_path(steps, text, stages)
            and (steps.is_empty()
              or has_step(stages[..at], steps[0])
              or to_follow[..done].has(steps[0])) {
          @has_followed(steps, after_steps(steps, text), trail, old trail.reached.size)
        }
      }

      damaged = step.change(text) else continue
      before = trail.reached.size

      // allow(deep-input): Each call has fewer stages, and there are at most five.
      @follow(damaged, stages[at + 1..], edit trail)
      @note(step, trail.reached[before..])
      prove every steps: List<Step> {
        if is_path(steps, text, stages) and steps.size > 0 and steps[0] == step {
          @has_followed(steps, after_steps(steps, text), trail, old trail.reached.size)
        }
      } by {
        path_goes_on(steps, text, stages, at)
      }
    }
  }
}

// Turns the previous identifier's trails into the original's. There's one for each width that
// would cut it, from a width of 1, and it's empty if that cut has been ruled out.
fn Tracker.follow_cuts(
  edit self,
  original: Str,
  previous: Str,
  stages: [Stage],
  scope: Scope,
  edit by_cut: List<Trail>,
) {
  proved require are_staged(stages), @covers_cuts(previous, stages, scope, by_cut)
  claim @covers_cuts(original, stages, scope, by_cut) and by_cut.size >= original.char_count() - 1
  claim @extends(old self)
  claim every step in @useful_steps {
    (old @useful_steps).has(step)
      or has_step(stages, step)
      or (step is :truncation(_) and not scope.skips(step))
  }

  common = original.common_prefix(previous)
  by_cut.truncate(common.char_count())
  prove every width in 1..=by_cut.size {
    original.first_chars(width) == previous.first_chars(width)
  } by {
    same_cut(common, original, width)
    same_cut(common, previous, width)
  }

  for width in by_cut.size + 1..original.char_count() {
    invariant by_cut.size == width - 1 and @covers_cuts(original, stages, scope, by_cut)
    invariant @extends(old self)

    if scope.skips(:truncation(width)) {
      by_cut.push(Trail {})
      continue
    }

    var trail = Trail {}
    spec before = self
    @follow(original.first_chars(width), stages, edit trail)
    @note(:truncation(width), trail.reached)
    proof cuts_stay_covered(before, self, original, stages, scope, by_cut)
    prove @covers(original.first_chars(width), stages, trail, 0)
    by_cut.push(trail)
  }
}

fn joined(trails: [Trail]) -> Trail {
  claim every trail in trails { result.includes(trail) }
  claim every at in result.reached {
    any trail in trails { trail.reached.has(at) }
  }

  Trail { reached: trails.flat_map(trail => trail.reached) }
}

fn add_suspect(edit clues: List<Clue>, suspect: Size, trail: Trail) {
  proved require every at in trail.reached { at < clues.size }
  claim never panics
  claim clues.size == old clues.size
  claim every at, clue in clues {
    every each in clue.suspects { each == suspect or (old clues)[at].suspects.has(each) }
  }

  claim every at, clue in clues { clue.extends((old clues)[at]) }
  claim every at in trail.reached { clues.get(at) is some(clue) and clue.suspects.has(suspect) }

  for at in trail.reached {
    edit clue = clues[at]
    if clue.suspects.last() != suspect { clue.suspects.push(suspect) }
  }
}
