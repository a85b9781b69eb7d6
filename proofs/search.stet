// Why the search misses nothing.

part of search

// Whether the stages are in order, and each has only steps of its own kind.
spec fn are_staged(stages: [Stage]) -> Bool {
  (every stage in stages {
    every step in stage.steps { step.kind() == stage.kind }
  })
    and every i in 0..stages.size {
      every j in 0..i { place(stages[j].kind) < place(stages[i].kind) }
    }
}

spec fn has_step(stages: [Stage], step: Step) -> Bool {
  any stage in stages { stage.steps.has(step) }
}

// Whether the steps are a way through the stages, and each of them changes the text.
spec fn is_path(steps: [Step], text: Str, stages: [Stage]) -> Bool {
  opaque
  all_change(steps, text) and is_in_order(steps) and every step in steps { has_step(stages, step) }
}

spec fn has_date(steps: [Step]) -> Bool {
  any step in steps { step.kind() == :date_conversion }
}

// Whether the trail and the tracker have recorded steps that end at this text, and the trail has
// grown past `since` if that's a clue.
spec fn Tracker.has_followed(self, steps: [Step], end: Str, trail: Trail, since: Int) -> Bool {
  (trail.meets_date or not has_date(steps))
    and if @clue_at.get(end) is some(at) {
      trail.reached.has(at)
        and trail.reached.size > since
        and every step in steps { @useful_steps.has(step) }
    }
}

spec fn Tracker.covers(self, text: Str, stages: [Stage], trail: Trail, since: Int) -> Bool {
  every steps: List<Step> {
    if is_path(steps, text, stages) { @has_followed(steps, after_steps(steps, text), trail, since) }
  }
}

spec fn Tracker.extends(self, before: Tracker) -> Bool {
  identical(@clue_at, before.clue_at)
    and every step in before.useful_steps { @useful_steps.has(step) }
}

spec fn Trail.extends(self, before: Trail) -> Bool {
  (@meets_date or not before.meets_date)
    and @reached.size >= before.reached.size
    and every at in before.reached { @reached.has(at) }
}

// A path that isn't empty goes on from what its first step makes of the text.
proof fn path_goes_on(steps: [Step], text: Str, stages: [Stage], at: Int) {
  require are_staged(stages), is_path(steps, text, stages), steps.size > 0
  require 0 <= at < stages.size, stages[at].steps.has(steps[0])
  claim steps[0].change(text) is some(damaged)
    and is_path(steps[1..], damaged, stages[at + 1..])
    and after_steps(steps[1..], damaged) == after_steps(steps, text)

  damage.first_step_first(steps, text)
}
