// The searches that a recovery can run. Each traces every identifier, which is costly.

import ./acceptance { is_tried }
import ./assembly
import ./clue { Clue, is_indexed, texts_of }
import ./damage { Chain, Kind, Step }
import ./family { Family, has_stand_in, is_among }
import ./hurdles { is_routed }
import ./tracing { Scope, Traces }

// A chain with a step that never leads to a record is left out, since it can't explain anything
// that it wouldn't explain without that step.
pub data Findings { scope: Scope, traces: Traces, families: List<Family> }

// Whether the clues were traced for every chain that's tried.
pub spec fn Findings.is_traced(self, known: [Text]) -> Bool {
  texts_of(@traces.clues) == @scope.texts
    and @scope.ruled_out.is_empty()
    and @traces.are_complete(known, @scope)
}

// Whether weighing these families against these clues is as good as weighing every chain that's
// tried against the scope's texts.
pub spec fn Findings.is_complete(self, known: [Text]) -> Bool {
  texts_of(@traces.clues) == @scope.texts
    and (every at, clue in @traces.clues { clue.position == at })
    and is_indexed(@families, @traces.clues, known)
    and is_routed(@families, @traces.clues, @traces.routes, known)
    and is_among(Chain {}, @families)
    and (every family in @families {
      every chain in family.chains { is_tried(chain.steps, @scope.texts, @scope.kinds) }
    })
    and every steps: List<Step> {
      if is_tried(steps, @scope.texts, @scope.kinds) {
        has_stand_in(steps, @families, known, @scope.texts)
      }
    }
}

// Searches for what could be behind each of the column's distinct texts.
pub fn search(known: [Text], take texts: List<Text>, kinds: [Kind]) -> Findings {
  proved require texts.all_distinct(text => text)
  claim never panics except ["deep recursion"]
  claim terminates
  claim result.scope.texts == old texts and result.scope.kinds == kinds
  claim result.is_complete(known) and result.is_traced(known)

  scope = Scope { texts, kinds }
  traces = tracing.find_suspects(known, scope.texts, scope)
  families = assembly.families_for(traces.useful, scope.texts, scope)
  proof assembly.families_suffice(families, traces.useful, known, scope.texts, scope)
  proof tracing.traces_serve(families, traces, known, scope)
  Findings { scope, traces, families }
}

// A clue for each marked text, and the families that could lead to those or to the other texts.
pub data MarkedFindings { clues: List<Clue>, families: List<Family> }

// Searches from every identifier again, for the marked texts. Which chains are tried still depends
// on the other texts alone.
pub fn Findings.search_with_marked(
  self,
  known: [Text],
  marked: [Text],
  ruled_out: Set<Step>,
) -> MarkedFindings {
  proved require marked.all_distinct(text => text), @is_traced(known)
  claim never panics except ["deep recursion"]
  claim terminates
  claim texts_of(result.clues) == marked and is_indexed(result.families, result.clues, known)
  claim is_indexed(result.families, @traces.clues, known)
    and is_routed(result.families, @traces.clues, @traces.routes, known)
  claim every family in result.families {
    every chain in family.chains { is_tried(chain.steps, @scope.texts, @scope.kinds) }
  }

  claim every steps: List<Step> {
    if is_tried(steps, @scope.texts, @scope.kinds)
        and every step in steps { not ruled_out.has(step) } {
      has_stand_in(steps, result.families, known, @scope.texts + marked)
    }
  }

  scope = Scope { ..@scope, ruled_out }
  for_marked = tracing.find_suspects(known, marked, scope)

  targets = copy scope.texts + marked
  var useful = @traces.useful.union(for_marked.useful)
  useful.retain(step => not scope.skips(step))
  prove every id in known { tracing.has_every_useful_step(useful, id, targets, scope) } by {
    tracing.useful_for_both(useful, @traces.useful, for_marked.useful, id, marked, @scope, scope)
  }

  families = assembly.families_for(useful, targets, scope)
  proof assembly.families_suffice(families, useful, known, targets, scope)
  proof tracing.traces_serve(families, for_marked, known, scope)
  proof tracing.traces_serve(families, @traces, known, @scope)
  MarkedFindings { clues: take for_marked.clues, families }
}

// Searches from every identifier again, with only the cuts and roundings that these families have.
// Returns the clues, without the suspects that need any other.
pub fn Findings.search_narrowed_to(self, families: [Family], known: [Text]) -> List<Clue> {
  proved require @scope.texts.all_distinct(text => text)
  proved require every family in families {
    every chain in family.chains { is_tried(chain.steps, @scope.texts, @scope.kinds) }
  }

  claim never panics except ["deep recursion"]
  claim terminates
  claim texts_of(result) == @scope.texts and is_indexed(families, result, known)
  claim every clue in result { clue.is_within(known) }

  used = fixed_steps_of(families)
  unused =
    (tracing.roundings_for(@scope.texts) + @traces.useful.keys()).filter(step => not used.has(step))
  scope = Scope { ..@scope, ruled_out: Set.of(unused) }
  narrowed = tracing.find_suspects(known, scope.texts, scope)
  prove every family in families {
    every chain in family.chains { scope.tries(chain.steps) }
  } by {
    prove every step in chain.steps { not scope.skips(step) }
  }

  take narrowed.clues
}

// Returns the families' steps, apart from their date conversions.
fn fixed_steps_of(families: [Family]) -> Set<Step> {
  claim every family in families {
    every chain in family.chains {
      every step in chain.steps { step is :date_conversion(_) or result.has(step) }
    }
  }

  Set.of(families.flat_map(family => family.front.steps + family.back.steps))
}
