// Tries every short chain on every identifier, to find which could be behind each record.
//
// A chain has at most one step of each kind. A spreadsheet's own steps come in a fixed order, and
// the identifier may be truncated either before them or after them.

part proofs/search

import ./damage { Chain, Kind, Step, Width, after_steps, all_change, are_of }
import ./dates
import ./numbers { Precision, Rounding }

// Rounding comes first, since it can leave zeros at the end of a fraction.
const spreadsheet_order: List<Kind> = [:rounding, :lost_zeros, :date_conversion]

// Where a kind of step comes in a chain that isn't cut first.
spec fn place(kind: Kind) -> Int {
  match kind {
    :rounding => 0
    :lost_zeros => 1
    :date_conversion => 2
    :truncation => 3
  }
}

spec fn is_in_order(steps: [Step]) -> Bool {
  every i in 0..steps.size {
    every j in 0..i { place(steps[j].kind()) < place(steps[i].kind()) }
  }
}

// Whether the step is of one of the kinds, and could have written these records.
pub spec fn may_try(step: Step, records: [Text], kinds: [Kind]) -> Bool {
  kinds.has(step.kind()) and is_worth_trying(step, records)
}

spec fn is_worth_trying(step: Step, records: [Text]) -> Bool {
  match step {
    :rounding(rounding, _) => numbers.is_worth_trying(rounding, records)
    :date_conversion(conversion) => dates.is_worth_trying(conversion, records)
    :lost_zeros | :truncation(_) => true
  }
}

// One of the column's distinct texts.
pub data Clue {
  text: Text,
  // The positions of the identifiers that could be behind it.
  suspects: List<Size> = [],
  // Whether a date conversion could change any of those.
  involves_dates: Bool = false,
}

// Chains that differ only in their date conversion. There can be hundreds, one for each year, but
// they all agree on a clue that doesn't involve dates.
pub data Family { chains: List<Chain> } where chains.size >= 1

// Returns enough of the chains to stand for them all on this clue.
pub fn Family.chains_for(self, clue: Clue) -> [Chain] {
  if clue.involves_dates { @chains } else { @chains[..1] }
}

// A chain with a step that never leads to a record is left out, since it can't explain anything
// that it wouldn't explain without that step.
pub data Findings { clues: List<Clue>, families: List<Family> }

// The steps to try for one kind of damage.
type Stage { kind: Kind, steps: List<Step> }

// Where some steps can take a text: the positions of the clues that they reach, and whether a date
// conversion changes anything on the way, even on a way that reaches none.
type Trail { reached: List<Size> = [], meets_date: Bool = false }

// The position of each distinct text among the clues, and the steps that have led to one so far.
type Tracker { clue_at: Map<Text, Size>, useful_steps: Set<Step> = Set() }

fn Tracker.new(texts: [Text]) -> Tracker {
  var clue_at = Map<Text, Size>()
  for at, text in texts { clue_at[text] = at }
  Tracker { clue_at }
}

pub fn search(known: [Text], records: [Text], kinds: [Kind]) -> Findings {
  claim every family in result.families {
    every chain in family.chains { are_of(chain.steps, kinds) }
  }

  texts = Set.of(records).keys()
  var clues = texts.map(text => Clue { text }), tracker = Tracker.new(texts)

  may_truncate = kinds.has(:truncation)
  stages = spreadsheet_order.filter(kind => kinds.has(kind)).map(kind => stage_for(kind, texts))
  var cut_last = copy stages
  if may_truncate { cut_last.push(stage_for(:truncation, texts)) }

  prove every stage in stages { are_of(stage.steps, kinds) }
  prove every stage in cut_last { are_of(stage.steps, kinds) }

  // Sorted identifiers share their first characters with their neighbors, and so they share what
  // comes of cutting them first.
  var by_cut = List<Trail>(), previous: Str = ""
  for suspect in List.filled_by(known.size, at => at).sorted_by(at => known[at][..]) {
    invariant every step in tracker.useful_steps { kinds.has(step.kind()) }

    original = known[suspect]
    if may_truncate {
      tracker.follow_cuts(original, previous, stages, edit by_cut)
      previous = original
    }

    var trail = joined(by_cut)
    tracker.follow(original, cut_last, edit trail)
    add_suspect(edit clues, suspect, trail)
  }

  // The steps are put in a fixed order, so that the chains don't depend on the order of the rows.
  useful = tracker.useful_steps
  cuts = useful.filter_map(step => if step is :truncation(width) { width } else { none }).sorted()
  steps = stages.flat_map(stage => stage.steps.filter(step => useful.has(step)))
  prove every width in cuts { useful.has(:truncation(width)) }
  prove are_of(steps, kinds)
  Findings { clues, families: families_of(steps, cuts) }
}

fn stage_for(kind: Kind, texts: [Text]) -> Stage {
  claim result.kind == kind
  claim every step in result.steps { step.kind() == kind and is_worth_trying(step, texts) }
  claim every step: Step {
    if step.kind() == kind and is_worth_trying(step, texts) {
      result.steps.has(step)
        or (step is :truncation(width) and every text in texts { text.char_count() != width })
    }
  }

  steps: List<Step> = match kind {
    :lost_zeros => [:lost_zeros]
    :rounding => numbers.roundings_to_try(texts).flat_map(rounding => at_each_precision(rounding))
    :date_conversion => dates.conversions_to_try(texts).map(each => Step.date_conversion(each))
    // As the last step, a truncation leaves text of exactly its width.
    :truncation => Set.of(texts.filter_map(text => Width.of(text.char_count())))
      .map(width => Step.truncation(width))
  }

  Stage { kind, steps }
}

// The mildest comes first, so that it's the one that's named when several fit.
fn at_each_precision(rounding: Rounding) -> List<Step> {
  claim every step in result { step is :rounding(each, _) and each == rounding }
  claim every precision: Precision { result.has(:rounding(rounding, precision)) }

  List.filled_by(numbers.max_precision, at => Step.rounding(rounding, numbers.max_precision - at))
}

// Adds everything that the stages can make of the text to the trail.
fn Tracker.follow(edit self, text: Str, stages: [Stage], edit trail: Trail) {
  decreases stages.size
  proved require are_staged(stages)
  claim @covers(text, stages, trail, old trail.reached.size)
  claim @extends(old self) and trail.extends(old trail)
  claim every step in @useful_steps { (old @useful_steps).has(step) or has_step(stages, step) }

  if @clue_at.get(text) is some(at) { trail.reached.push(at) }
  for at, stage in stages {
    invariant @extends(old self) and trail.extends(old trail)
    invariant every step in @useful_steps {
      (old @useful_steps).has(step) or has_step(stages, step)
    }

    invariant every steps: List<Step> {
      if is_path(steps, text, stages) and (steps.is_empty() or has_step(stages[..at], steps[0])) {
        @has_followed(steps, after_steps(steps, text), trail, old trail.reached.size)
      }
    }

    if stage.kind == :date_conversion and not dates.looks_like_date(text) {
      prove every steps: List<Step> {
        if is_path(steps, text, stages) and steps.size > 0 and stage.steps.has(steps[0]) { false }
      } by {
        path_goes_on(steps, text, stages, at)
      }

      continue
    }

    for done, step in stage.steps {
      invariant @extends(old self) and trail.extends(old trail)
      invariant every each in @useful_steps {
        (old @useful_steps).has(each) or has_step(stages, each)
      }

      invariant every steps: List<Step> {
        if is_path(steps, text, stages)
            and (steps.is_empty()
              or has_step(stages[..at], steps[0])
              or stage.steps[..done].has(steps[0])) {
          @has_followed(steps, after_steps(steps, text), trail, old trail.reached.size)
        }
      }

      damaged = step.change(text) else continue
      if stage.kind == :date_conversion { trail.meets_date = true }
      before = trail.reached.size

      // allow(deep-input): Each call has fewer stages, and there are at most four.
      @follow(damaged, stages[at + 1..], edit trail)
      if trail.reached.size > before { @useful_steps.add(step) }
      prove every steps: List<Step> {
        if is_path(steps, text, stages) and steps.size > 0 and steps[0] == step {
          @has_followed(steps, after_steps(steps, text), trail, old trail.reached.size)
        }
      } by {
        path_goes_on(steps, text, stages, at)
      }
    }
  }
}

// Turns the previous identifier's trails into the original's. There's one for each width that
// would cut it, from a width of 1.
fn Tracker.follow_cuts(
  edit self,
  original: Str,
  previous: Str,
  stages: [Stage],
  edit by_cut: List<Trail>,
) {
  proved require are_staged(stages)

  by_cut.truncate(original.common_prefix(previous).char_count())
  for width in by_cut.size + 1..original.char_count() {
    var trail = Trail {}
    @follow(original.first_chars(width), stages, edit trail)
    if not trail.reached.is_empty() { @useful_steps.add(:truncation(width)) }
    by_cut.push(trail)
  }
}

fn joined(trails: [Trail]) -> Trail {
  Trail {
    reached: trails.flat_map(trail => trail.reached),
    meets_date: trails.any(trail => trail.meets_date),
  }
}

fn add_suspect(edit clues: List<Clue>, suspect: Size, trail: Trail) {
  for at in trail.reached {
    edit clue = clues[at]
    if clue.suspects.last() != suspect { clue.suspects.push(suspect) }
    if trail.meets_date { clue.involves_dates = true }
  }
}

// Returns every chain that can be made of a spreadsheet's steps and one of the cuts.
fn families_of(steps: [Step], cuts: [Width]) -> List<Family> {
  claim every family in result {
    every chain in family.chains {
      every step in chain.steps {
        steps.has(step) or (step is :truncation(width) and cuts.has(width))
      }
    }
  }

  var families = List<Family>()
  conversions = at_most_one(steps, :date_conversion)
  for rounding in at_most_one(steps, :rounding) {
    for zeros in at_most_one(steps, :lost_zeros) {
      uncut = conversions.map(conversion => rounding + zeros + conversion)
      families.push(Family { chains: uncut.map(each => Chain { steps: each }) })
      for width in cuts {
        cut = [Step.truncation(width)]
        families.push(Family { chains: uncut.map(each => Chain { steps: each + cut }) })
        families.push(Family { chains: uncut.map(each => Chain { steps: cut + each }) })
      }
    }
  }

  families
}

// Returns the ways to take no step of this kind, or one.
fn at_most_one(steps: [Step], kind: Kind) -> List<List<Step>> {
  claim every choice in result {
    every step in choice { steps.has(step) }
  }

  var choices: List<List<Step>> = [[]]
  for step in steps {
    if step.kind() == kind { choices.push([step]) }
  }

  choices
}
