// Tries every short chain on every identifier, to find which could be behind each record.
//
// A chain has at most one step of each kind. A spreadsheet's own steps come in a fixed order, and
// the identifier may be truncated either before them or after them.

import ./damage { Chain, Kind, Step }
import ./dates
import ./numbers { Rounding }

// Rounding comes first, since it can leave zeros at the end of a fraction.
const spreadsheet_order: List<Kind> = [:rounding, :lost_zeros, :date_conversion]

// One of the column's distinct texts, with the positions of the identifiers that could be behind
// it.
pub data Clue { text: Text, suspects: List<Size> = [] }

// The chains are shortest first. One with a step that never leads to a record is left out, since it
// can't explain anything that it wouldn't explain without that step.
pub data Findings { clues: List<Clue>, chains: List<Chain> }

// The steps to try for one kind of damage.
type Stage { kind: Kind, steps: List<Step> }

// What the search has found so far.
type Trail { clues: List<Clue>, clue_at: Map<Text, Size>, useful_steps: Set<Step> = Set() }

pub fn search(known: [Text], records: [Text], kinds: [Kind]) -> Findings {
  texts = Set.of(records).keys()
  var trail = Trail { clues: texts.map(text => Clue { text }), clue_at: Map() }
  for at, text in texts { trail.clue_at[text] = at }

  may_truncate = kinds.has(:truncation)
  stages = spreadsheet_order.filter(kind => kinds.has(kind)).map(kind => stage_for(kind, texts))
  var cut_last = copy stages
  if may_truncate { cut_last.push(stage_for(:truncation, texts)) }

  for suspect, original in known {
    _ = trail.follow(suspect, original, cut_last)
    if not may_truncate { continue }
    for width in 1..original.char_count() {
      if trail.follow(suspect, original.first_chars(width), stages) {
        trail.useful_steps.add(:truncation(width))
      }
    }
  }

  Findings { chains: chains_of(trail.useful_steps.keys()), clues: take trail.clues }
}

fn stage_for(kind: Kind, texts: [Text]) -> Stage {
  steps: List<Step> = match kind {
    :lost_zeros => [:lost_zeros]
    :rounding => Rounding.all.flat_map(rounding => roundings(rounding))
    :date_conversion => dates.conversions_to_try(texts).map(each => Step.date_conversion(each))
    // As the last step, a truncation leaves text of exactly its width.
    :truncation => Set.of(texts.map(text => text.char_count()))
      .keys()
      .sorted()
      .filter(width => width >= 1)
      .map(width => Step.truncation(width))
  }

  Stage { kind, steps }
}

fn roundings(rounding: Rounding) -> List<Step> {
  List.filled_by(numbers.max_precision, at => Step.rounding(rounding, at + 1))
}

// Notes the suspect against every record that the stages can make of the text, and returns whether
// there was one.
fn Trail.follow(edit self, suspect: Size, text: Str, stages: [Stage]) -> Bool {
  var is_found = false
  if @clue_at.get(text) is some(at) {
    is_found = true
    if @clues[at].suspects.last() != suspect { @clues[at].suspects.push(suspect) }
  }

  for at, stage in stages {
    if stage.kind == :date_conversion and not dates.looks_like_date(text) { continue }
    for step in stage.steps {
      damaged = step.change(text) else continue
      if @follow(suspect, damaged, stages[at + 1..]) {
        is_found = true
        @useful_steps.add(step)
      }
    }
  }

  is_found
}

// Returns every chain that can be made of these steps, shortest first.
fn chains_of(steps: [Step]) -> List<Chain> {
  var uncut: List<List<Step>> = [[]]
  for kind in spreadsheet_order {
    choices = steps.filter(step => step.kind() == kind)
    uncut += uncut.flat_map(before => choices.map(step => before + [step]))
  }

  var chains = uncut.map(each => Chain { steps: each })
  for cut in steps.filter(step => step.kind() == :truncation) {
    for others in uncut {
      chains.push(Chain { steps: others + [cut] })
      if not others.is_empty() { chains.push(Chain { steps: [cut] + others }) }
    }
  }

  chains.sort_by(chain => chain.steps.size)
  chains
}
