// The steps of damage, and chains of them.

import ./dates { DateConversion }
import ./numbers { FloatStyle, Precision, Rounding }

// The kinds of damage that a caller can ask to have considered.
pub type Kind = lost_zeros | rounding | truncation | date_conversion | float_conversion

// How many characters a field has room for.
pub type Width = Int where it >= 1

pub type Step =
  | lost_zeros
  | rounding(Rounding, Precision)
  | truncation(Width)
  | date_conversion(DateConversion)
  | float_conversion(FloatStyle)

Step is Shown {
  fn text(self) -> Text {
    match self {
      :lost_zeros => "zeros lost"
      :rounding(rounding, precision) => {
        "{rounding_verb(rounding)} {precision.with_noun("digit", "digits")}"
      }
      :truncation(width) => "cut to {width.with_noun("character", "characters")}"
      :date_conversion(conversion) => "{conversion}"
      :float_conversion(style) => "read as a float ({style.name})"
    }
  }
}

table rounding_verb(rounding: Rounding) -> Str {
  :zeroed     => "zeroed after"
  :nearest    => "rounded to"
  :general    => "shown in General format with"
  :scientific => "shown in scientific format with"
}

pub fn Step.kind(self) -> Kind {
  match self {
    :lost_zeros => :lost_zeros
    :rounding(_, _) => :rounding
    :truncation(_) => :truncation
    :date_conversion(_) => :date_conversion
    :float_conversion(_) => :float_conversion
  }
}

// Returns whether it's a cut or a rounding, either of which can fit almost any short record.
internal fn Step.is_lossy(self) -> Bool { @kind() is :truncation | :rounding }

// Returns what this step turns the text into, or none if it leaves the text as it is.
pub fn Step.change(self, text: Str) -> Text? {
  claim never panics

  damaged: Text = match self {
    :lost_zeros => try numbers.lose_zeros(text)
    :rounding(rounding, precision) => try numbers.round(text, rounding, precision)
    :truncation(width) => text.first_chars(width)
    :date_conversion(conversion) => try conversion.convert(text)
    :float_conversion(style) => try numbers.through_float(text, style)
  }

  if damaged == text { none } else { damaged }
}

pub fn Step.has_year(self) -> Bool {
  self is :date_conversion(conversion) and conversion.year is not none
}

pub spec fn Step.without_year(self) -> Step {
  claim result.kind() == @kind() and not result.has_year()

  if self is :date_conversion(conversion) {
    :date_conversion(conversion.without_year())
  } else {
    self
  }
}

pub proof fn year_only_fills_in(step: Step, text: Str) {
  require text.size <= Size.max_items()
  claim step.without_year().change(text) == step.change(text)
    or (dates.lacks_year(text) and step.without_year().change(text) is none)

  if step is :date_conversion(conversion) { dates.year_only_fills_in(conversion, text) }
}

// Steps that happen one after another. A chain with no steps does no damage.
pub data Chain { steps: List<Step> = [] }

Chain is Shown {
  fn text(self) -> Text {
    if @steps.is_empty() { "undamaged" } else { @steps.map(step => "{step}").join(", then ") }
  }
}

pub fn Chain.float_style(self) -> FloatStyle? {
  @steps.filter_map(step => if step is :float_conversion(style) { style } else { none }).first()
}

// Whether the steps do only these kinds of damage.
pub spec fn are_of(steps: [Step], kinds: [Kind]) -> Bool {
  every step in steps { kinds.has(step.kind()) }
}

pub spec fn after_steps(steps: [Step], original: Str) -> Str {
  require original.size <= Size.max_items()
  claim result.size <= Size.max_items()

  last = steps.last() else return original
  before = after_steps(steps[..steps.size - 1], original)
  last.change(before) else before
}

// Whether none of the steps passes over what the ones before it have made of the original.
pub spec fn all_change(steps: [Step], original: Str) -> Bool {
  every at, step in steps { step.change(after_steps(steps[..at], original)) is not none }
}

// The steps that change the original, when they all happen one after another.
pub spec fn changing_steps(steps: [Step], original: Str) -> [Step] {
  require original.size <= Size.max_items()
  claim after_steps(result, original) == after_steps(steps, original)
  claim all_change(result, original) and every step in result { steps.has(step) }

  last = steps.last() else return []
  front = steps[..steps.size - 1]
  passes_over = last.change(after_steps(front, original)) is none
  changing_steps(front, original) + if passes_over { [] } else { [last] }
}

pub proof fn one_after_another(first: [Step], then: [Step], text: Str) {
  require text.size <= Size.max_items()
  claim after_steps(first + then, text) == after_steps(then, after_steps(first, text))

  if then.size > 0 { one_after_another(first, then[..then.size - 1], text) }
}

// Returns what the chain makes of an identifier. As in a spreadsheet, a step passes over any text
// that it doesn't apply to, so one chain can describe a whole column.
pub fn Chain.apply(self, original: Str) -> Text {
  claim result == after_steps(@steps, original)

  var text: Text = original
  for step in @steps {
    if step.change(text) is some(damaged) { text = damaged }
  }

  text
}

// Returns the chain without the steps that pass over this identifier.
pub fn Chain.trimmed_for(self, original: Str) -> Chain {
  claim result.steps == changing_steps(@steps, original)

  var text: Text = original, steps = List<Step>()
  for at, step in @steps {
    invariant text == after_steps(@steps[..at], original)
      and steps == changing_steps(@steps[..at], original)

    if step.change(text) is some(damaged) {
      text = damaged
      steps.push(step)
    }
  }

  Chain { steps }
}
