// Chains that differ only in their date conversion. There can be over a thousand, with one for each
// style and year, so this module avoids trying them one by one.

part proofs/family

import ./acceptance { can_explain, score }
import ./damage { Chain, Step, after_steps }
import ./dates { DateConversion }

// Each chain has the steps of the front, then perhaps a conversion, and then those of the back.
pub type Family { front: Chain, back: Chain, pub readonly chains: List<Chain> }
  where chains.size >= 1
  claim every chain in @chains { is_between(chain.steps, @front.steps, @back.steps) }

spec fn is_between(steps: [Step], front: [Step], back: [Step]) -> Bool {
  if steps.get(front.size) is some(:date_conversion(conversion)) {
    steps == front + [Step.date_conversion(conversion)] + back
  } else {
    steps == front + back
  }
}

// Whether the steps are one date conversion, or none.
pub spec fn is_date_choice(steps: [Step]) -> Bool {
  steps.is_empty() or (steps.size == 1 and steps[0] is :date_conversion(_))
}

// Returns the chains that have each choice of conversion between the same steps.
pub fn Family.new(front: [Step], choices: [List<Step>], back: [Step]) -> Family {
  proved require choices.size >= 1, every choice in choices { is_date_choice(choice) }
  proved require every step in back { step is not :date_conversion(_) }
  claim result.chains.size == choices.size
  claim every at, chain in result.chains { chain.steps == front + choices[at] + back }

  Family {
    front: Chain { steps: front },
    back: Chain { steps: back },
    chains: choices.map(choice => Chain { steps: copy front + choice + back }),
  }
}

pub fn Family.with_only(self, take chains: List<Chain>) -> Family {
  proved require chains.size >= 1, every chain in chains { @chains.has(chain) }
  claim result.chains == chains

  Family { front: @front, back: @back, chains }
}

// Returns the first chain as a family of its own, and then the others if there are any.
pub fn Family.split_after_first(self) -> List<Family> {
  claim every part in result {
    every chain in part.chains { @chains.has(chain) }
  }

  claim every chain in @chains {
    any part in result { part.chains.has(chain) }
  }

  if @chains.size == 1 { [self] } else { [@with_only(@chains[..1]), @with_only(@chains[1..])] }
}

// Returns whether the chains cut or round. A conversion does neither, so they're all alike in that.
pub fn Family.is_lossy(self) -> Bool {
  claim every chain in @chains { acceptance.is_lossy(chain.steps) == result }

  @chains[0].steps.any(step => step.kind() is :truncation | :rounding)
}

fn Family.conversion_in(self, chain: Chain) -> DateConversion? {
  :date_conversion(conversion) = try chain.steps.get(@front.steps.size) else return none
  conversion
}

// Takes a text that has been through the front the rest of the way.
fn Family.finish(self, text: Str, conversion: DateConversion?) -> Text {
  claim result == @finished(text, conversion)

  if conversion?.convert(text) is some(date) { @back.apply(date) } else { @back.apply(text) }
}

// Returns what all the chains make of the identifier, or none if it reaches them as a date.
pub fn Family.common_text(self, id: Str) -> Text? {
  claim if result is some(text) {
    every chain in @chains { after_steps(chain.steps, id) == text }
  }

  text = @front.apply(id)
  prove every chain in @chains {
    after_steps(chain.steps, id) == @finished(text, @conversion_in(chain))
  } by {
    goes_through(self, chain, id)
  }

  if dates.is_date(text) { none } else { @back.apply(text) }
}

// Returns enough of the chains to stand for them all on this identifier.
pub fn Family.chains_for(self, id: Str) -> [Chain] {
  if @common_text(id) is none { @chains } else { @chains[..1] }
}

// Returns how many of the texts each chain can make of the identifiers.
pub fn Family.scores(self, ids: [Text], texts: [Text]) -> List<Size> {
  proved require texts.all_distinct(text => text)
  claim result.size == @chains.size
  claim every at, chain in @chains { result[at] == score(chain.steps, ids, texts) }

  // Only the dates that lack a year have to be tried with every year, and there are few of those.
  midway = Set.of(ids.map(id => @front.apply(id))).keys()
  yearless = midway.filter(text => dates.lacks_year(text))
  others = midway.filter(text => not dates.lacks_year(text))

  wanted = Set.of(texts)
  var from_others = Map<DateConversion?, Set<Text>>(), scores = List<Size>()
  for done, chain in @chains {
    invariant scores.size == done
    invariant every at in 0..done { scores[at] == score(@chains[at].steps, ids, texts) }
    invariant every plain, reached in from_others { @reaches(reached, others, plain, wanted) }

    conversion = @conversion_in(chain)
    plain = conversion?.without_year()
    if not from_others.has(plain) { from_others[plain] = @reached(others, plain, wanted) }

    shared = from_others[plain]
    own = @reached(yearless, conversion, wanted)
    proof reaches_what_fits(self, chain, ids, yearless, others, wanted, shared, own)
    proof counts_both(texts, shared, own)
    prove score(chain.steps, ids, texts) == texts.count(text => shared.has(text) or own.has(text))
    scores.push(shared.size + own.count(text => not shared.has(text)))
  }

  scores
}

// Returns the wanted texts that come of finishing these.
fn Family.reached(
  self,
  midway: [Text],
  conversion: DateConversion?,
  wanted: Set<Text>,
) -> Set<Text> {
  claim @reaches(result, midway, conversion, wanted)

  var reached = Set<Text>()
  for each in midway {
    text = @finish(each, conversion)
    if wanted.has(text) { reached.add(text) }
  }

  reached
}
