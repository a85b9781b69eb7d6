// Chains that differ only in their date conversion. There can be over a thousand, with one for each
// style and year, so this module avoids storing or trying them one by one.

part proofs/family

import ./acceptance { can_explain, is_lossy, score }
import ./damage { Chain, Step, after_steps }
import ./dates { DateConversion }

// The steps at which a family's chains differ: one date conversion, or none.
pub type Choice = List<Step>

pub spec fn is_date_choice(steps: [Step]) -> Bool {
  steps.is_empty() or (steps.size == 1 and steps[0] is :date_conversion(_))
}

fn conversion_in(choice: [Step]) -> DateConversion? {
  if choice is [:date_conversion(conversion)] { conversion } else { none }
}

// A chain has at most one step of each kind besides its conversion.
const max_fixed_steps = 4

// Each chain has the steps of the front, then one of the choices, and then those of the back. There
// can be thousands of families with thousands of choices, so they share their lists of those.
pub type Family {
  pub readonly front: Chain,
  pub readonly choices: Frozen<List<Choice>>,
  pub readonly back: Chain,
  pub readonly chains: ProofOnly<List<Chain>>,
} where choices.value.size >= 1
  claim every choice in @choices.value { is_date_choice(choice) }
  claim @front.steps.size + @back.steps.size <= max_fixed_steps
  claim @chains.size == @choices.value.size
  claim every at, chain in @chains {
    chain.steps == @front.steps + @choices.value[at] + @back.steps
  }

pub spec fn is_among(chain: Chain, families: [Family]) -> Bool {
  any family in families { family.chains.has(chain) }
}

pub spec fn is_part_of(part: Family, families: [Family]) -> Bool {
  any family in families {
    every chain in part.chains { family.chains.has(chain) }
  }
}

// Whether the chain takes each identifier to any record that the steps do, and needs no more
// support.
pub spec fn stands_for(chain: Chain, steps: [Step], known: [Text], records: [Text]) -> Bool {
  (is_lossy(steps) or not is_lossy(chain.steps)) and every id in known {
    every record in records {
      if after_steps(steps, id) == record { after_steps(chain.steps, id) == record }
    }
  }
}

pub spec fn has_stand_in(
  steps: [Step],
  families: [Family],
  known: [Text],
  records: [Text],
) -> Bool {
  any family in families {
    any chain in family.chains { stands_for(chain, steps, known, records) }
  }
}

pub fn Family.new(front: [Step], choices: Frozen<List<Choice>>, back: [Step]) -> Family {
  proved require choices.value.size >= 1, every choice in choices.value { is_date_choice(choice) }
  proved require front.size + back.size <= max_fixed_steps
  claim result.chains.size == choices.value.size
  claim every at, chain in result.chains { chain.steps == front + choices.value[at] + back }

  Family {
    front: Chain { steps: front },
    choices,
    back: Chain { steps: back },
    chains: proof_only(choices.value.map(choice => Chain { steps: front + choice + back })),
  }
}

pub fn Family.chain(self, member: Size) -> Chain {
  proved require member < @chains.size
  claim result == @chains[member]

  Chain { steps: @front.steps + @choices.value[member] + @back.steps }
}

// Keeps one copy of each list of choices.
pub type ChoicePool { lists: Map<List<Choice>, Frozen<List<Choice>>> }
  claim every choices, kept in @lists { kept.value == choices }

pub fn ChoicePool.new() -> ChoicePool { ChoicePool { lists: Map() } }

fn ChoicePool.share(edit self, choices: List<Choice>) -> Frozen<List<Choice>> {
  claim result.value == choices

  if not @lists.has(choices) { @lists[choices] = Frozen.of(choices) }
  @lists[choices]
}

// Returns the family of just the chains at these positions.
pub fn Family.with_only(self, members: [Size], edit pool: ChoicePool) -> Family {
  proved require members.size >= 1, every member in members { member < @chains.size }
  claim every member in members { result.chains.has(@chains[member]) }
  claim every chain in result.chains {
    any member in members { chain == @chains[member] }
  }

  choices = members.map(member => @choices.value[member])
  Family.new(@front.steps, pool.share(choices), @back.steps)
}

// Returns the first chain as a family of its own, and then the others if there are any.
pub fn Family.split_after_first(self, edit pool: ChoicePool) -> List<Family> {
  claim every part in result {
    every chain in part.chains { @chains.has(chain) }
  }

  claim every chain in @chains {
    any part in result { part.chains.has(chain) }
  }

  if @choices.value.size == 1 { return [self] }
  others = List.filled_by(@choices.value.size - 1, at => Size(at + 1))
  prove every at in 1..@chains.size { others[at - 1] == at and others.has(at) }
  [@with_only([0], edit pool), @with_only(others, edit pool)]
}

// Returns whether the chains cut or round. A conversion does neither, so they're all alike in that.
pub fn Family.is_lossy(self) -> Bool {
  claim every chain in @chains { is_lossy(chain.steps) == result }

  @back.steps.any(step => step.is_lossy()) or @front.steps.any(step => step.is_lossy())
}

// Takes a text that has been through a family's front the rest of the way.
fn finish(text: Str, conversion: DateConversion?, back: Chain) -> Text {
  claim result == finished(text, conversion, back)

  if conversion?.convert(text) is some(date) { back.apply(date) } else { back.apply(text) }
}

// Returns what all the chains make of the identifier, or none if it reaches them as a date.
pub fn Family.common_text(self, id: Str) -> Text? {
  claim if result is some(text) {
    every chain in @chains { after_steps(chain.steps, id) == text }
  }

  text = @front.apply(id)
  if dates.is_date(text) { none } else { @back.apply(text) }
}

// Returns every text that the chains make of the identifier, with the position of a chain that
// does. Those are in order, and include the first for each text.
pub fn Family.images(self, id: Str) -> List<(Size, Text)> {
  claim every image in result {
    @chains.get(image.0) is some(chain) and after_steps(chain.steps, id) == image.1
  }

  claim every chain in @chains {
    any image in result { after_steps(chain.steps, id) == image.1 }
  }

  if @common_text(id) is some(text) { return [(0, text)] }

  // A date that has its own year comes out the same from a run of chains that only differ in
  // theirs.
  date = @front.apply(id)
  lacks_year = dates.lacks_year(date)
  var images = List<(Size, Text)>(), previous: DateConversion? = none
  for member, choice in @choices.value {
    invariant member == 0 or any image in images { image.1 == finished(date, previous, @back) }

    each = conversion_in(choice)
    conversion = if lacks_year { each } else { each?.without_year() }
    prove after_steps(@chains[member].steps, id) == finished(date, conversion, @back) by {
      goes_through(self, member, id)
      if each is some(with_year) { dates.year_only_fills_in(with_year, date) }
    }

    if member == 0 or conversion != previous {
      images.push((member, finish(date, conversion, @back)))
    }

    previous = conversion
  }

  images
}

// Returns how many of the texts each chain can make of the identifiers.
pub fn Family.scores(self, ids: [Text], texts: [Text], edit cache: DateCache) -> List<Size> {
  proved require texts.all_distinct(text => text), every text in texts { cache.texts.has(text) }
  claim identical(cache.texts, old cache.texts)
  claim result.size == @chains.size
  claim every at, chain in @chains { result[at] == score(chain.steps, ids, texts) }

  // Only the dates that lack a year have to be tried with every year, and there are few of those.
  midway = Set.of(ids.map(id => @front.apply(id))).keys()
  yearless = Batch { midway: midway.filter(text => dates.lacks_year(text)), back: @back }
  others = Batch { midway: midway.filter(text => not dates.lacks_year(text)), back: @back }
  yearless_at = cache.add(yearless)
  others_at = cache.add(others)

  wanted = Set.of(texts)
  var from_others = Map<DateConversion?, Set<Text>>(), scores = List<Size>()
  for done, choice in @choices.value {
    invariant cache.batches.get(yearless_at) == yearless and cache.batches.get(others_at) == others
    invariant every at in 0..done { scores[at] == score(@chains[at].steps, ids, texts) }
    invariant every plain, reached in from_others { others.reaches(reached, plain, wanted) }

    conversion = conversion_in(choice)
    plain = conversion?.without_year()
    if not from_others.has(plain) { from_others[plain] = cache.reached(others_at, plain, wanted) }

    shared = from_others[plain]
    own = cache.reached(yearless_at, conversion, wanted)
    proof reaches_what_fits(self, done, ids, yearless, others, wanted, shared, own)
    proof counts_both(texts, shared, own)
    scores.push(shared.size + own.count(text => not shared.has(text)))
  }

  scores
}

// Some texts that have been through a family's front, and the steps that follow their conversion.
data Batch { midway: List<Text>, back: Chain }

// Returns the wanted texts that come of finishing the batch.
fn Batch.reached(self, conversion: DateConversion?, wanted: Set<Text>) -> Set<Text> {
  claim @reaches(result, conversion, wanted)

  var reached = Set<Text>()
  for each in @midway {
    text = finish(each, conversion, @back)
    if wanted.has(text) { reached.add(text) }
  }

  reached
}

// Remembers which of a round's texts each conversion makes of each batch. Thousands of families
// only differ in what they do to numbers, and so they bring the same few batches of dates.
pub type DateCache {
  pub readonly texts: Set<Text>,
  batches: List<Batch> = [],
  found: Map<(Size, DateConversion?), List<Text>> = Map(),
}
  claim every (at, conversion), reached in @found {
    @batches.get(at) is some(batch) and batch.lists(reached, conversion, @texts)
  }

pub fn DateCache.new(texts: [Text]) -> DateCache {
  claim every text in texts { result.texts.has(text) }

  DateCache { texts: Set.of(texts) }
}

// Returns the batch's position, and adds it if it's new.
fn DateCache.add(edit self, batch: Batch) -> Size {
  claim identical(@texts, old @texts) and (old @batches).is_prefix_of(@batches)
  claim @batches.get(result) == batch

  if @batches.find(batch) is some(at) { return at }
  @batches.push(batch)
  @batches.size - 1
}

// Returns the wanted texts that come of finishing the batch at this position.
fn DateCache.reached(
  edit self,
  at: Size,
  conversion: DateConversion?,
  wanted: Set<Text>,
) -> Set<Text> {
  proved require at < @batches.size, every text in wanted { @texts.has(text) }
  claim identical(@texts, old @texts) and @batches == old @batches
  claim @batches[at].reaches(result, conversion, wanted)

  key = (at, conversion)
  if not @found.has(key) {
    @found[key] = @batches[at].reached(conversion, @texts).keys()
  }

  prove @batches[at].lists(@found[key], conversion, @texts)
  Set.of(@found[key].filter(text => wanted.has(text)))
}
