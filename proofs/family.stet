// Why a family's shortcuts give each of its chains' own answers.

part of family

spec fn finished(text: Str, conversion: DateConversion?, back: Chain) -> Str {
  require text.size <= Size.max_items()

  each = conversion else return after_steps(back.steps, text)
  after_steps(back.steps, Step.date_conversion(each).change(text) else text)
}

spec fn Batch.reaches(
  self,
  reached: Set<Text>,
  conversion: DateConversion?,
  wanted: Set<Text>,
) -> Bool {
  every text: Text {
    reached.has(text)
      == (wanted.has(text) and any each in @midway { finished(each, conversion, @back) == text })
  }
}

spec fn Batch.lists(self, reached: [Text], conversion: DateConversion?, wanted: Set<Text>) -> Bool {
  every text: Text {
    reached.has(text)
      == (wanted.has(text) and any each in @midway { finished(each, conversion, @back) == text })
  }
}

proof fn goes_through(family: Family, member: Int, id: Str) {
  require id.size <= Size.max_items(), 0 <= member < family.chains.size

  spec midway = after_steps(family.front.steps, id)
  spec chosen = conversion_in(family.choices.value[member])
  claim after_steps(family.chains[member].steps, id) == finished(midway, chosen, family.back)

  if chosen is some(conversion) {
    damage.one_after_another(
      family.front.steps + [Step.date_conversion(conversion)],
      family.back.steps,
      id,
    )
  }
}

proof fn reaches_what_fits(
  family: Family,
  member: Int,
  ids: [Text],
  yearless: Batch,
  others: Batch,
  wanted: Set<Text>,
  shared: Set<Text>,
  own: Set<Text>,
) {
  require 0 <= member < family.chains.size

  spec chain = family.chains[member]
  spec conversion = conversion_in(family.choices.value[member])

  require every id in ids { id.size <= Size.max_items() }
  require every id in ids {
    any each in yearless.midway + others.midway { each == after_steps(family.front.steps, id) }
  }

  require every each in yearless.midway + others.midway {
    any id in ids { each == after_steps(family.front.steps, id) }
  }

  require every each in others.midway { not dates.lacks_year(each) }
  require yearless.back == family.back, others.back == family.back
  require others.reaches(shared, conversion?.without_year(), wanted)
  require yearless.reaches(own, conversion, wanted)

  claim every text: Text {
    (shared.has(text) or own.has(text))
      == (wanted.has(text) and can_explain(chain.steps, ids, text))
  }

  prove every id in ids {
    after_steps(chain.steps, id)
      == finished(after_steps(family.front.steps, id), conversion, family.back)
  } by {
    goes_through(family, member, id)
  }

  prove every each in others.midway {
    finished(each, conversion?.without_year(), family.back)
      == finished(each, conversion, family.back)
  } by {
    // None of these lacks a year, so the one to fill in makes no difference.
    if conversion is some(with_year) { dates.year_only_fills_in(with_year, each) }
  }
}

// A list without repeats has as many of another's items as that has.
proof fn counts_part(texts: [Text], part: [Text]) {
  require texts.all_distinct(text => text), part.all_distinct(text => text)
  require every text in part { texts.has(text) }
  claim texts.count(text => part.has(text)) == part.size

  found = texts.filter(text => part.has(text))
  pigeonhole(found, text => text, part)
  pigeonhole(part, text => text, found)
}

proof fn counts_both(texts: [Text], shared: Set<Text>, own: Set<Text>) {
  require texts.all_distinct(text => text)
  require every text in shared { texts.has(text) }, every text in own { texts.has(text) }
  claim texts.count(text => shared.has(text) or own.has(text))
    == shared.size + own.count(text => not shared.has(text))

  more = own.keys().filter(text => not shared.has(text))
  both = shared.keys() + more
  counts_part(texts, both)
  prove more.size == own.count(text => not shared.has(text))
  prove every text in texts { both.has(text) == (shared.has(text) or own.has(text)) }
  count_same(texts, text => both.has(text), text => shared.has(text) or own.has(text))
}
