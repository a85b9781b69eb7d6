// Compares the package with a slow model of README.md's rules, on columns that are full of
// collisions. The model shares only the steps of damage with the package, and they have tests of
// their own.

import random
import time
import unmangle {
  Chain, DateConversion, DateOrder, DateStyle, FloatStyle, Hazard, Kind, Rounding, Step, Support,
}
import ./reports { offered, originals }

// What a chain makes of each known identifier, in order. That's all that the rules ask of a chain,
// so the model tries every chain, and only keeps one copy of each image.
type Image = List<Text>

fn steps_of(
  kind: Kind,
  roundings: [Rounding],
  floats: [FloatStyle],
  years: [Int],
  widest: Int,
) -> List<Step> {
  var steps = List<Step>()
  match kind {
    :lost_zeros => steps.push(:lost_zeros)
    :truncation => for width in 1..=widest { steps.push(:truncation(width)) }
    :rounding => for rounding in roundings {
      for precision in 1..=17 { steps.push(:rounding(rounding, precision)) }
    }
    :float_conversion => for style in floats { steps.push(:float_conversion(style)) }
    :date_conversion => for style in DateStyle.all {
      for order in DateOrder.all {
        steps.push(:date_conversion(DateConversion { order, style }))
        for year in years {
          steps.push(:date_conversion(DateConversion { order, style, year }))
        }
      }
    }
  }

  steps
}

fn is_digits(text: Str) -> Bool {
  text != "" and text.trim_start_chars(ascii_set("0123456789")) == ""
}

fn unsigned(text: Str) -> Str { text.strip_prefix("-") else text.trim_prefix("+") }

fn shows_exponent(record: Str, mark: Ascii) -> Bool {
  [mantissa, exponent] = record.split(mark).list() else return false
  parts = unsigned(mantissa).split('.').list()
  parts.size <= 2 and parts.all(part => is_digits(part)) and is_digits(unsigned(exponent))
}

fn shows_point(record: Str) -> Bool {
  (record.strip_suffix(".0") is some(whole) and is_digits(unsigned(whole)))
    or shows_exponent(record, 'e')
}

// A record shows a year if it's a five-digit serial number or a full date.
fn years_shown(records: [Text]) -> List<Int> {
  var years = List<Int>()
  for record in records {
    if record.size == 5 and record.to_int() is some(serial) and serial >= 10_000 {
      date = time.Date.of(1899, 12, 30)?.plus_days(serial) else panic("the year is in range")
      years.push_unique(date.year)
    }

    for order in DateOrder.all {
      written = DateConversion { order, style: :day_month }.convert(record) else continue
      if written.cut_last('/').1?.to_int() is some(shown) { years.push_unique(shown) }
    }
  }

  years
}

const orders: List<List<Kind>> = [
  [:truncation, :rounding, :lost_zeros, :float_conversion, :date_conversion],
  [:rounding, :lost_zeros, :float_conversion, :date_conversion, :truncation],
]

// Returns the images of all the chains that are tried.
fn all_images(known: [Text], records: [Text], kinds: [Kind]) -> List<Image> {
  has_exponent = records.any(record => shows_exponent(record, 'E'))
  roundings: List<Rounding> = if has_exponent { Rounding.all } else { [:zeroed, :nearest] }
  years = years_shown(records)
  var floats: List<FloatStyle> = [:plain, :whole]
  if records.any(record => shows_point(record)) { floats.push(:point) }
  if has_exponent { floats.push(:capital) }

  var all = Set<Image>()
  for order in orders {
    var images = Set.of([copy known])
    for kind in order.filter(each => kinds.has(each)) {
      for image in images.keys() {
        widest = image.map(text => text.char_count()).max() else 0
        for step in steps_of(kind, roundings, floats, years, widest) {
          images.add(image.map(text => step.change(text) else text))
        }
      }
    }

    all.add_all(images)
  }

  all.keys()
}

// Returns the images of all the chains that tie in some round.
fn accepted_images(known: [Text], records: [Text], kinds: [Kind], support: Support) -> List<Image> {
  images = all_images(known, records, kinds)
  mild_kinds = kinds.filter(kind => kind is :lost_zeros | :float_conversion | :date_conversion)
  mild_images = Set.of(all_images(known, records, mild_kinds))
  texts = Set.of(records).keys()

  var accepted: List<Image> = [copy known], left = copy texts, is_first = true
  loop {
    // A chain that lacks its support scores nothing.
    scores = images.map(image => {
      score = left.count(text => image.has(text))
      is_supported = score >= support.min_texts
        and score * 100 >= left.size * support.min_percent
        and (score * 50 >= texts.size or score >= support.lossy_cap or mild_images.has(image))

      if is_first or is_supported { score } else { 0 }
    })

    top = scores.max() else panic("there's always the empty chain")
    if top == 0 { return accepted }

    for at, image in images {
      if scores[at] == top { accepted.push(image) }
    }

    left.retain(text => not accepted.any(image => image.has(text)))
    is_first = false
  }
}

// Returns the identifiers that could be behind the text, each once, in the order of the known list.
fn behind(text: Str, known: [Text], images: [Image]) -> List<Text> {
  var found = List<Text>()
  for at, id in known {
    if images.any(image => image[at] == text) { found.push_unique(id) }
  }

  found
}

// Returns the images of the warning's defaults, as NOTES.md lists them.
fn default_images(known: [Text], kinds: [Kind]) -> List<Image> {
  american = Step.date_conversion(DateConversion { order: :month_first, style: :day_month })
  british = Step.date_conversion(DateConversion { order: :day_first, style: :padded_day_month })
  defaults: List<List<Step>> = [
    [],
    [:rounding(:zeroed, 15), :lost_zeros, american],
    [:rounding(:zeroed, 15), :lost_zeros, british],
    [:rounding(:general, 6), :lost_zeros, american],
    [:rounding(:general, 6), :lost_zeros, british],
    [:float_conversion(:plain)],
  ]

  defaults.map(steps => {
    chain = Chain { steps: steps.filter(step => kinds.has(step.kind())) }
    known.map(id => chain.apply(id))
  })
}

fn compare_warning(hazards: [Hazard], known: [Text], images: [Image]) {
  var expected = Map<Text, List<Text>>()
  for image in images {
    for at, text in image {
      if text != known[at] { expected[text] = behind(text, known, images) }
    }
  }

  expect hazards.size == expected.size
  for hazard in hazards {
    expect expected.get(hazard.text) == originals(hazard.candidates)
  }
}

// Returns the positions of the identifiers that the chain takes to a record, with those records.
fn fits_of(chain: Chain, known: [Text], records: [Text]) -> Set<(Size, Text)> {
  var found = Set<(Size, Text)>()
  for at, id in known {
    text = chain.apply(id)
    if records.has(text) { found.add((at, text)) }
  }

  found
}

// Each accepted chain adds something to those before it, and wouldn't with more digits.
fn expect_no_idle_damage(accepted: [Chain], known: [Text], records: [Text]) {
  var covered = fits_of(Chain {}, known, records)
  for chain in accepted[1..] {
    fits = fits_of(chain, known, records)
    expect not covered.has_all(fits)
    covered.add_all(fits)

    for at, step in chain.steps {
      :rounding(rounding, precision) = step else continue
      for higher in precision + 1..=17 {
        var milder = copy chain
        milder.steps[at] = :rounding(rounding, higher)
        expect not fits_of(milder, known, records).has_all(fits)
      }
    }
  }
}

fn style_position(chain: Chain) -> Int {
  FloatStyle.all.find_where(style => chain.steps.has(:float_conversion(style))) else -1
}

// Of the first round's chains with equally many steps, none comes after one with a later style.
fn expect_styles_in_order(accepted: [Chain], known: [Text], records: [Text]) {
  tied = accepted.group_by(chain => {
    Set.of(known.map(id => chain.apply(id)).filter(text => records.has(text))).size
  })

  winners = tied[tied.keys().max() else panic("there's always the empty chain")]
  for _, chains in winners.group_by(chain => chain.steps.size) {
    expect chains.map(chain => style_position(chain)).is_sorted()
  }
}

fn compare_with_model(
  known: [Text],
  rows: [Text],
  kinds: [Kind],
  support: Support,
  placeholders: [Text] = [],
) {
  report = unmangle.recover(known, rows, kinds, support, placeholders)
  records = rows.filter(row => not placeholders.has(row))
  images = accepted_images(known, records, kinds, support)
  expect report.outcomes.map(outcome => outcome is :placeholder(_))
    == rows.map(row => placeholders.has(row))
  expect report.outcomes.map(each => originals(offered(each)))
    == rows.map(row => behind(row, known, images))

  // A marked row's steps come from the first listed chain that fits, if there is one.
  for row, outcome in report.outcomes {
    :placeholder(listed) = outcome else continue
    for each in listed.value {
      expect each.chain.apply(each.original) == rows[row]
      if report.accepted.first_where(chain => chain.apply(each.original) == rows[row])
          is some(first) {
        expect each.chain == first.trimmed_for(each.original)
      }
    }
  }

  for chain in report.accepted { expect images.has(known.map(id => chain.apply(id))) }
  expect_no_idle_damage(report.accepted, known, records)
  expect_styles_in_order(report.accepted, known, records)

  defaults = default_images(known, kinds)
  reported = report.accepted.map(chain => known.map(id => chain.apply(id)))
  compare_warning(report.vulnerable, known, reported + defaults)
  compare_warning(unmangle.find_vulnerable(known, kinds), known, defaults)
}

// The shapes of identifier that a column is drawn from.
type Shape = short | long_number | date

const pieces: List<Text> = [
  "0", "0", "00", "1", "2", "5", "9", "12", "-", "-", ".", "E", "MAR", "é",
]

// With up to two more digits, these lie on both sides of the 12 that General gives an exponent, the
// 15 that Excel keeps and the 17 that it could.
const stems: List<Text> = [
  "1234564999", "12345650000", "99999999999", "41111111111110", "411111111111109",
  "99999999999999", "9007199254740990", "1234567890.1234",
]

const dates: List<Text> = [
  "SEPT2", "SEP2", "9-2", "2-9", "2-Sep", "MARCH1", "3/1/21", "1931-04", "APR31", "44441",
  "044441", "75-5-8", "5-8-75", "13-9-20",
]

fn pick(edit rng: random.Rng, choices: [Text]) -> Text { choices[rng.below(choices.size)] }

fn identifier(edit rng: random.Rng, shapes: [Shape]) -> Text {
  match shapes[rng.below(shapes.size)] {
    :short => List.filled_by(1 + rng.below(4), _ => pick(edit rng, pieces)).join("").first_chars(6)
    :long_number => pick(edit rng, ["", "", "0"])
      + pick(edit rng, stems)
      + pick(edit rng, ["", "0", "4", "5", "00", "49", "50", "99"])
    :date => pick(edit rng, dates) + pick(edit rng, ["", "", "", "1", "-A"])
  }
}

// Returns a chain of these kinds. Half of its roundings are Excel's own.
fn trip(edit rng: random.Rng, kinds: [Kind]) -> Chain {
  usual: List<Step> = [:rounding(:zeroed, 15), :rounding(:general, 6)]
  var steps = List<Step>()
  for kind in orders[rng.below(2)] {
    if not kinds.has(kind) or rng.below(3) == 0 { continue }
    choices = if kind == :rounding and rng.below(2) == 0 {
      copy usual
    } else {
      steps_of(
        kind,
        Rounding.all,
        FloatStyle.all,
        [2021],
        widest: if rng.below(2) == 0 { 6 } else { 18 },
      )
    }

    steps.push(choices[rng.below(choices.size)])
  }

  Chain { steps }
}

// Half of these are the default.
fn any_support(edit rng: random.Rng) -> Support {
  if rng.below(2) == 0 { return Support {} }
  percents = [0, 25, 33, 34, 50, 51, 67, 100]
  Support {
    min_texts: 1 + rng.below(3),
    min_percent: percents[rng.below(percents.size)],
    lossy_cap: rng.below(5),
  }
}

// Makes a column from up to three trips and a stray record or two, and compares the outcomes.
fn compare_on_column(seed: u64, shapes: [Shape], kinds: [Kind]) {
  var rng = random.new(seed)
  known = List.filled_by(1 + rng.below(9), _ => identifier(edit rng, shapes))
  trips = List.filled_by(1 + rng.below(3), _ => trip(edit rng, kinds))
  records = known.map(id => trips[rng.below(trips.size)].apply(id))
    + List.filled_by(rng.below(3), _ => identifier(edit rng, shapes))

  compare_with_model(known, records, kinds, any_support(edit rng))
}

test "rounding, zeros and truncation are weighed as in the model" (seed: u64) {
  compare_on_column(seed, [:short], [:rounding, :lost_zeros, :truncation])
}

test "dates, zeros and truncation are weighed as in the model" (seed: u64) {
  compare_on_column(seed, [:short, :short, :date], [:date_conversion, :lost_zeros, :truncation])
}

test "long numbers are weighed as in the model" (seed: u64) {
  compare_on_column(seed, [:long_number], [:rounding, :lost_zeros, :truncation])
}

test "floats, zeros and truncation are weighed as in the model" (seed: u64) {
  compare_on_column(seed, [:short, :long_number], [:float_conversion, :lost_zeros, :truncation])
}

test "a spreadsheet's four kinds together are weighed as in the model" (seed: u64) {
  compare_on_column(seed, Shape.all, [:lost_zeros, :rounding, :truncation, :date_conversion])
}

test "all five kinds together are weighed as in the model" (seed: u64) {
  compare_on_column(seed, Shape.all, Kind.all)
}

test "any choice of kinds is weighed as in the model" (seed: u64, kinds: List<Kind>) {
  compare_on_column(seed, Shape.all, kinds)
}

// These fit a cut, or show a style, an exponent or a year.
const fillers: List<Text> = ["", "0", "1", "9", "0.0", "1e+00", "9.99E+99", "1/1/2021", "44444"]

test "a column with named placeholders is weighed as in the model" (seed: u64) {
  var rng = random.new(seed)
  kinds = Kind.all.filter(_ => rng.below(3) > 0)
  known = List.filled_by(1 + rng.below(9), _ => identifier(edit rng, Shape.all))
  trips = List.filled_by(1 + rng.below(3), _ => trip(edit rng, kinds))
  var rows = known.map(id => trips[rng.below(trips.size)].apply(id))
    + List.filled_by(rng.below(6), _ => pick(edit rng, fillers))

  rng.shuffle(edit rows)
  placeholders = List.filled_by(rng.below(9), _ => pick(edit rng, fillers + rows + known))
  compare_with_model(known, rows, kinds, any_support(edit rng), placeholders)
}

test "marked rows that other trips made are offered what the model offers" (seed: u64) {
  var rng = random.new(seed)
  kinds = Kind.all.filter(_ => rng.below(3) > 0)
  known = List.filled_by(2 + rng.below(8), _ => identifier(edit rng, Shape.all))
  trips = List.filled_by(1 + rng.below(3), _ => trip(edit rng, kinds))

  // With only some of the identifiers in the column, many chains tie that it doesn't need.
  rows = known.filter(_ => rng.below(2) == 0).map(id => trips[rng.below(trips.size)].apply(id))
  placeholders = known.map(id => trip(edit rng, kinds).apply(id)).filter(text => not rows.has(text))
  compare_with_model(known, rows + placeholders, kinds, any_support(edit rng), placeholders)
}

// Identifiers of one letter, which no step changes, so they cost the model little.
fn letters(count: Int) -> List<Text> {
  List.filled_by(count, at => "{Char.of(u32(0x100 + at)) else panic("it's a letter")}")
}

test "what's left of a longer column is weighed as in the model" (seed: u64) {
  var rng = random.new(seed)
  kinds: List<Kind> = [
    :lost_zeros,
    :truncation,
    [Kind.rounding, :date_conversion, :float_conversion][rng.below(3)],
  ]
  ids = List.filled_by(9, _ => identifier(edit rng, [:short, :short, :date]))
  trips = List.filled_by(3, _ => trip(edit rng, kinds))

  // Each identifier is also there intact, so that the damage is left for the later rounds.
  records = ids + ids.map(id => trips[rng.below(trips.size)].apply(id))

  // The count of distinct records is on one side or the other of a multiple of 50.
  padding = letters(50 * (1 + rng.below(3)) + rng.below(2) - Set.of(records).size)
  compare_with_model(ids + padding, records + padding, kinds, any_support(edit rng))
}
