// Compares the package with a slow model of README.md's rules, on columns that are full of
// collisions. The model shares only the steps of damage with the package, and they have tests of
// their own.

import random
import time
import unmangle { Chain, DateConversion, DateOrder, DateStyle, Kind, Outcome, Rounding, Step }

const longest_text = 10

const pieces: List<Text> = [
  "0", "0", "00", "1", "2", "5", "9", "12", "-", "-", ".", "E", "MAR", "é",
]

fn identifier(edit rng: random.Rng) -> Text {
  var text = ""
  for _ in 0..=rng.below(4) { text.add(pieces[rng.below(pieces.size)]) }
  text.first_chars(6)
}

// Returns the ways to take one step of this kind or none.
fn choices(kind: Kind, kinds: [Kind], roundings: [Rounding], years: [Int]) -> List<List<Step>> {
  var found: List<List<Step>> = [[]]
  if not kinds.has(kind) { return found }
  match kind {
    :lost_zeros => found.push([:lost_zeros])
    :truncation => for width in 1..=longest_text { found.push([:truncation(width)]) }
    :rounding => for rounding in roundings {
      for precision in 1..=17 { found.push([:rounding(rounding, precision)]) }
    }
    :date_conversion => for style in DateStyle.all {
      for order in DateOrder.all {
        found.push([:date_conversion(DateConversion { order, style })])
        for each in years {
          found.push([:date_conversion(DateConversion { order, style, year: each })])
        }
      }
    }
  }

  found
}

fn all_chains(kinds: [Kind], roundings: [Rounding], years: [Int]) -> List<Chain> {
  var chains = List<Chain>()
  for rounding in choices(:rounding, kinds, roundings, years) {
    for zeros in choices(:lost_zeros, kinds, roundings, years) {
      for date in choices(:date_conversion, kinds, roundings, years) {
        for cut in choices(:truncation, kinds, roundings, years) {
          chains.push(Chain { steps: cut + rounding + zeros + date })
          chains.push(Chain { steps: rounding + zeros + date + cut })
        }
      }
    }
  }

  chains
}

fn fits(chain: Chain, known: [Text], text: Str) -> Bool { known.any(id => chain.apply(id) == text) }

// Returns the identifiers that each record could be.
fn model(known: [Text], records: [Text], chains: [Chain]) -> List<Set<Text>> {
  var accepted: List<Chain> = [Chain {}], left = Set.of(records).keys(), is_first = true
  loop {
    scores = chains.map(chain => left.count(text => fits(chain, known, text)))
    top = scores.max() else panic("there's always the empty chain")
    if top == 0 or (not is_first and (top < 2 or top * 100 < left.size * 33)) { break }

    for at, chain in chains {
      if scores[at] == top { accepted.push(chain) }
    }

    left.retain(text => not accepted.any(chain => fits(chain, known, text)))
    is_first = false
  }

  records.map(text => Set.of(known.filter(id => accepted.any(chain => chain.apply(id) == text))))
}

fn offered(outcome: Outcome) -> Set<Text> {
  match outcome {
    :recovered(candidate) => Set.of([candidate.original])
    :ambiguous(candidates) => Set.of(candidates.value.map(candidate => candidate.original))
    :unmatched => Set()
  }
}

// A record shows a year if it's a five-digit serial number or a full date.
fn years_shown(records: [Text]) -> List<Int> {
  var years = List<Int>()
  for record in records {
    if record.to_int() is some(serial) and 10_000 <= serial <= 99_999 {
      date = time.Date.of(1899, 12, 30)?.plus_days(serial) else panic("the year is in range")
      years.push_unique(date.year)
    }

    for order in DateOrder.all {
      written = DateConversion { order, style: :day_month }.convert(record) else continue
      if written.cut_last('/').1?.to_int() is some(shown) { years.push_unique(shown) }
    }
  }

  years
}

// Makes a column from up to three trips and a stray record or two, and compares the outcomes.
fn compare_with_model(seed: u64, kinds: [Kind]) {
  var rng = random.new(seed)
  possible = all_chains(kinds, Rounding.all, [2021])
  known = List.filled_by(1 + rng.below(9), _ => identifier(edit rng))
  trips = List.filled_by(1 + rng.below(3), _ => possible[rng.below(possible.size)])
  records = known.map(id => trips[rng.below(trips.size)].apply(id))
    + List.filled_by(rng.below(3), _ => identifier(edit rng))

  with_exponent = Chain { steps: [:rounding(:general, 6)] }
  shows_exponent = records.any(record => {
    record.has('E') and with_exponent.apply(record.lower_ascii()).has('E')
  })

  roundings: List<Rounding> = if shows_exponent { Rounding.all } else { [:zeroed, :nearest] }
  chains = all_chains(kinds, roundings, years_shown(records))
  outcomes = unmangle.recover(known, records, kinds).outcomes
  expect outcomes.map(outcome => offered(outcome)) == model(known, records, chains)
}

test "rounding, zeros and truncation are weighed as in the model" (seed: u64) {
  compare_with_model(seed, [:rounding, :lost_zeros, :truncation])
}

test "dates, zeros and truncation are weighed as in the model" (seed: u64) {
  compare_with_model(seed, [:date_conversion, :lost_zeros, :truncation])
}
