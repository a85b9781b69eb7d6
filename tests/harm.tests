// What must never happen to a user, whichever way the chains are chosen.

import random
import unmangle {
  Chain, DateConversion, DateOrder, DateStyle, FloatStyle, Kind, Outcome, Rounding, Step, Support,
}
import ./reports { offers }

const year = 2021

const pieces: List<Text> = [
  "0", "00", "1", "2", "5", "9", "12", "9999999", "1234567890123", "-", "/", ".", "E", "SEPT", "é",
]

fn identifiers(edit rng: random.Rng) -> List<Text> {
  List.filled_by(1 + rng.below(20), _ => {
    List.filled_by(1 + rng.below(4), _ => pieces[rng.below(pieces.size)]).join("")
  })
}

// Returns a chain with any of the five kinds of damage.
fn any_trip(edit rng: random.Rng) -> Chain {
  style = DateStyle.all[rng.below(DateStyle.all.size)]
  spreadsheet: List<Step> = [
    :rounding(Rounding.all[rng.below(Rounding.all.size)], 1 + rng.below(17)),
    :lost_zeros,
    :float_conversion(FloatStyle.all[rng.below(FloatStyle.all.size)]),
    :date_conversion(DateConversion { order: DateOrder.all[rng.below(2)], style, year }),
  ]

  cut = [Step.truncation(1 + rng.below(16))]
  steps = if rng.below(2) == 0 { cut + spreadsheet } else { spreadsheet + cut }
  Chain { steps: steps.filter(_ => rng.below(2) == 0) }
}

test "after one trip, every record is offered its true identifier" (seed: u64) {
  var rng = random.new(seed)
  known = identifiers(edit rng)
  trip = any_trip(edit rng)
  rows = known.filter(_ => rng.below(3) > 0)

  // The last three show the year, an exponent and a point, in case the trip has cut them off all
  // the others.
  records = rows.map(id => trip.apply(id)) + ["{year}-07-07", "7.7E+77", "777.0"]
  outcomes = unmangle.recover(known, records, Kind.all).outcomes
  for at, original in rows { expect offers(outcomes[at], original) }
}

test "no kind of damage is named that wasn't asked for" (seed: u64, kinds: List<Kind>) {
  var rng = random.new(seed)
  known = identifiers(edit rng)
  trip = any_trip(edit rng)
  report = unmangle.recover(known, known.map(id => trip.apply(id)), kinds)
  named = report.accepted
    + report.vulnerable.flat_map(hazard => hazard.candidates.map(candidate => candidate.chain))

  expect named.all(chain => chain.steps.all(step => kinds.has(step.kind())))
}

test "the order of the rows and their repeats change nothing" (seed: u64) {
  var rng = random.new(seed)
  known = identifiers(edit rng)
  trips = [any_trip(edit rng), any_trip(edit rng)]
  records = known.map(id => trips[rng.below(2)].apply(id))
  report = unmangle.recover(known, records, Kind.all)

  again = unmangle.recover(known + known, records.reversed() + records[..1], Kind.all)
  expect again.accepted == report.accepted
  expect again.outcomes[..records.size].reversed() == report.outcomes
}

test "a few stray records change nothing for the rest of a column" (seed: u64) {
  var rng = random.new(seed)
  width = 5 + rng.below(4)
  known = List.filled_by(300, at => (1000 + 300 * at + rng.below(300)).zero_pad(width))
  trip = Chain { steps: if rng.below(2) == 0 { [:lost_zeros] } else { [] } }
  records = known.map(id => trip.apply(id))
  strays = List.filled_by(1 + rng.below(6), _ => "{rng.below(10)}".repeat(1 + rng.below(3)))

  clean = unmangle.recover(known, records, Kind.all)
  report = unmangle.recover(known, records + strays, Kind.all)
  expect report.outcomes == clean.outcomes + strays.map(_ => Outcome.unmatched)
  expect report.accepted == clean.accepted
  expect report.vulnerable == clean.vulnerable
}

test "naming placeholders is as good as taking their rows out" (seed: u64, support: Support) {
  var rng = random.new(seed)
  known = identifiers(edit rng)
  trips = [any_trip(edit rng), any_trip(edit rng)]
  var rows = known.map(id => trips[rng.below(2)].apply(id)) + pieces + ["7.7E+77", "777.0", ""]
  rng.shuffle(edit rows)
  placeholders = (rows + known).filter(_ => rng.below(2) == 0)

  report = unmangle.recover(known, rows, Kind.all, support, placeholders)
  clean = unmangle.recover(known, rows.filter(row => not placeholders.has(row)), Kind.all, support)
  expect report.accepted == clean.accepted
  expect report.vulnerable == clean.vulnerable

  expect report.outcomes.filter(outcome => outcome is not :placeholder(_)) == clean.outcomes
  for at, row in rows {
    expect (report.outcomes[at] is :placeholder(_)) == placeholders.has(row)
    if known.has(row) { expect offers(report.outcomes[at], row) }
  }
}

test "a placeholder that's listed twice, or that no row holds, changes nothing" (seed: u64) {
  var rng = random.new(seed)
  known = identifiers(edit rng)
  trip = any_trip(edit rng)
  rows = known.map(id => trip.apply(id))
  held = rows.filter(_ => rng.below(8) == 0)
  absent = (known + pieces + ["7.7E+77", "777.0", ""]).filter(text => not rows.has(text))
  expect unmangle.recover(known, rows, Kind.all, placeholders: absent + held + held)
    == unmangle.recover(known, rows, Kind.all, placeholders: held)
}
