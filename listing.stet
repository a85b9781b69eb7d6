// The order in which a report lists tied chains. A recovery names the first of them that fits.

import ./damage { Chain }
import ./family { ChoicePool, Family, is_among, is_part_of }

// Sorts a round's winners. README.md promises that of tied chains with equally many steps, those
// with no float step come first, and then each float style in turn.
//
// A family is sorted by its first chain, though the rest may be longer by a date conversion. So
// "float, then date" would be placed with "float", ahead of "cut, then zeros lost", and break that
// promise. That's why a family with a float step is split, and the rest are sorted on their own.
// Other families stay whole, since a chain with no float step is allowed to come early.
pub fn in_listing_order(families: [Family]) -> List<Family> {
  claim never panics
  claim every part in result { is_part_of(part, families) }
  claim every family in families {
    every chain in family.chains { is_among(chain, result) }
  }

  var parts = List<Family>(), pool = ChoicePool()
  for family in families {
    if family.chain(0).float_style() is none {
      parts.push(family)
    } else {
      parts += family.split_after_first(edit pool)
    }
  }

  parts.sorted_by(family => listing_rank(family.chain(0)))
}

// Shorter chains come first. Then it's those with no float step, and then each style in turn.
fn listing_rank(chain: Chain) -> (Int, Int) {
  (chain.steps.size, if chain.float_style() is some(style) { 1 + Int(style) } else { 0 })
}
