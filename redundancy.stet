// Leaves out the accepted chains that add nothing to those before them, since thousands can tie.

import ./clue { Clue, is_indexed }
import ./damage { Chain, after_steps }
import ./family { Family, is_among }
import ./matching { fits }

// Keeps each chain that's the first to take some identifier to some record. The others would
// change no outcome.
pub fn without_redundant(known: [Text], clues: [Clue], families: [Family]) -> List<Chain> {
  proved require is_indexed(families, clues, known), every clue in clues { clue.is_within(known) }
  claim never panics
  claim every chain in result { is_among(chain, families) }
  claim every clue in clues {
    every id in known {
      if id != clue.text and any family in families { fits(id, family.chains, clue.text) } {
        fits(id, result, clue.text)
      }
    }
  }

  // Going by identifier applies each chain to it just once, however many records it could be
  // behind.
  var needed = Set<(Size, Size)>()
  by_suspect = clues_by_suspect(clues, known.size)
  for suspect, id in known {
    invariant every position in needed { chain_at(families, position) is not none }
    invariant every at in 0..suspect {
      every each in by_suspect[at] { keeps(needed.keys(), families, known[at], clues[each].text) }
    }

    texts = Set.of(by_suspect[suspect].map(at => clues[at].text))
    needed.extend(first_to_fit(families, id, texts))
  }

  prove every clue in clues {
    every id in known { keeps(needed.keys(), families, id, clue.text) }
  }

  needed.keys().sorted().map(((at, member)) => families[at].chain(member))
}

// Returns the positions of the clues that each identifier could be behind.
fn clues_by_suspect(clues: [Clue], id_count: Size) -> List<List<Size>> {
  proved require every clue in clues {
    every suspect in clue.suspects { suspect < id_count }
  }

  claim never panics
  claim result.size == id_count
  claim every positions in result {
    every at in positions { at < clues.size }
  }

  claim every at, clue in clues {
    every suspect in clue.suspects { result[suspect].has(at) }
  }

  var by_suspect = List.filled(id_count, List<Size>())
  for at, clue in clues {
    for suspect in clue.suspects { by_suspect[suspect].push(at) }
  }

  by_suspect
}

spec fn chain_at(families: [Family], position: (Size, Size)) -> Chain? {
  (try families.get(position.0)).chains.get(position.1)
}

spec fn fits_at(families: [Family], position: (Size, Size), id: Str, text: Str) -> Bool {
  chain_at(families, position) is some(chain) and after_steps(chain.steps, id) == text
}

// Whether one of the needed chains takes the identifier to the text, if it takes a chain to do so
// and any of the families' chains does.
spec fn keeps(needed: [(Size, Size)], families: [Family], id: Text, text: Text) -> Bool {
  if id != text and any family in families { fits(id, family.chains, text) } {
    any position in needed { fits_at(families, position, id, text) }
  }
}

// For each text that some chain changes the original to, returns the position of the first such
// chain: that of its family, and its own in the family.
fn first_to_fit(families: [Family], original: Text, take texts: Set<Text>) -> List<(Size, Size)> {
  claim every position in result { chain_at(families, position) is not none }
  claim every text in old texts { keeps(result, families, original, text) }

  var positions = List<(Size, Size)>()
  texts.swap_remove(original)
  for at, family in families {
    invariant every text in old texts {
      texts.has(text)
        or text == original
        or any position in positions { fits_at(families, position, original, text) }
    }

    invariant every text in texts {
      every each in families[..at] { not fits(original, each.chains, text) }
    }

    if texts.is_empty() { break }
    images = family.images(original)
    for done, (member, image) in images {
      invariant every text in texts {
        every each in families[..at] { not fits(original, each.chains, text) }
      }

      invariant every each in images[..done] { not texts.has(each.1) }

      prove fits_at(families, (at, member), original, image)
      if texts.swap_remove(image) { positions.push((at, member)) }
    }
  }

  positions
}
