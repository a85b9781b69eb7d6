# How the code fits together
README.md's rules come to this: apply every chain that's tried to every identifier, score the chains against the column, and accept the best in rounds. acceptance.stet says just that, for the prover. Doing it directly would be far too slow, so most of the code gets the same answer with less work.

## The terms
| Term | Meaning |
|-|-|
| Text | What a row holds. Rows with the same text count once, and get the same outcome. |
| Marked text | One that the caller named as a placeholder. A *stray* is a record that nobody named, and that came from no known identifier. |
| Clue | A text, with its suspects. |
| Suspect | An identifier that some chain turns into the clue's text. No other has to be tried on that clue. |
| Useful step | One that changes a text on the way from an identifier to a clue. A chain with any other step has a *stand-in* without it, which explains at least as much. |
| Routes | For each cut and rounding, the clues that it leads to. |
| Family | Chains that differ only in their date conversion. They all do the same to a text that isn't a date, so they're tried as one. |
| Hurdle | A cut or a rounding that many families share. By the routes and the suspects, it *bars* clues that all of those families must miss. |
| Round | One contest over the clues that are still unexplained. Every chain that ties for its top score is accepted. |

## One call of `recover`
1. unmangle.stet splits the column's texts into the marked and the unmarked. Only the unmarked are evidence.
2. search.stet gathers the `Findings`. First tracing.stet follows every chain from every identifier, and returns the `Traces`: the clues, the useful steps and the routes. Then assembly.stet combines the useful steps into families.
3. evidence.stet holds the rounds. In each, race.stet finds the chains with the fewest misses, listing.stet puts them in order, and the clues that they explain are dropped.
4. redundancy.stet keeps each chain that's the first to take some identifier to some clue. Those are the report's `accepted`.
5. If there are marked texts, marked.stet searches again for those, and replays each round at its winning score. That finds the tied chains which only a marked row needs.
6. matching.stet applies the chains to the identifiers, and gives each row its outcome.
7. warning.stet applies `accepted` and the defaults, and lists what they change.

The steps themselves are in damage.stet, numbers.stet, floats.stet and dates.stet.

## What decides the answer, and what only saves time
The steps, the choice of which are tried, and the rounds decide which identifiers a row is offered. The order of the families, listing.stet and redundancy.stet decide which of the tied chains are named, and so what the warning covers. That order is only tested, so take care when you change it.

The rest only saves time or memory, and is proved not to change which identifiers are offered:
- Suspects and useful steps keep most identifiers and most chains out of the race.
- Families, with their `DateCache` and `ChoicePool`, avoid trying or storing each year and style separately.
- The race stops as soon as some chains finish, so a poor chain never sees most of the column.
- Routes and hurdles count a miss once for all the families that share a cut or a rounding. marked.stet also uses them, to leave out of its search the steps that can't have won.
- If thousands of families tie, a narrower search clears some suspects before step 4.

## The checks
The claims on `recover` and `find_vulnerable` are what README.md calls proved, and the longer lemmas are in proofs/. Keep acceptance.stet, the other spec functions and the tests' slow models apart from the code that they check, even where they look like copies. Otherwise one slip would change both.

The tests and the scripts share three helper modules in tests/. columns.stet makes columns, reports.stet reads reports, and trials.stet times and verifies a large column. `stet test --scripts` runs everything but slow/long_ids.stet, which takes minutes, so build and run that by hand.
