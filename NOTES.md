# Notes

## Open questions
- **What does "best explain" mean when chains tie?** Every chain that explains the most records is accepted, and a shorter one isn't preferred. So a very small column can come back ambiguous where a person would guess.
- **May one column have been damaged in several ways?** Yes, as when files are merged. A further chain needs real support among the records that are left, so a single stray record stays unmatched.
- **Which damage is "such damage" in the warning?** The accepted chains, and also what a spreadsheet does by default, among the kinds that the caller named.

## Rules that must always hold
1. A recovered identifier is one of mine, and the chain that comes with it turns it into my record's text exactly.
2. If two of my identifiers fit a record under the accepted chains, neither is chosen, and I'm shown all that fit.
3. A record is only left unmatched if nothing fits it under the accepted chains.
4. A record that already is one of my identifiers is never turned into another one.
5. If my whole column went through one chain, no record is recovered as the wrong identifier.
6. No digit is lost in recovery, however long the number, and no kind of damage is used that I didn't ask for.
7. I'm warned of every identifier that the accepted chains would change.
