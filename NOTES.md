# Notes

## Open questions
- **What does "best explain" mean when chains tie?** Every chain that explains the most records is accepted, and a shorter one isn't preferred. So a very small column can come back ambiguous where a person would guess.
- **How much of a column must the best chain explain?** One record is enough, since the known list may cover only part of the column. With the wrong list, a few records can be recovered by chance.
- **May one column have been damaged in several ways?** Yes, as when files are merged. A further chain needs real support among the records that are left, so a single stray record stays unmatched.
- **Which damage is "such damage" in the warning?** The accepted chains, and also what a spreadsheet does by default, among the kinds that the caller named.
- **Should the warning cover the tied chains that `accepted` leaves out?** It doesn't. The record 1230000 fits 1230004 whether 3 or 6 digits were kept, and only 6 is listed, so there's no warning for 765432. Covering every tie would warn of nearly everything whenever the column is short.
- **Should a merged column's intact part vouch for the rest?** It does. If 123, 00123 and 00789 are all known, the records 123 and 00789 are both recovered as undamaged, though the first could be 00123 from another file. The alternative is to list both whenever a spreadsheet's defaults could make one identifier of another.
- **Should a cut or a rounding only count the records that need it?** It counts all that its chain explains, as the ticket's rule says. So if a merged column leaves enough records that lost their zeros, and all of them are short, "zeros lost, then cut to 4 characters" has its support from those. It's accepted, and any stray that it fits is matched.
- **Should a year or an exponent be tried when no record shows it?** It isn't. So SEPT2 cut from 44441 to 4444 is unmatched, or is recovered as 4444 if that's known too. Nor is 1.23457E matched, or 1.23457e+11 with a small e.
- **Does a spreadsheet show 1-Mar-21 as it is?** Excel is thought to. Here it becomes 3/1/2021.

## Rules that must always hold
1. A recovered identifier is one of mine, and the chain that comes with it turns it into my record's text exactly.
2. If two of my identifiers fit a record under the accepted chains, neither is chosen, and I'm shown all that fit.
3. A record is only left unmatched if nothing fits it under the accepted chains.
4. A record that already is one of my identifiers is never turned into another one.
5. If my whole column went through one of the chains that are tried, no record is recovered as the wrong identifier.
6. No digit is lost in recovery, however long the number, and no kind of damage is used that I didn't ask for.
7. I'm warned of every identifier that the chains listed in `accepted` would change.
8. Records that are too few for the support in README.md never bring in a cut or a rounding after the first round.
9. A record is offered exactly the identifiers that fit it under README.md's rules for accepting chains, with any `Support`.

## Other rules
- Text is compared exactly. Nothing is trimmed, and case matters.
- An identifier that's listed twice counts once. Candidates are in the order of the known list.
- An undamaged record is `recovered`, by a chain with no steps.
- A recovery's chain has only the steps that changed that identifier. If several counts of digits fit equally well, the highest is named.
- `accepted` leaves out a tied chain that takes no identifier to a record beyond those before it.
- A number is ASCII digits, with an optional sign and an optional fraction after a point. A half is rounded away from zero. Rounding to the nearest binary float, as pandas and JavaScript do, isn't one of the steps.
- The General format gives an exponent to a whole part of 12 digits or more, and shows an identifier such as 12E3 with three digits.
- An identifier such as 1E400, whose exponent is beyond 307 either way, isn't taken for a number. A record shows an exponent if it's a number, a capital E and a whole number of any size.
- Month names are English, and may be cut short after three letters. A two-digit year is from 1930 to 2029. A full date may have a one-digit year, so 1-2-3 is in 2003. Serial numbers are those of Excel's 1900 system.
- A record that's a full date shows the year that it has in each order, so 13/09/20 shows both 2013 and 2020.
- A serial number only shows a year if it has five digits, which covers 1927 to 2173.
- A spreadsheet's defaults, for the warning, are lost zeros, zeros after the 15th digit, the General format with 6 digits, and dates written as 2-Sep (month first) or 02-Sep (day first). Truncation is only warned of at a width that was accepted.
