# Notes

## Open questions
None.

## Rules that must always hold
1. A record is offered exactly the identifiers that fit it under README.md's rules for accepting chains, with any `Support`. So it's only unmatched if none fits. If several fit, none is chosen, and I'm shown them all.
2. Every identifier that I'm offered is one of mine, and the chain that comes with it turns it into my record's text exactly.
3. A record that already is one of my identifiers is never turned into another one.
4. If my whole column went through one of the chains that are tried, no record is recovered as the wrong identifier.
5. No kind of damage is used that I didn't ask for.
6. Records that are too few for the support in README.md never bring in a cut or a rounding after the first round.
7. No digit is lost in recovery, however long the number. In the float step, every digit counts toward which float is nearest, and what it writes reads back as that float. That step never changes the value of a whole number of up to 15 digits.
8. I'm warned of every identifier that the chains listed in `accepted` would change.
9. A row is marked as a placeholder just when its whole text is one that I named. It's never recovered, but rules 1 to 3 hold for the identifiers that it lists. It's no evidence: the accepted chains, the warning and every other row's outcome are just what they'd be if I had taken it out.

## Other rules
- Text is compared exactly. Nothing is trimmed, and case matters.
- An identifier or a placeholder that's listed twice counts once. A placeholder may be the empty text, and one that no row holds changes nothing.
- An undamaged record is `recovered`, by a chain with no steps.
- A tied chain adds nothing to `accepted` if it takes no identifier to an unmarked record beyond those that the chains before it do.
- A number is ASCII digits, with an optional sign and an optional fraction after a point. A rounding step takes a half away from zero, and the float step takes a tie to the even float.
- The General format gives an exponent to a whole part of 12 digits or more, and shows an identifier such as 12E3 with three digits.
- An identifier such as 1E400, whose exponent is beyond 307 either way, isn't taken for a number. A record shows an exponent if it's a number, a capital E and a whole number of any size.
- The float step reads a number with or without an exponent, and passes over one whose first significant digit is above the place of 1E307 or below that of 1E-307. Zero is in range, unless its exponent isn't, as in 0E400.
- The whole style writes the float's exact value, and passes over a float that isn't whole. The other styles write the fewest digits that read back as the float: of several the nearest, and in a tie the even one. A minus sign stays, except on zero, and a plus sign goes.
- An exponent of any size with a small e brings in the point style. The records 1.00 and 1.0E+03 don't.
- Month names are English, and may be cut short after three letters. A two-digit year is from 1930 to 2029. A full date may have a one-digit year, so 1-2-3 is in 2003. Serial numbers are those of Excel's 1900 system.
- If a text of three parts makes no date in the chain's order, and its first part is two digits, it's read as year, month and day. So 13-05-8 is in 2008 if the day is first, and in 2013 if the month is.
- A record that's a full date shows the year that it has in each order, so 13/09/20 shows both 2013 and 2020. A serial number only shows a year if it has five digits, which covers 1927 to 2173.
- A spreadsheet's defaults, for the warning, are lost zeros, zeros after the 15th digit, the General format with 6 digits, and dates written as 2-Sep (month first) or 02-Sep (day first), as far as their kinds are named. If float conversion is named, the plain float step alone is one more chain, after those. Truncation is only warned of at a width that was accepted.
