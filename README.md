# unmangle
After a trip through a spreadsheet or a script, the code 00123 comes back as 123, the gene SEPT2 as 2-Sep, and a long number without its last digits. If you still have a list of the true identifiers, this Stet package matches the damaged records back to it. It works out which damage best explains the whole column, and tells you what each record was and how it changed. If two identifiers fit, it lists both and chooses neither.

## Recovering a column
Add the package to a project with `stet add PATH/TO/THIS/FOLDER local/unmangle`. Then give `recover` your identifiers, the whole column, and the kinds of damage that could have happened.

```stet
import local/unmangle { Kind }

fn main() {
  known: List<Text> = ["00123", "00456", "0456", "SEPT2", "4111111111111119"]
  records: List<Text> = ["123", "456", "2-Sep", "4111111111111110", "n/a"]
  report = unmangle.recover(known, records, Kind.all)

  for row, outcome in report.outcomes {
    Console.print(match outcome {
      :recovered(found) => "{records[row]} is {found.original}: {found.chain}"
      :ambiguous(candidates) => "{records[row]} has {candidates.value.size} candidates"
      :unmatched => "{records[row]} fits nothing"
      :placeholder(listed) => "{records[row]} is a placeholder with {listed.value.size} candidates"
    })
  }
}
```
```text
123 is 00123: zeros lost
456 has 2 candidates
2-Sep is SEPT2: read as a date (month first, day month)
4111111111111110 is 4111111111111119: zeroed after 15 digits
n/a fits nothing
```

The report has an outcome for each row. A recovery comes with its *chain*, the steps of damage that lead to the record, which you can check with `chain.apply(identifier)`. The report's `accepted` lists the chains that best explain the column.

Its `vulnerable` is a warning of the identifiers that those chains would change, or that Excel or a script would by default. An entry's `is_collision()` says whether several could end up as the same text. To be warned before any damage is done, call `find_vulnerable(known, kinds)`. demo/main.stet prints a whole report.

### Placeholders
A missing value that was filled in as 9 can pass for 90210, cut to one character. So if you know how missing values were filled in, name those texts:

```stet
report = unmangle.recover(known, records, Kind.all, placeholders: ["9", "n/a"])
```
A row whose whole text is one of them is *marked*: its outcome is `:placeholder(listed)`, and the rest of the report is as if you had taken it out. It's never recovered, but in case it's a real record, `listed.value` has every identifier that fits it.

## The damage
| Kind | Examples | Worked out from the column |
|-|-|-|
| `:lost_zeros` | 00123 → 123, 008.450 → 8.45, +4420 → 4420 | |
| `:rounding` | 123456789012 → 123456789000, 123457000000, 1.23457E+11 or 1.23E+11; 2310009E13 → 2.31E+19 | The format, and the count of digits, up to a spreadsheet's 17 |
| `:truncation` | AB-1000 → AB-1 | The width, in characters |
| `:date_conversion` | SEPT2 → 2-Sep, 02-Sep, Sep-02, 9/2/2021, 2021-09-02 or 44441; 3-4 → 4-Mar; 1931-04 → Apr-31; 75-05-8 → 5/8/1975 | The style, the order of day and month, and the year that was filled in |
| `:float_conversion` | 00123 → 123 or 123.0; 1234567890123456789 → 1234567890123456800 or 1.2345678901234568e+18 | The style |

A chain has at most one step of each kind: rounding, lost zeros, float conversion and date conversion in that order, with a truncation, or *cut*, before or after them. A step passes over any identifier that it doesn't apply to. A rounding with an exponent is only tried if some record shows an exponent, and a filled-in year only if some record shows that year.

Float conversion is what a script or a web service does. It takes the nearest 64-bit float to a number, and writes that in one of four styles.

| Style | 00123 | 1234567890123456789 | Has an exponent | Is tried |
|-|-|-|-|-|
| plain | 123 | 1234567890123456800 | From 1e+21 up, and below 0.000001, as 1e-7 | Always |
| whole | 123 | 1234567890123456768 | Never | Always |
| point | 123.0 | 1.2345678901234568e+18 | From 1e+16 up, and below 0.0001, as 1e-05 | If a record is a number whose fraction is just .0, or has an exponent with a small e |
| capital | 123 | 1.2345678901234568E+18 | From 1E+15 up, and below 0.0001, as 1E-05 | If a record shows an exponent, with a capital E |

## How chains are accepted
1. A chain's score is the number of distinct records that it explains, including those that it leaves alone. So an intact 00456 is evidence that 123 isn't 00123.
2. The chain that does no damage is always accepted, and so is every chain that ties for the top score, even if that's one record.
3. A merged column may have made several trips, so the records that are left get further rounds. There, a chain needs *support*: it has to explain at least 2 distinct records, and 33% of those left.
4. In those rounds, a chain that cuts or rounds needs more, since it can fit almost any stray record. Of the distinct records that are left, it has to explain one for every 50 in the whole column, rounded up, or 20 if that's fewer. A float step doesn't count as rounding.
5. A further round accepts every chain that ties for the top score among those with their support.

To change those numbers, pass a fourth argument. Its default is `Support { min_texts: 2, min_percent: 33, lossy_cap: 20 }`, and a `lossy_cap` of 0 turns rule 4 off.

`accepted` leaves out the tied chains that add nothing. Of tied chains with equally many steps, those with no float step come first, and then the styles in the table's order.

## Limits
### A record comes back as the wrong identifier
- **A stray can fit by chance,** as can a record whose identifier isn't in your list, or whose damage was too rare to be accepted. Even the wrong list recovers a few. Keep your list complete, and if most records are unmatched, distrust the rest.
- **Missing values can pass for damage.** Two are enough to bring in a cut in a column of up to 100 distinct records, and in any column 0.0 and 1.0 can come back as 00000 and 00001. Real damage helps them too: ten codes that lost a zero can carry the stray 9876 in under "zeros lost, then cut to 4 characters". Name the placeholders that you know of.
- **Any five-digit record shows a year,** since it could be a date's serial number. So the unknown number 17412 can come back as the gene SEPT2, in 1947. Check the year in the chain, or leave out date conversion.
- **Damage in a merged column goes unseen if it only turned some of your identifiers into others,** such as 00123 into 123. Check whether a recovered record is a collision in the warning. Even the warning misses an unseen cut, such as AB-10 to AB-1, so recover each source's rows separately if you can.

### A record is ambiguous
- **A short column rules little out.** Pass all of it at once, and name only the kinds that could have happened.
- **Unused identifiers that look like dates put intact numbers in doubt.** With 27 gene names in the list, 6,668 of the ids 1 to 100000 are ambiguous. Take such names out of the list, or leave out date conversion.
- **Some damage can't be undone.** About 2,000 consecutive ids of 19 digits can share one float. Choose among the candidates by another column.

### A real record is unmatched or marked
- **Rare damage lacks support,** above all a cut or a rounding. Rows that all became one text count once, so 50 rows of 4E+11 beside 50 intact ids are unmatched. Lower the `Support`, there to a `min_texts` and a `lossy_cap` of 1, and expect more chance fits.
- **A year or an exponent that no record shows isn't tried.** So SEPT2, cut from 44441 to 4444, is unmatched, or taken for 4444 if that's known. Nor is 1.23457E matched. If you know what's missing, add a record that shows it, such as 1/1/2021 or 9.9E+99.
- **Steps in another order aren't tried.** No float step follows a date, as in 44441.0, and no rounding or second float step follows a float step. Undo the last trip yourself if you can.
- **Some spellings aren't matched,** such as 123.00, 1,23457E+11, 1.23457e+11, 1.2345678901234568E18 and 32-bit floats. Rewrite such records in a form from the tables above.
- **A real record that reads like a placeholder is marked.** If you name 0, and 00000 lost its zeros, the column can't tell which that row is. Review the marked rows that list an identifier.

### The chain or the warning misleads
- **A tie can name the wrong cause.** The records 1.1 and 2.2 can be recovered as 1.10 and 2.20 by "cut to 3 characters", though their zeros were lost. Leave out truncation if nothing could have cut the column.
- **The warning doesn't cover the tied chains that `accepted` leaves out.** The record 1230000 fits 1230004 whether 3 or 6 digits were kept. Only 6 is listed, so there's no warning for 765432. If you suspect a chain, `apply` it to your list.
- **Excel is thought to change some identifiers that get no warning.** The spellings `.50`, `007.` and `1,000` aren't read as numbers, nor is 007 with a space before or after it. The General format leaves long fractions such as 1.1234567890123 alone. Treat all of those as at risk.
- **The warning can be too cautious.** It has 1-Mar-21 rewritten like any other full date, though Excel is thought to keep it. Try a sample in your own spreadsheet.

### A call is slow
Time and memory grow with the number of identifiers, and time also with their length. A merged column or the wrong list is slowest, because many chains come close to the best, and if thousands are accepted, the warning is large too. Name fewer kinds, and above all leave out float conversion if no script touched your numbers. Placeholders usually add less than half to the time, but can double it if few records fit any chain.

These were measured on one machine, with all five kinds named, and the last four are the worst that we know of. The memory is the whole program's peak. "Excel" is the General format with 6 digits, then lost zeros, then dates read month first and written as 2-Sep.

| Identifiers | What happened to the column | Seconds | MB |
|-|-|-|-|
| 5,000 numbers of 1 to 13 digits, 5,000 part numbers such as 7-21-4830, and 3-4 | Excel | 0.7 | 21 |
| 20,000 numbers of 3 to 19 digits | Nothing | 0.6 | 18 |
| 20,000 such numbers, and SEPT2 | Excel | 2.6 | 21 |
| 20,000 such numbers | Excel, on every other row | 4 to 7 | 53 |
| 100,000 such numbers | Excel, on every other row | 20 | 119 |
| 5,000 five-digit codes, 5,000 bar codes, and the 336 codes from 1-1 to 12-28 | Excel, and 500 are missing from the list | 2.5 | 14 |
| 5,000 ids of 77 digits | Excel | 15 | 14 |
| 1,000 ids of 308 digits | Excel | 30 | 14 |
| 100,000 of each shape in test/large.stet | Various trips | 0.4 to 23 | 236 |
| 100,000 ids of 19 digits, in slow/long_ids.stet | One float style | 5 to 44 | 239 |
| 100,000 dates such as 21-03-87 | Excel | 4 | 379 |
| 5,000 numbers of 1 to 13 digits, 5,000 part numbers, and the 336 codes | Excel, on every other row | 107 | 292 |
| 20,000 numbers of 3 to 19 digits, and the 336 codes | It holds 20,000 other numbers, through Excel | 247 | 30 |
| 33,000 numbers of 3 to 19 digits, and as many full dates | Excel, on every other row | 353 | 133 |

## What's proved, and what's only tested
A row is *offered* the identifier that it's recovered as, or else those that it lists. These are proved of every call of `recover`:
- Every row is offered exactly the identifiers that fit it under the five rules above, counting every tied chain, with any `Support`. Each comes once, in the order of your list. An unmarked row is recovered if one fits, ambiguous if several do, and otherwise unmatched.
- Each of those identifiers comes with the steps that changed it in an accepted chain, and they reproduce the row's text exactly. For an unmarked row, that's the first chain in `accepted` that fits.
- `accepted` has only chains that the rules accept, so after the first round, too few records never bring in a cut or a rounding.
- A record that's in your list is offered itself, and is never recovered as another identifier.
- If every unmarked record came from your list by the same chain, and that chain is tried, each is offered its true identifier and none is recovered as another. This doesn't cover a column with a stray. Nor does it cover a chain that left no sign of its exponent, style or year, as when a script rewrites Excel's 1.23457E+11 as 123457000000.
- A row is marked just when it holds a placeholder that you named. The rest of the report is that of the same call without those rows.

These are proved of both `recover` and `find_vulnerable`:
- The warning has every change that the defaults, and any chains in `accepted`, make to your identifiers, and no other. Each text has one entry, which lists in order the identifiers that end up as that text. It's a collision just when there are two or more.
- No kind of damage is used that you didn't name.
- A call ends, and doesn't panic unless memory or the stack runs out.

The following are only tested. The proofs assume that the first four are right, and that Stet's library does what it says.
- Each step is of the kind, and does the damage, that the table says, with exact digits. Numbers are compared with arithmetic, and dates with a calendar. The steps follow Excel's known behavior, but haven't been compared with a running spreadsheet.
- The float step is exact, writes a number that reads back as the same float, and keeps the value of a whole number of up to 15 digits.
- The exponents, styles and years that the records show are read correctly.
- The warning's defaults are the chains that NOTES.md lists.
- `accepted` leaves out the chains that add nothing, names the highest count of digits that fits, lists float styles in order, and doesn't depend on the order of the rows.
- A marked row's steps come from a chain in `accepted` if one fits.
- Time and memory stay within limits, on many shapes of column.

The tests also compare the outcomes and the warning with a slow model that tries every chain. [NOTES.md](NOTES.md) has the finer rules, and [DESIGN.md](DESIGN.md) explains the code.
