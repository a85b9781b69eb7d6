# unmangle
A Stet package that matches identifiers that a spreadsheet or a script has damaged back to a list of the true ones. It tries short chains of damage on the true identifiers, accepts the chains that best explain the whole column, and tells you what each record was. If two identifiers fit, it lists both and chooses neither.

Add it to a project with `stet add PATH/TO/THIS/FOLDER local/unmangle`, and then:

```stet
import local/unmangle { Kind }

fn main() {
  known: List<Text> = ["00123", "00456", "0456", "SEPT2", "4111111111111119"]
  records: List<Text> = ["123", "456", "2-Sep", "4111111111111110", "n/a"]
  report = unmangle.recover(known, records, Kind.all)

  for row, outcome in report.outcomes {
    Console.print(match outcome {
      :recovered(found) => "{records[row]} is {found.original}: {found.chain}"
      :ambiguous(candidates) => "{records[row]} has {candidates.value.size} candidates"
      :unmatched => "{records[row]} fits nothing"
      :placeholder(listed) => "{records[row]} is a placeholder with {listed.value.size} candidates"
    })
  }
}
```
```text
123 is 00123: zeros lost
456 has 2 candidates
2-Sep is SEPT2: read as a date (month first, day month)
4111111111111110 is 4111111111111119: zeroed after 15 digits
n/a fits nothing
```
demo/main.stet prints a whole report. Build it with `stet build demo/main.stet -o tmp/demo`.

| Call | What it returns |
|-|-|
| `recover(known, records, kinds)` | A report: `outcomes`, one for each record; the `accepted` chains; and the `vulnerable` identifiers, which those chains or the defaults would change |
| `recover(known, records, kinds, placeholders: ["0", "n/a"])` | The same, with the rows that hold those texts marked, and left out of the evidence. Each still lists the identifiers that fit it |
| `find_vulnerable(known, kinds)` | The warning for the defaults alone, before any damage is done. They're what Excel does, and the plain float step, as far as you name their kinds |
| `hazard.is_collision()` | Whether several identifiers could end up as the text of one entry in that warning |
| `chain.apply(identifier)` | What a chain makes of an identifier, so that you can check a recovery |

## Placeholders
If you know how missing values were filled in, name those texts:

```stet
known: List<Text> = ["00123", "00456", "90210", "10001"]
records: List<Text> = ["123", "0", "456", "9", "777"]
report = unmangle.recover(known, records, Kind.all, placeholders: ["0", "9"])
```
The loop above then prints this. Without the placeholders, 0 and 9 would bring in a cut to one character, and 9 would come back as 90210.
```text
123 is 00123: zeros lost
0 is a placeholder with 0 candidates
456 is 00456: zeros lost
9 is a placeholder with 0 candidates
777 fits nothing
```
A row holds a placeholder if its whole text is exactly one in the list, which may include the empty text. Its outcome is `:placeholder(listed)`, so a `match` on an outcome needs an arm for that, even if you name none. Listing a text twice, or one that no row holds, changes nothing. If you give a `Support` too, it comes first.

A marked row might be a real record all the same. So `listed.value` has every identifier that fits it under the accepted chains, counting the tied ones that `accepted` leaves out. Each comes once, in the order of your list, with steps that reproduce the row's text. None is chosen, even if only one fits, and the list is empty if none does. If 00000 were known too, the row 0 would list it, by "zeros lost".

The accepted chains, the warning and every other row's outcome are just what they'd be if you had taken those rows out. So a marked row adds to no score or count, and shows no exponent, style or year. In the rest of this page, the records and the column don't include it.

## The damage
| Kind | Examples | Worked out from the column |
|-|-|-|
| `:lost_zeros` | 00123 → 123, 008.450 → 8.45, +4420 → 4420 | |
| `:rounding` | 123456789012 → 123456789000, 123457000000, 1.23457E+11 or 1.23E+11; 2310009E13 → 2.31E+19 | The format, and the count of digits, up to a spreadsheet's 17 |
| `:truncation` | AB-1000 → AB-1 | The width, in characters |
| `:date_conversion` | SEPT2 → 2-Sep, 02-Sep, Sep-02, 9/2/2021, 2021-09-02 or 44441; 3-4 → 4-Mar; 1931-04 → Apr-31; 75-05-8 → 5/8/1975 | The style, the order of day and month, and the year that was filled in |
| `:float_conversion` | 00123 → 123 or 123.0; 1234567890123456789 → 1234567890123456800 or 1.2345678901234568e+18 | The style |

A chain has at most one step of each kind: rounding, lost zeros, float conversion and date conversion in that order, with truncation before or after them. A step passes over any identifier that it doesn't apply to. A rounding with an exponent is only tried if some record shows an exponent, and a filled-in year only if some record shows that year.

If a text of three parts makes no date in the chain's order, and its first part is two digits, it's read as year, month and day, with a year from 1930 to 2029. So 13-05-8 is in 2008 if the day is first, and in 2013 if the month is. Like the other steps, this hasn't been compared with a running spreadsheet.

Float conversion is what a script or a web service does. It reads a number, with or without an exponent, takes the nearest 64-bit float, with a tie going to the even one, and writes that in one of four styles. It's shown as "read as a float (point)", and so on. It passes over a number whose first significant digit is above the place of 1E307 or below that of 1E-307.

| Style | 00123 | 1234567890123456789 | Has an exponent | Is tried |
|-|-|-|-|-|
| plain | 123 | 1234567890123456800 | From 1e+21 up, and below 0.000001, as 1e-7 | Always |
| whole | 123 | 1234567890123456768 | Never | Always |
| point | 123.0 | 1.2345678901234568e+18 | From 1e+16 up, and below 0.0001, as 1e-05 | If a record is a number whose fraction is just .0, or has an exponent with a small e |
| capital | 123 | 1.2345678901234568E+18 | From 1E+15 up, and below 0.0001, as 1E-05 | If a record shows an exponent, with a capital E |

The whole style writes the float's exact value, and passes over a float that isn't whole. The others write the fewest digits that read back as the float: of several the nearest, and in a tie the even one. A minus sign stays, except on zero, and a plus sign goes.

## How chains are accepted
1. A chain's score is the number of distinct records that it explains, including those that it leaves alone. So `00456`, with its zeros intact, is evidence that `123` isn't `00123`.
2. The chain that does no damage is always accepted, and so is every chain that ties for the top score, even if that's one record. A short column is therefore often ambiguous, so pass all of it at once, and name only the kinds that could have happened.
3. A merged column may have made several trips, so the records that are left get further rounds. There, the best chains have to explain at least 2 distinct records, and 33% of those left. A fourth argument, such as `Support { min_texts: 1, min_percent: 0 }`, changes that.
4. In those rounds, a chain with a truncation or a rounding step needs more, since it can fit almost any placeholder, such as 0 or 9. Of the distinct records that are left, it also has to explain one for every 50 distinct records in the whole column, rounded up, but this never asks for more than 20. That's 4 in a column of 200, 5 in one of 201, and 20 in one of 5,000. `Support { lossy_cap: 5 }` changes the 20, and 0 turns this rule off. A float step isn't a rounding step.
5. A chain that lacks its support is out of that round, which accepts every chain that ties for the top score among the others.

Of tied chains with equally many steps, those with no float step are listed first, and then the styles in the table's order. So 123 is still 00123 by "zeros lost".

## Limits
The column can't tell a placeholder from rare damage, so rule 4 only counts. Records that really were cut or rounded are unmatched if they're too few, unless they fit in some other way. Placeholders still bring in a cut if there are enough of them, and two are enough in a column of up to 100 distinct records. A chain's count includes the records that only need its other steps, so ten codes that lost a zero can carry the stray 9876 in under "zeros lost, then cut to 4 characters". The first round doesn't use the rule at all. So name the placeholders that you know of, as in [Placeholders](#placeholders).

A row that holds a named placeholder is marked even if it's one of your identifiers, or could have come from one. If you name 0, and 00000 lost its zeros, that row is marked too, and lists 00000. Nothing in the column can say whether it's that or a missing value.

This is inference, so a record can fit by chance if its true identifier isn't in your list, or if its damage was too rare to be accepted. One record is enough for the first round, so even the wrong list can recover a few. If most records come back unmatched, distrust the rest.

A merged column's intact part vouches for the rest. Damage goes unseen if all it did was turn some of your identifiers into others, such as 00123 into 123. So check whether a recovered record is the text of a collision in the warning.

The warning covers the defaults and the chains listed in `accepted`, and not the tied chains that are left out. The record 1230000 fits 1230004 whether 3 or 6 digits were kept, and only 6 is listed, so there's no warning for 765432.

A year or an exponent that no record shows isn't tried. So SEPT2, cut from 44441 to 4444, is unmatched, or is recovered as 4444 if that's known too. Nor is 1.23457E matched, or 1.23457e+11 with a small e, since no float style writes a number of that size so.

A float step never comes after a date conversion, so the serial number 44441.0 isn't matched to SEPT2. A chain has only one float step, and no rounding after it, so a column that went through a script and then a spreadsheet only comes back where a chain that's tried happens to do the same. Other ways to write a float aren't matched, such as 123.00 or 1.2345678901234568E18, nor are 32-bit floats. Ids that share a float are ambiguous, and at 19 digits that's up to about 2,000 in a row. A float step needs no extra support, so two placeholders such as 0.0 and 1.0 are recovered as 00000 and 00001 if those are in your list, unless you [name them](#placeholders).

1-Mar-21 is rewritten like any other full date, as 3/1/2021 for one, though Excel is thought to show it as it is.

### Time and memory
Both grow with the number of identifiers, and time also with their length. These were measured on one machine, with all five kinds named. The memory is the whole program's peak. "Excel" is the General format with 6 digits, then lost zeros, then dates read month first and written as 2-Sep.

| Identifiers | What happened to the column | Seconds | MB |
|-|-|-|-|
| 5,000 numbers of 1 to 13 digits, 5,000 part numbers such as 7-21-4830, and 3-4 | Excel | 0.7 | 21 |
| 20,000 numbers of 3 to 19 digits | Nothing | 0.6 | 18 |
| 20,000 such numbers, and SEPT2 | Excel | 2.6 | 21 |
| 20,000 such numbers | Excel, on every other row | 4 to 7 | 53 |
| 100,000 such numbers | Excel, on every other row | 20 | 119 |
| 5,000 five-digit codes, 5,000 bar codes, and the 336 codes from 1-1 to 12-28 | Excel, and 500 are missing from the list | 2.5 | 14 |
| 5,000 ids of 77 digits | Excel | 15 | 14 |
| 1,000 ids of 308 digits | Excel | 30 | 14 |
| 100,000 of each shape in test/large.stet | Various trips | 0.4 to 23 | 236 |
| 100,000 ids of 19 digits, in slow/long_ids.stet | One float style | 5 to 44 | 239 |

These are the worst that we know of.

| Identifiers | What happened to the column | Seconds | MB |
|-|-|-|-|
| 100,000 dates such as 21-03-87 | Excel | 4 | 379 |
| 5,000 numbers of 1 to 13 digits, 5,000 part numbers, and the 336 codes | Excel, on every other row | 107 | 292 |
| 20,000 numbers of 3 to 19 digits, and the 336 codes | It holds 20,000 other numbers, through Excel | 247 | 30 |
| 33,000 numbers of 3 to 19 digits, and as many full dates | Excel, on every other row | 353 | 133 |

A merged column or the wrong list is slow because many chains come close to the best. If thousands are accepted, as in the second row, the warning itself is large. Naming fewer kinds helps, above all leaving out float conversion for a column of numbers. Rows that hold named placeholders get a search of their own, which usually adds less than half to the time. It can double it if few records fit any chain.

## What's proved, and what's tested
These are proved of every call of `recover`. A record is *offered* the identifier that it's recovered as, or else its candidates, and a marked row is offered those that it lists.
- There's one outcome for each row, and it's `:placeholder`, and so never recovered, exactly when the row's text is one that you named. The accepted chains, the warning and every other row's outcome are those of the same call with no placeholders and those rows taken out.
- Every row, marked or not, is offered exactly the identifiers that fit it under the rules in "How chains are accepted", with any `Support`. That counts every tied chain, including those that `accepted` leaves out, and `accepted` has no chain that the rules don't accept. acceptance.stet states those rules for the prover.
- If a chain in `accepted` cuts or rounds, and didn't win the first round, it explains as many of the remaining records as rule 4 asks.
- A record is recovered if exactly one identifier fits. If several do, each is listed once, in the order of your list, and it's unmatched only if none does.
- If every record came from one of your identifiers by the same chain, and that chain is tried, each is offered its true identifier, and none is recovered as another. This doesn't cover a column with a stray record, which can tip the score toward a wrong chain. Nor does it cover a chain whose later step removed every sign of an exponent, a float style or a year, since that chain isn't tried. An example is Excel's 1.23457E+11, which a script then wrote as 123457000000.
- A record that is in your list is never unmatched or recovered as a different identifier. It may still have been damaged into that text, as [Limits](#limits) says of a merged column.
- A recovered identifier, or an ambiguous record's candidate, is in your list, and comes with steps that reproduce the record's text exactly. They're the steps that changed it, in the first chain of `accepted` that fits.
- A marked row lists only identifiers from your list, each once and in its order, with steps that reproduce its text exactly. They're the steps that changed it, in some chain that the rules accept.
- No step in the report is of a kind that you didn't name.

These are proved of `recover` and `find_vulnerable`. The warning's chains are the defaults, and for `recover` also those that are listed in `accepted`.
- Every change that those chains make to one of your identifiers is in the warning, and every entry is for such a change. An identifier that isn't in it can still be damaged in other ways, even by a tied chain that `accepted` leaves out.
- A text has one entry, which lists just the identifiers that end up as that text under those chains, in the order of your list. `is_collision()` is true exactly when there are two or more.
- The warning names only the kinds that you asked for.
- A call ends, and doesn't panic unless memory or the stack runs out. Nothing is proved about how long it takes, or how much memory.

The following are only tested. The proofs assume that the first four are right, and that Stet's library does what it says.
- That each step is of the kind, and does the damage, that the table says, with exact digits. Numbers of up to 30 digits are compared with arithmetic, longer ones have examples, and dates are compared with a calendar. The steps were written from Excel's known behavior, and haven't been compared with a running spreadsheet.
- That the float step is exact, that what it writes reads back as the same float, and that it keeps the value of a whole number of up to 15 digits. tests/exact_floats.tests compares it with arithmetic on whole numbers of any size, for ties, near ties and powers of two among others.
- Whether a record shows an exponent, a fraction of .0 or a year, which decides whether a chain with one is tried.
- Which chains are the defaults.
- That `accepted` leaves out the chains that add nothing, names the highest count of digits that fits, lists tied float styles in order, and doesn't depend on the order of the rows.
- That a marked row's steps come from a chain in `accepted` if one fits.

tests/model.tests also compares the outcomes and the warning with a slow model that tries every chain, on short codes, long numbers and dates, with named placeholders, and on columns long enough for rule 4 to matter. tests/work.tests limits the work for each row, on ten shapes of identifier in undamaged, damaged, merged and partly unknown columns, with float conversion and without, and the work that placeholders add. tests/memory.tests limits the memory for numbers beside identifiers that look like dates.
