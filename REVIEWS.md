# Reviews

## 2027-01-08, at 7b77e10
Two bugs, both of time. No answer was seen that breaks a rule in SPEC.md, README.md or NOTES.md, and no panic.

### What was tried
All of it went through a caller made with `stet build`.
- 12,000 odd numbers (carries, ties, powers of two, 900 digits, exponents near 307) through lost zeros, three roundings, the four float styles and `find_vulnerable`, against Python's decimals and floats. All agreed.
- 1,200 columns built from a known answer by one trip, each again with its rows reversed and placeholders named. The order and the placeholders changed nothing, and no record was recovered wrongly. In 20, a record wasn't offered its identifier, always by gap 4 below.
- Empty lists, empty and non-ASCII text, gene names, a huge `Support`, and the gaps that README.md names.
- Times for 13 shapes of identifier, in columns that were damaged, merged, half unknown, short, or from the wrong list.

### Bugs
The times are from a machine with 4 cores, and varied by up to 1.8 times with its load. The outcomes were right.

**1. A column of mixed lengths takes minutes if half of it went through Excel.**
- Input: 20,000 known ids, each of 3 to 19 random digits. Every other record is intact, and the rest went through Excel's default, `[:rounding(:general, 6), :lost_zeros]`. The kinds are `Kind.all`.
- Right: seconds. The same ids take 2 s if all are intact, 9 s if all went through Excel, and 6 s if half were zeroed after 15 digits instead. README.md gives 35 s for a merged column of 100,000 such numbers, and two to four times that with floats.
- Seen: 91 s on an idle machine. With 5,000 ids it took 29 s, and with 100,000 it took 354 s (92 s without float conversion). If the rows take turns among intact, Excel and the point style, 5,000 take 45 s, and 20,000 were stopped at 200 s.

**2. Very long numbers take minutes with `Kind.all`, though no float is in the column.**
- Input: 5,000 known ids of 77 random digits, the size of a 256-bit token id. Every record went through Excel's default, as above.
- Right: about half a minute at most. It takes 8 s without float conversion, which README.md says makes it two to four times as long.
- Seen: 130 s. Even 1,000 such ids with no damage at all take 13 s, against 0.7 s. With 39 digits, as a UUID has as a number, 5,000 take 30 s.

### Gaps, for the owner to decide
Each follows the written rules, but could hurt a user. All five kinds are named unless it says otherwise.
1. **A stray that nobody named is recovered as a real identifier, with no sign of doubt.** With 00123, 00456 and 98765 known, the records 123, 456 and 9876 give 98765 for the last. That also happens among 300 intact codes and ten that lost a zero. With 00123, 00456 and 90210 known, the unrelated records 777, 888 and 9 give 90210. With 00000 and 00001 known, 0.0 and 1.0 come back as those, among intact codes.
2. **In a merged column, a damaged record that is another identifier is called undamaged.** With 00123, 123, 00789 and 00555 known, the records 123, 00789 and 00555 are all undamaged, and the warning has the collision. For a cut, README.md's advice to check the warning doesn't help: with AB-10, AB-1, CD-20 and EF-30 known, the records AB-1, CD-20 and EF-30 are all undamaged, and the warning is empty. So is 4444, cut from SEPT2's 44441, if 4444 is known too, and no entry has that text.
3. **A named placeholder hides a real record.** With 00000 and 00123 known, the records 0 and 123, and the placeholder 0, the first row is marked, though the accepted "zeros lost" makes 0 of 00000. The warning does list 0.
4. **Excel and then a script can leave a record unmatched, though the whole column made that one trip.** With 123456789012, 7654321 and 1234567 known, the General format and the plain float step give 123457000000, 7654321 and 1234567. No exponent is left to show, so that chain isn't tried, and the first record is unmatched. Adding the stray 9.9E+99 recovers it.
5. **A little real rounding in a large column is unmatched.** Of 1,000 ids of 12 digits, ten in Excel's default format are all unmatched, by rule 4.
6. **The warning misses some identifiers at risk.** With 1230004 and 765432 known and the record 1230000, there's none for 765432, which a tied chain changes. Without float conversion, `find_vulnerable` also lists none of 0.000000000123, 1.1234567890123 and 1234567890.12, though Excel's General format is thought to change each.

## 2027-01-08, at 4a6f54a
Two more bugs, one of memory and one of time. Both need numbers and identifiers that look like dates in the same list. No answer was seen that breaks a written rule, and no panic.

### What was tried
This review looked where the one above didn't. All of it went through a separate project that added the package with `stet add`.
- Time and peak memory for about 300 columns. They included URLs, hashes, phone numbers, long DNA sequences, consecutive long ids, lists that mix two or three shapes, and a loose `Support`. Text ids were always quick.
- 32,500 texts of two or three date parts, in both orders, against Python's calendar. It checked the serial numbers and the short style, and for three parts also README.md's rule for reading them. All agreed.
- 500 short merged columns, again with the known list and the kinds reversed and repeated. Only the order of the candidates and of the warning changed.
- Combining marks, emoji, trailing spaces, decimal commas, and odd spellings of numbers and dates.

### Bugs
The kinds are `Kind.all`. "Excel's default" is the chain of `:rounding(:general, 6)`, `:lost_zeros`, and a date conversion with `:month_first` and `:day_month`.

**1. A list of under 10,000 short ids takes more than 11 GB of memory.**
- Input: 5,000 numbers of 1 to 13 random digits, 5,000 part numbers such as 7-21-4830 (1 to 12, 1 to 28, and four random digits), and the one id 3-4. Without repeats that's 9,251 ids. The records are all of them, through Excel's default.
- Right: a report in tens of megabytes, since the input is under 1 MB. The numbers alone take 19 MB, the part numbers with 3-4 take 21 MB, and the whole list takes 26 MB if truncation isn't named. README.md gives no limit on memory, and speaks of 100,000 ids.
- Seen: it passed 11 GB after 12 s, and was stopped there. With 2,000 of each shape it finished, at 5.6 GB. The full list takes 4.3 GB without 3-4, 3.8 GB with every record intact, and 2.8 GB without float conversion.
- A simpler case: 20,000 ids of 3 to 19 random digits, through Excel's default, take 25 MB. Adding the one id SEPT2, and its record 2-Sep, makes that 1.6 GB.

**2. A column of 10,000 takes minutes if 5% of its ids are missing from the list.**
- Input: 5,000 distinct random codes of five digits, 5,000 random bar codes of 13 digits, and the 336 codes from 1-1 to 12-28. The records are all of them, through Excel's default. The known list lacks 250 of the five-digit codes and 250 of the bar codes.
- Right: seconds. It takes 1.3 s with the whole list known, and 1.3 s with the same ids missing but without the 336 codes.
- Seen: 106 s on an idle machine, and 17 s without float conversion. With the dates written as serial numbers of 2021 it took 92 s, and 24 s with only 50 ids missing. The extra time found no further chain.

### Gaps, for the owner to decide
Each follows the written rules, but could hurt a user. All five kinds are named.
1. **Any five-digit record counts as showing a year, from 1927 to 2173.** So an unknown number can be recovered as a gene. With 10001, 20002 and SEPT2 known, the records 10001, 20002 and 17412 give SEPT2 for the last, as a serial number in 1947.
2. **For the same reason, a few unused ids make much of an intact column ambiguous.** The ids 1 to 100000, all intact, are all recovered. Add SEPT1 to SEPT14, MARCH1 to MARCH11, DEC1 and OCT4 to the known list alone, and 6,668 rows are ambiguous, under 495 accepted chains. Add 1-1 to 12-28 instead, and 82,922 are. README.md only says that a short column is often ambiguous.
3. **Half of a merged column can be unmatched, because its rows all became one text.** With 400000000000 to 400000000099 known, 50 intact rows and 50 rows of 4E+11 leave those 50 unmatched, with no candidates. It's the same with README.md's `Support { min_texts: 1, min_percent: 0 }`, unless `lossy_cap` is lowered too. With 20,000 such ids, 9,960 rows were unmatched.
4. **A tie can name a cut where zeros were lost.** With 1.10, 2.20, 3.30 and 4.125 known, the records 1.1, 2.2 and 3.3 are each recovered by "cut to 3 characters", and "zeros lost" isn't in `accepted`. The identifiers are right, but the user would look for the wrong cause.
5. **The warning is empty for other spellings that Excel is thought to change.** `find_vulnerable` lists none of `.50`, `007.`, `1,000`, or 007 with a space before or after it. And a record with a decimal comma, such as 1,23457E+11, is unmatched. README.md's limits mention neither.
