# Reviews

Bugs 1, 2, 4 and 7 below are fixed, and a small drop is no longer billed as nearly a full turn. Bugs 3, 5 and 6 are still open.

## 2027-01-06, of b443d7c
Four bugs, all seen on the built program. None is in the multiplier.

### What was tried
- 60,000 random histories with estimates, misreads, replacements, multipliers and 38,000 decisions, one row to a date, against a model written for this review. All 183,861 periods had the same dates, amount and status, and every multiplier step was exact.
- By hand: repeated rows, several rows on one date, readings on a replacement's date, decisions on copies, and the edges of `multiplier` and `max_daily`.
- Odd files: a byte order mark, CRLF, CR, UTF-16, empty rows, quotes, a file cut short, a file given twice, and the program's own output.
- Large files: a million readings of one meter, 100,000 replacements, and 200,000 each of meters, rows on one date, discards and bad rows. None took over 3 seconds.

### Bugs
Each input is under the header `meter,kind,date,reading,opening,dials,max_daily`.

**1. When a replacement date's rows are given twice, the jump between the meters is billed as a rollover.** Every reading here is right.

    m,meter,,,,4,20
    m,actual,2026-01-01,9700,,,
    m,replaced,2026-01-31,9820,0,,
    m,replaced,2026-01-31,9820,0,,
    m,actual,2026-01-31,9820,,,
    m,actual,2026-01-31,9820,,,
    m,actual,2026-03-01,150,,,

- Right: the period up to 1 March is 150, as it is with each row once, or it's flagged. SPEC.md says to tell a swap from a rollover, and rule 5 of NOTES.md that the jump is never billed. README.md's limit about a stray copy doesn't cover this, since 0 to 9820 in a day is implausible.
- Did: billed **330** as `actual`, with `10000 - 9820 + 0150 = 330 (rollover)`. Only the periods before it are flagged.

The same happens in other orders:
- The rows of 31 January as a run that's repeated (`replaced`, `actual`, `replaced`, `actual`), with the 150 estimated: **330** as `provisional`, for 150. NOTES.md says that such a repeat is flagged if it could add to the bill.
- Two actual readings of 0 above the two `replaced` rows, in place of the 9820s: January is billed **300** as `actual`, for 120.
- A first reading of 20, a replacement from 100 to 0 given twice, and one actual 100 below it: the period up to 1 March is billed **50** as `actual`, for 150.

**2. A misread that's given twice is billed as actual use.** This is README.md's own example, with one row repeated.

    m,meter,,,,5,60
    m,actual,2026-02-01,12300,,,
    m,actual,2026-03-01,13600,,,
    m,actual,2026-03-01,13600,,,
    m,actual,2026-04-01,12900,,,

- Right: February is flagged, as it is without the copy, since both months together show only 600. A copy is no new evidence. NOTES.md says that a repeated reading just adds a period that uses nothing, and that repeats are flagged if they could add to the bill. See also its rule 8.
- Did: billed February **1300** as `actual`, and flagged only March. With 11600 twice in place of 13600, it's March that's billed 1300.

**3. A date that's far over its maximum is partly billed.**

    m,meter,,,,4,20
    m,actual,2026-01-01,100,,,
    m,actual,2026-01-01,110,,,
    m,actual,2026-01-01,140,,,

- Right: both periods are flagged. The readings come to 40, and README.md says "All the use between them is flagged if it comes to more than one day's maximum". With 125 in place of 140, both are.
- Did: billed the first **10** as `actual`. At most one day's maximum is at stake.

**4. A spreadsheet's empty row above the header refuses the file.** Put the line `,,,,,,` above the header of any good file.

- Right: it's skipped, as it is below the header. NOTES.md says "Empty rows are skipped, but count toward line numbers, also above the header."
- Did: exited with 2, and `line 1: the header lacks these columns: meter, kind, date, reading, dials, max_daily`. A decisions file is refused in the same way.

### For the owner to decide
These aren't counted as bugs, but each was tried and could hurt a user. Unless it says otherwise, the meter has 4 dials and a maximum of 20.

Gaps that README.md or NOTES.md names:
- An unrecorded swap from 9700 to 0125 is billed as an `actual` rollover of 425.
- On a replacement's date, an old meter's 10 that's listed below its replacement (12 to 0) passes for the new meter's. That bills 22 for 12.
- Provisional use follows its estimate. After an actual 200 and a replacement (240 to 0), an estimate of 500 that was made for the old meter bills 540.
- An estimate neither raises a misread's flag nor gets it. In bug 2's file with one 13600 and the 12900 estimated, February is billed 1300 as `actual`. With one 11600 instead, March is billed 1300 as `provisional`.
- Unknown columns are ignored. So under the heading `multipler`, a multiplier of 40 bills 310 for 12400, with exit code 0.
- Shares are rounded before the multiplier. At 100000, one unit shared between 31 and 28 days is billed as 0 and 100000.

Others:
- A flag for a replacement that's given twice can't be settled by a decision. A `discard` is refused, and the period stays flagged with both meters' use confirmed.
- If that replacement goes from 5 dials to 4, the whole file is refused with `14390 doesn't fit on 4 dials`, which doesn't mention the repeat.
- If `reading` is the last column, a file that's cut short inside it is accepted. After 9700, a 9818 that's cut to 98 is billed as a rollover of 398.
- Two ditto marks (`"`) in a last column of notes read as one quoted cell. That's valid CSV, but the second row's reading is lost without a warning.

## 2027-01-06, of e577a80
Three more bugs, all seen on the built program. Only the first gives a wrong amount. The code is the same as in the review above, so its four bugs are still open, and the numbers go on from there.

### What was tried
- 40,000 random histories made from known use, with several readings and replacements to a date. With every row right and in order, none was billed too much. In 249, use went missing without a flag, always as in bug 5.
- The same histories with estimates or discarded readings put in, at three multipliers. Totals and flags between `actual` rows stayed the same, where a history began and ended with one. `amend` and `estimate` gave the same periods and workings as an edited export.
- The same histories with overlapping runs, newest first, shuffled and sorted by kind. The wrong bills that were looked at came from one date's rows being out of order, often with a copy as in bug 2.
- By hand: what a working says about an estimate, mistyped dates, odd headers, numbers and quotes, and names with control or wide characters.
- Links, pipes, a folder, closed standard input and output, a full disk and odd arguments.
- Large files: 16,000 columns, 100,000 long names, and 200,000 each of refused totals, repeated decisions, `estimate` decisions and amended replacements on one date. None took over 2 seconds.

### Bugs
Each input is under the header `meter,kind,date,reading,opening,dials,max_daily`.

**5. If a history begins or ends on a replacement's date, a meter's use can be lost without a flag.** Here a meter is fitted at 0, counts 15 and is replaced that day by another at 0. Every row is right, is given once and is in the order that it happened.

    m,meter,,,,4,20
    m,actual,2026-01-01,0,,,
    m,replaced,2026-01-01,15,0,,
    m,actual,2026-02-01,300,,,

- Right: 315, as it is if the new meter goes from 1 to 301. Rule 5 of NOTES.md says that the customer pays for what both meters counted. If the first 0 could be either meter's, then several explanations fit, and SPEC.md says to flag it. NOTES.md does say that a reading which equals the opening goes with the new meter, but here that breaks a rule that must always hold.
- Did: billed 0 and **300** as `actual`, and exited with 0. The closing 15 appears nowhere.

It happens at the end of a history too. Take an actual 0 on 1 January, and then, on 31 January, a replacement from 12 to 0 and actual readings of 5 and 12. That's billed **17** as `actual`, for 24. At either end, at most one day's maximum is lost, times the multiplier.

**6. Two unused columns with the same heading refuse the file.** Add `,note,note` to the header of any good file, and `,,` to each row.

- Right: the same periods as before. README.md says "Columns may come in any order, and others are ignored."
- Did: exited with 2, and `line 1: two columns have the same name`, without saying which. A decisions file is refused in the same way.

**7. An empty row below the header refuses the file if it has a space, or the wrong number of commas.** End any good file with a line of one space, one tab or `,,`.

- Right: it's skipped, as an empty line and ` , , , , , , ` are. NOTES.md says "Empty rows are skipped". Bug 4 is about rows above the header.
- Did: exited with 2, and `a row has a different number of cells than the header`. A line of one space refuses a decisions file too.

### For the owner to decide
These aren't counted as bugs, but each was tried and could hurt a user. Unless it says otherwise, the meter has 4 dials and a maximum of 20.

Gaps that README.md or NOTES.md names:
- Over a long gap, a small drop is billed as nearly a full turn, with exit code 0. A mistyped year is enough: 4000 on 2026-01-01, 4200 on **2028**-02-01 and 4400 on 2026-03-01 are sorted by date, and billed 400 and 9800 as `actual`.
- A misread's flag reaches only one reading back. Take 9700, 100, 300 and 500 on the first of January to April, and a replacement from 9820 to 0 on 20 January that's entered as 5 March. January is billed as an `actual` rollover of 400, for 220, and only March is flagged.
- A closing reading that's entered as 0, with an opening of 0, can't be amended, since the decision names both. After 9700, it's billed as an `actual` rollover of 300.
- One estimate that's too long for its dials, such as 10050 between 9700 and 9818, refuses the whole file, and no decision can name it.
- At a maximum of 0.5, daily readings of 100, 100, 101 and 101 are flagged on the day that the dials move, though that's 1 unit in 3 days.

Others:
- An estimate that falls short across zero is described as nearly a turn too high. With 0020 on 1 January, an estimate of 9990 on 1 February and 0138 on 1 March, the working says `ran 9908 too high`. With 5020, 4990 and 5138, it says `ran 92 too low`. The amounts are right, and a test expects such words.
