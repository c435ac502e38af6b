# meter-reads

A command that turns cumulative meter readings into the consumption of each period, and shows how it was worked out. It tells apart dials that rolled over, meters that were replaced and estimates that ran too high, and flags a period for review when no explanation fits, or several do.

    stet build -o tmp/meter-reads
    tmp/meter-reads examples/readings.csv          # a table
    tmp/meter-reads --csv examples/readings.csv    # the same periods as CSV, for billing
    tmp/meter-reads --decisions decisions.csv readings.csv    # with flags settled, as below

The first prints this, where `e` marks an estimate:

    meter    from        to          start  end     used  status       how
    rolled   2026-01-01  2026-02-01  9700   9950e    250  estimated    9950 - 9700 = 250
    rolled   2026-02-01  2026-03-01  9950e  0180     230  estimated    10000 - 9950 + 0180 = 230 (rollover)
    high     2026-01-01  2026-02-01  9700   9950e     62  corrected    estimate 9950 ran 188 too high; 62 is the share for 31 of 59 days of 9818 - 9700 = 118
    high     2026-02-01  2026-03-01  9950e  9818      56  corrected    estimate 9950 ran 188 too high; 56 is the share for 28 of 59 days of 9818 - 9700 = 118
    swapped  2026-01-01  2026-02-01  4200   00125    310  actual       4390 - 4200 = 190; meter replaced on 2026-01-20; 00125 - 00005 = 120
    swapped  2026-02-01  2026-03-01  00125  00400e   275  provisional  00400 - 00125 = 275; no later actual reading
    odd      2026-01-01  2026-02-01  4200   0125       ?  review       nothing fits: 10000 - 4200 + 0125 = 5925 (rollover), but at most 620 is plausible in 31 days; look for a misread or an unrecorded replacement

    7 periods, 1 flagged for review

It exits with 0 if nothing is flagged, 1 if something is, 2 if a file can't be used and 3 if the output couldn't be written, or 141 if that's because a pipe was closed. Give `-` as the file to read standard input.

## The file
It's CSV with a header. Rows are sorted by date for you, and those of one date should be in the order that they happened. Columns may come in any order, and others are ignored. A row whose cells are all empty or blank is skipped, however many it has, above or below the header, but counts toward line numbers. Any other row needs as many cells as the header.

    meter,kind,date,reading,opening,dials,max_daily
    swapped,meter,,,,4,20
    swapped,actual,2026-01-01,4200,,,
    swapped,replaced,2026-01-20,4390,00005,5,
    swapped,actual,2026-02-01,00125,,,
    swapped,estimated,2026-03-01,00400,,,

Each row names its `meter`, which keeps that name through a replacement.

| `kind` | Its other cells |
|-|-|
| `meter` | `dials`, from 1 to 18, and `max_daily`, the most that's plausibly used in a day, with up to 3 decimal places. It may have a `multiplier`, as below. Each meter has one such row. |
| `actual`, `estimated` | `date`, and `reading`, a whole number. |
| `replaced` | `date`, the old meter's closing `reading`, the new meter's `opening` reading, and `dials` if the new meter has a different number. |

## How use is worked out
Only actual readings decide a total, and closing and opening readings count as actual. Between two of them, the use could be their difference plus any number of full turns of the dials. If exactly one such amount is between 0 and `max_daily` times the days, that's the total. Estimates only decide how it's divided.

The actual readings of one date are also judged together. All the use between them is flagged if it comes to more than one day's maximum, or if the date's rows seem to have been given twice.

If a replacement's date has rows that seem to be given twice, nothing shows which meter its `actual` rows belong to. So all use that begins or ends at one of them is flagged too, unless it's confirmed: `rows of 2026-01-31 seem to be given twice, and show 10000 - 9820 + 0150 = 330 (rollover)`. If both ends are such rows, the earlier date is named.

A limit remains. If nothing seems to be given twice, a reading that's listed on the wrong side of its date's replacement passes for one of the other meter, and only the other checks can flag it. An old meter's 10 below its replacement from 12 to 0 bills 22 for 12. Copies of one reading in a row don't seem to be given twice, and nor do those of a replacement that closes and opens at the same number.

If no amount is plausible between two successive actual readings of one physical meter, either may be a misread. So the use on the other side of each is flagged too, if the dials advance less than that use when the reading is left out. With 12300, 13600 and 12900, they advance 600 without the 13600, so the first period says `several fit: 13600 - 12300 = 1300, or 13600 on 2026-03-01 is a misread`. Copies of a reading that follow each other count as one, and the period between them uses 0. If both ends of some use are in doubt, the earlier is named. This flag spreads no further, never touches use that lacks an actual reading on one side, and leaves any other flag as it is, since dates are judged first.

If an actual reading is lower than the previous one of its physical meter, and the rollover comes to more than half a turn, that use is flagged: `several fit: 10000 - 4400 + 4399 = 9999 (rollover), or a reading or its date is wrong`. So a real rollover this large needs confirming. Exactly half a turn stands, and so does a rise. This flag comes last, so it leaves any other as it is, and it puts no neighboring use in doubt.

A misread, a mistyped date or an unrecorded replacement that leaves every use plausible can't be seen. An unrecorded swap from 9700 to 0125 may be billed as a rollover of 425.

| Status | Meaning |
|-|-|
| `actual` | Both readings are actual. |
| `estimated` | The estimates fit between the actual readings at a plausible rate, so they stand. |
| `corrected` | An estimate didn't fit, so the total is shared by days among all the periods between the two actual readings. |
| `provisional` | There's no actual reading on one side, so the outermost estimate stands in for it. The amount may change. If it's shared by days, the working says `the estimates don't fit`, and blames none of them. |
| `review` | No explanation fits, or several do. There's no amount. |

## Billing by a multiplier
The optional column `multiplier` says how many billed units one unit on the dials stands for. It's filled only on a `meter` row, with a number above 0 and up to 100000 that has at most 6 decimal places, and it holds through replacements. Missing or empty means 1.

`used` is the period's use on the dials times the multiplier, as a whole number. Readings, `max_daily`, the numbers in decisions and the rest of the working stay in the dials' units. Unless the multiplier is 1, a period that has an amount adds a step to its working, before any decisions' notes:

    1300 - 1000 = 300; 300 x 1.02264 = 306.792, billed as 307

An `actual` period is billed the nearest whole number, with a half rounded up. So is all the use from one `actual` row to the next, whatever estimates, discarded readings or replacements lie between. Each of its periods is billed what it adds to the rounded running total, which is less than one unit from its own product, but not always the nearest. At 0.5, three periods that each use 5 are billed 3, 2 and 3, since 7.5 is billed as 8.

## Settling a flag
`--decisions FILE` applies an analyst's decisions to the export, and records them in the workings. It's CSV, read like the readings:

    meter,date,reading,decision,value
    high,2026-03-01,13600,amend,12600
    leak,2026-03-01,1900,confirm,700

A row names all of that meter's actual, closing and opening readings with that date and number, as exported. They needn't be flagged. A `value` is a whole number of up to 18 digits.

| `decision` | Meaning | Its note |
|-|-|-|
| `amend` | The reading should be `value`. | `13600 on 2026-03-01 amended to 12600` |
| `estimate` | Use an estimate of `value` instead. | `13600 on 2026-03-01 estimated as 12600` |
| `discard` | The reading is wrong. It takes no `value`. | `13600 on 2026-03-01 discarded` |
| `confirm` | `value` was used up to this reading's first copy, since that physical meter's previous actual reading. | `700 confirmed up to 2026-03-01` |

Each period that has the named reading, or a part of the confirmed total, ends its working with the note. Notes come once each, in the decisions' order. After any of the first three, the exported number needn't fit the dials.

After `amend` or `estimate`, everything is worked out and shown as if the export had said so.

A discarded reading still divides periods. It's marked `x` in the table, and has the kind `discarded` in the CSV. Totals and flags are decided without it. A total that spans it is shared by days, as `corrected` or `provisional`, and those workings don't say that estimates were off. If its physical meter has no remaining reading on one side, the use that's left uncovered is flagged with `no usable reading`.

`confirm` is applied last. Its total is billed whatever the maximum or a neighboring misread suggests, and its two readings no longer contradict each other. Estimates inside it stand, or don't, as above. Extra turns join its sum, as in `300 - 100 + 2000 = 2200`, and its shares then blame no estimate.

The command exits with 2, prints no periods and reports `decisions line N` for a bad header or cell, or a decision that:
- names no reading, or both a closing and an opening one;
- is a further decision on one reading, except that one `amend` and one `confirm` may go together;
- discards or estimates a closing or opening reading;
- amends or estimates to a number that doesn't fit the dials;
- confirms where the previous actual reading is missing or has the same date;
- confirms a total that wouldn't bring the dials from that reading to this one.

## What's proved, and what's tested
The proofs begin with the rows and the decisions once they've been read, and end with the periods before they're printed. Amounts are in the dials' units, except under "The multiplier". A history is all the readings under one name. A period has one part for each physical meter that served during it.

The proofs take the order of one date's rows as given, and which physical meter each reading goes with. Except where they speak of copies, they count a row that's given twice as two readings. So they don't rule out every wrong bill from repeated rows.

**Totals.** Proved, for any readings of one physical meter, and any two actual readings with only estimates or discarded readings between them, unless their total is confirmed:
- The use between them adds up to a total that those two readings alone decide, whatever lies between.
- That total is the only amount that's within the daily maximum and brings the dials to the later reading.
- The use is flagged if there's no such amount, or more than one. Otherwise only the three checks below can flag it: of one date's readings, of a misread and of a large rollover.
- If the later reading isn't the lower, no more than their difference is billed, so an overestimate between them can't become a rollover.

**A history that begins or ends with an estimate.** The same is proved with the outermost estimate in place of the missing actual reading, and also:
- Two more cases are always flagged: a drop from the first estimate, and use of more than half a turn.
- A first estimate is judged to have run too high only against a lower actual reading, and never against another estimate. That the working says the same is only tested.
- A first estimate that ran too high by less than half a turn never adds to the total.
- A last estimate that ran too high adds no more than its own excess.

A first estimate that ran too low does add to the total. So can an estimate at either end that's wrong by half a turn or more.

**One date's readings.** Proved:
- No more than one day's maximum is billed between the actual readings of one date, however many readings and meters it has.
- If they come to more, all the use between them is flagged. But the proof counts only the use that isn't flagged already. So at 20 a day, readings of 100, 110 and 140 are still billed the first 10.
- All that use is also flagged if the date's rows are found to repeat. Finding a repeat is only tested.
- If that date has a replacement, so is all unconfirmed use that begins or ends at one of its `actual` rows. Which date the working names is only tested.
- This check changes no other amount.

**The other side of a misread.** Proved, for any successive actual readings of one physical meter, whatever estimates or discarded readings lie between them:
- If no amount is plausible on one side of a reading, and neither side is confirmed, the other side is never billed more than the dials advance without that reading. That holds however many copies of the reading follow each other.
- All of that use is flagged if it's more than that advance. This check changes no other amount, and no earlier flag. Which reading the working names is only tested.

**A large rollover.** Proved, for any successive actual readings of one physical meter, whatever estimates or discarded readings lie between them:
- If the later is the lower, no more than half a turn is billed between them, unless it's confirmed.
- All of that use is flagged if the rollover is more than half a turn and isn't confirmed. This check changes no other amount, and no earlier flag.

**Decisions.** Proved, if the run isn't refused:
- Each decision names a meter and one of its readings, and none takes the place of another. Gathering the readings that it's checked against is only tested.
- An amended, estimated or discarded reading comes out the same whatever number was exported. That the number doesn't affect the order of a date's readings either is only tested.
- Use that has only discarded readings on one side is flagged.
- A meter's confirmed totals are just those of its decisions, each between the reading that it names and the previous actual one. Every part of such a total has an amount, the parts add up to exactly the total, and no copy of the reading gets it again. The period that a part is in can still be flagged for the other meter's part.

Which decisions are refused, that good ones are accepted, and the notes are only tested.

**Each period's own amount.** Proved:
- Estimates stand just when the dials could have shown them all, at a plausible rate and less than a turn apart, while counting the total, and no reading among them is discarded. Each amount is then what the dials counted.
- Otherwise each amount is its share by days, less than one unit from the exact proportion. If the total has no reading inside, or both its ends are on one date, the first period gets it all.
- No amount is negative. Unless it's confirmed, a meter's part of a period is within the daily maximum for its own days, or for a share, at most one unit over.
- The numbers that the working is written from come to the amounts that are billed. Putting them into words is only tested.

**Rows and periods.** Proved:
- If the rows are accepted, each name has one history, which holds just the readings that its rows give, as its decisions revise them, each as many times as they give it. That a good file is accepted is only tested.
- Each meter's use between neighboring readings goes into exactly one period, and a period's amount is the sum of those parts and nothing else.
- A period runs to the next reading, across any replacements, and the next one starts from that reading.
- A period is `review`, has no amount and is counted as flagged just when one of its parts is flagged. Otherwise it's `provisional` just when some part lacks an actual reading on one side. The other statuses follow the table above.
- Working out a history's periods, and their use on the dials, never crashes.

**The multiplier.** Proved:
- A history has the same periods, flags, statuses and use on the dials at any multiplier.
- A period is billed just when it isn't flagged. That amount isn't negative, and is less than one unit from the exact product. At a multiplier of 1, it's the use on the dials.
- An `actual` period is billed the nearest whole number, with a half rounded up.
- If none of the periods from one `actual` row to the next is flagged, they're together billed the nearest whole number to their total use times the multiplier. So estimates don't change that sum.

Reading the column, the working's step, and that a multiplier of 1 prints the same as none are only tested.

**Checked at run time:** that each meter's readings are in date order and fit its dials, that a replacement's two readings have one date, and that a confirmed total brings the dials from one actual reading to another of a later date.

**Only tested:** reading the file, skipping empty rows and refusing bad ones, that rows given twice aren't billed twice, the order of one date's rows, which meter a reading goes with, which dials, daily maximum and multiplier a meter gets, the exit code and all that's printed.

Generated histories are compared, from the file to the CSV, with a model that counts on the dials and gives each period's dates, readings, amount and status. They may begin or end with an estimate or a replacement, and have wrong actual readings and several rows on one date. The model also gives the effect, the notes and the refusals of generated decisions, and the amounts at generated multipliers. Other tests do the printed working's sums again, compare the table with the CSV, and compare the bill with what was really used, also when rows are given twice or one is misread. Another gives each actual reading twice, and expects the same periods and words.

Both files are held in memory. A million readings take about 2.5 seconds and 700 MB, or 3.5 seconds and 850 MB with 600,000 decisions.
