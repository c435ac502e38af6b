# Notes

## Open questions about the spec
None.

## Rules that must always hold
Use, totals and the daily maximum are in the dials' units. Confirmed use is exempt from rules 3, 8 and 13, and from rule 4's maximum.

1. Nobody is billed for a turn of the dials because an estimate ran too high.
2. The use between two actual readings adds up to the same total, whatever estimates lie between them. So does what's billed for it, after any multiplier. Nor do estimates decide whether it's flagged.
3. An amount is given only when exactly one explanation fits. If none does, or several do, the period is flagged and has no amount.
4. No period's use is negative. The total that's billed from one actual reading to the next is never more than the daily maximum allows, and nor is that among the actual readings of one date.
5. When a meter is replaced, the customer pays for what the old and the new meter counted, and never for the jump between them. The exception is a history that begins or ends on a replacement's date. There, a reading that equals the other meter's closing or opening reading is taken for that meter's, and up to a day's maximum can be lost without a flag.
6. No reading is dropped silently. Each period starts where the one before it ended, and a row that can't be understood refuses the whole file, with its line.
7. Nobody is billed twice because a run of rows is repeated straight after itself, as when two exports overlap. Nor because an actual reading is given again elsewhere.
8. Use between actual readings is never billed if leaving out one that its other neighbor contradicts would make it less. Copies that follow each other count as one reading, and the two readings of a confirmed total don't contradict each other.
9. The exported number of an amended, estimated or discarded reading never affects an amount or a flag.
10. The parts of a confirmed total add up to exactly that total, once, whatever estimates, discarded readings or copies there are.
11. No decision is ignored silently: it's applied, and noted on each of its periods, or the run is refused.
12. A multiplier only scales the amounts, and never changes a flag or a status. A period is billed a whole number that's less than one unit from its use times the multiplier, and for an `actual` period it's the nearest, with a half rounded up. A multiplier of 1 is the same as none, and adds no step to the working.
13. No drop is billed as more than half a turn of the dials.

## Other rules
- A rise is flagged too if it's over the maximum, or if there was time for a whole extra turn of the dials.
- A flag covers every period between the two readings that are in doubt. A period with a replacement has no amount if either meter's part is flagged, even if the other part is confirmed. Its working still gives that part and its note.
- Two actual readings contradict each other only if no amount is plausible between those two alone. A flag for several amounts, for a large rollover, or just for their date as a whole, doesn't put the use beside them in doubt.
- A rollover that's flagged for being more than half a turn still counts toward its date's total.
- If a history starts with an estimate that's above the first actual reading, that's flagged, since nothing shows where the meter really started.
- A drop between two estimates blames neither. It gets the usual `nothing fits`, or `several fit` if a rollover is plausible.
- An amount that rests on an estimate is flagged if it's more than half a turn of the dials, since a wrong estimate would look the same.
- If the latest estimate doesn't fit the last actual reading, all the periods since that reading are flagged.
- Whether provisional use is billed is left to billing. It's too high if the first estimate fell short or the last one overshot, even if that estimate follows an actual reading of its own date.
- Shares by days are whole units. The running total is rounded down, so they always add up. A rounded share may be one unit over the maximum: at 0.5 a day, a total of 1 over two one-day periods is shared as 0 and 1.
- Rounding after a multiplier starts afresh after a flagged period, as it does at an `actual` row.
- A `multiplier` is read like `max_daily`, by its value. So `+2`, `.5`, `4e1` and `1.5000000` are accepted.
- A date's own allowance of one day's maximum comes on top of the days between dates. At 20 a day, a meter that counts 620 from 1 January until it's replaced on 1 February, and a new one that counts 20 that day, are billed 640.
- Readings on the same date make a period of no days. An outermost estimate may differ from an actual reading of its own date by one day's maximum, whatever else was used that day.
- Rows that are given twice are kept. A reading that repeats the one before it adds a period that uses nothing, and the repeats that rule 7 names are flagged if they could add to the bill.
- A date's rows count as given twice if an actual reading comes back after a different one, or if the same two different readings follow each other twice. A replacement's closing and opening readings are such a pair.
- The flag for a repeated replacement's date takes the place of any other on that use, such as `nothing fits`, apart from `no usable reading`. Use that begins or ends at a closing or an opening reading of that date doesn't get it for that alone.
- Rows of one date count in the file's order. But on a day with one replacement, a reading that equals just the closing or just the opening reading goes with that meter. Each meter's readings of that day still count in the file's order.
- A history that begins or ends with a replacement has a period that begins or ends on that date.
- A meter with too few readings for a period gets a line in the table, and none in the CSV.
- A reading that's too long for its dials refuses the file, and so does a filled cell that the row's kind doesn't use. A file with no header is reported on line 1.
- Meter names are compared exactly, apart from spaces around them. Headings and kinds may be in any case.
- A decisions file needs all five columns, even if it only discards. Either file may be standard input, but not both.
- Bad cells in the decisions are reported first, and then those in the readings. After that, a meter's decisions are checked against its export, then its readings against its dials, and then its confirmed totals, stopping at the first of these that fails.
- A decision is accepted even if no period has its reading, and its note then appears nowhere. That's a meter's only reading, the closing reading of a replacement that begins a history, or the opening reading of one that ends it.
- On a replacement's date, an amended or estimated reading goes with a meter by its new number. A discarded one stays where the file has it.
- A flag that spans a discarded reading keeps its words, even if they blame an estimate.
- A reading that's amended to equal an earlier one of its date isn't a copy of it for `confirm`, which has to name the earlier one.
- Estimates inside a confirmed total stand only if the dials count less than a whole turn from each reading to the next.
