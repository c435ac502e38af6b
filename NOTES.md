# Notes

## Open questions about the spec
None.

## Rules that must always hold
1. Nobody is billed for a turn of the dials because an estimate ran too high.
2. The use between two actual readings adds up to the same total, whatever estimates lie between them. Nor do estimates decide whether it's flagged.
3. An amount is given only when exactly one explanation fits. If none does, or several do, the period is flagged and has no amount.
4. No period's use is negative, and the total between one actual reading and the next is never more than the daily maximum allows. Nor is the total among the actual readings of one date.
5. When a meter is replaced, the customer pays for what the old and the new meter counted, and never for the jump between them.
6. No reading is dropped silently. Each period starts where the one before it ended, and a row that can't be understood refuses the file, with its line.
7. Nobody is billed twice because a run of rows is repeated straight after itself, as when two exports overlap. Nor because an actual reading is given again elsewhere, unless it's of a replacement's date.
8. Use between actual readings is never billed if leaving out one that its other neighbor contradicts would make it less.

## Other rules
- A rise is flagged too if it's over the maximum, or if there was time for a whole extra turn of the dials.
- A flag covers every period between the two readings that are in doubt. A period with a replacement has no amount if either meter's part is flagged.
- Two actual readings contradict each other only if no amount is plausible between those two alone. A flag for several amounts, or just for their date as a whole, doesn't put the use beside them in doubt.
- If a history starts with an estimate that's above the first actual reading, that's flagged, since nothing shows where the meter really started.
- An amount that rests on an estimate is flagged if it's more than half a turn of the dials, since a wrong estimate would look the same.
- If the latest estimate doesn't fit the last actual reading, all the periods since that reading are flagged.
- Whether provisional use is billed is left to billing. It's too high if the first estimate fell short or the last one overshot, even if that estimate follows an actual reading of its own date.
- Shares by days are whole units. The running total is rounded down, so they always add up. A rounded share may be one unit over the maximum: at 0.5 a day, a total of 1 over two one-day periods is shared as 0 and 1.
- A date's own allowance of one day's maximum comes on top of the days between dates. At 20 a day, a meter that counts 620 from 1 January until it's replaced on 1 February, and a new one that counts 20 that day, are billed 640.
- Readings on the same date make a period of no days. An outermost estimate may differ from an actual reading of its own date by one day's maximum, whatever else was used that day.
- Rows that are given twice are kept. A reading that repeats the one before it adds a period that uses nothing, and the repeats that rule 7 names are flagged if they could add to the bill.
- A date's rows count as given twice if an actual reading comes back after a different one, or if the same two different readings follow each other twice. A replacement's closing and opening readings are such a pair.
- Rows of one date count in the file's order. But on a day with one replacement, a reading that equals just the closing or just the opening reading goes with that meter. Each meter's readings of that day still count in the file's order.
- A history that begins or ends with a replacement has a period that begins or ends on that date.
- A meter with too few readings for a period gets a line in the table, and none in the CSV.
- One bad row refuses the whole file, so that a partial result is never billed. That includes a reading too long for its dials, and a filled cell that the row's kind doesn't use. Empty rows are skipped, but count toward line numbers, also above the header. A file with no header is reported on line 1.
- Meter names are compared exactly, apart from spaces around them. Headings and kinds may be in any case.
