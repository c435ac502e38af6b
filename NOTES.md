# Notes

## Open questions about the spec
None.

## Rules that must always hold
These take the rows as they're given, and README.md's limits say what wrong or misplaced ones can do. Use, totals and the daily maximum are in the dials' units. Confirmed use is exempt from rules 3, 8 and 13, and from rule 4's maximum.

1. Nobody is billed for a turn of the dials because an estimate ran too high.
2. The use between two actual readings adds up to the same total, whatever estimates lie between them. So does what's billed for it, after any multiplier. Nor do estimates decide whether it's flagged.
3. An amount is given only when exactly one explanation fits. If none does, or several do, the period is flagged and has no amount.
4. No period's use is negative. The total that's billed from one actual reading to the next is never more than the daily maximum allows, and nor is that among the actual readings of one date.
5. When a meter is replaced, the customer pays for what the old and the new meter counted, and never for the jump between them. The exception is a history that begins or ends on a replacement's date. There, a reading that equals the other meter's closing or opening reading is taken for that meter's, and up to a day's maximum can be lost without a flag.
6. No reading is dropped silently. Each period starts where the one before it ended, and a row that can't be understood refuses the whole file, with its line.
7. Nobody is billed twice because a run of rows is repeated straight after itself, as when two exports overlap. Nor because an actual reading is given again elsewhere.
8. Use between actual readings is never billed if leaving out one that its other neighbor contradicts would make it less. Copies that follow each other count as one reading, and the two readings of a confirmed total don't contradict each other.
9. The exported number of an amended, estimated or discarded reading never affects an amount or a flag.
10. The parts of a confirmed total add up to exactly that total, once, whatever estimates, discarded readings or copies there are.
11. No decision is ignored silently: it's applied, and noted on each of its periods, or the run is refused.
12. A multiplier only scales the amounts, and never changes a flag or a status. A period is billed a whole number that's less than one unit from its use times the multiplier, and for an `actual` period it's the nearest, with a half rounded up. A multiplier of 1 is the same as none, and adds no step to the working.
13. No drop is billed as more than half a turn of the dials.

## Other rules

### The files
- Headings, kinds and decisions may be in any case. Meter names are compared exactly, apart from spaces around them.
- A row whose cells are all blank is skipped, however many it has, above or below the header, but counts toward line numbers. Any other row needs as many cells as the header. A file with no header is reported on line 1.
- A reading that's too long for its dials refuses the file, and so does a filled cell that the row's kind doesn't use.
- A reading or a decision's `value` has up to 18 digits, and `max_daily` has up to 3 decimal places. A `multiplier` is above 0 and up to 100000, with up to 6 decimal places, and holds through replacements. Those last two are read by their value, so `+2`, `.5`, `4e1` and `1.5000000` are accepted.
- Either file may be standard input, but not both.
- A refused run prints no periods. Bad cells in the decisions are reported first, as `decisions line N`, and then those in the readings. After that, a meter's decisions are checked against its export, then its readings against its dials, and then its confirmed totals, stopping at the first of these that fails.

### Periods and amounts
- A history that begins or ends with a replacement has a period that begins or ends on that date. A meter with too few readings for a period gets a line in the table, and none in the CSV.
- Shares by days are whole units. The running total is rounded down, so they always add up, and a share may be one unit over the maximum. If both ends are on one date, the first period gets it all.
- A share's working blames an estimate only between actual readings, with no discarded reading or confirmed extra turn. A provisional share with no discarded reading says `the estimates don't fit`.
- Whether provisional use is billed is left to billing. It's too high if the first estimate fell short or the last one overshot.
- After a multiplier, each period is billed what it adds to the rounded running total, which starts afresh at an `actual` row and after a flag. At 0.5, three periods that each use 5 are billed 3, 2 and 3. The working of a period with an amount shows that step, before any decisions' notes.

### One date's rows
- Rows of one date count in the file's order. But on a date with one replacement, a reading that equals just the closing or just the opening reading goes with that meter. An amended or estimated reading goes by its new number, and a discarded one stays where it's listed.
- Readings on one date make a period of no days, which may use one day's maximum. That comes on top of the days between dates. An outermost estimate may differ that much from an actual reading of its own date, whatever else was used that day.
- Rows that are given twice are kept, and a copy of the reading before it adds a period that uses nothing.
- A date's rows seem to be given twice if an `actual` row comes back after a different reading, or if the same two different readings follow each other twice, as a replacement's do. All use among that date's actual readings is then flagged. If the date has a replacement, so is unconfirmed use that begins or ends at one of its `actual` rows.

### Flags
- A flag covers every period between the two readings that are in doubt, and either may be an outermost estimate. A period with a replacement has no amount if either meter's part is flagged, though its working still gives the other part and its notes.
- A date's flag replaces any other but `no usable reading`, and the one for repeated rows comes first. A misread's flag, and then a large drop's, only go on use that has none yet, and that use still counts toward its date's total. If both ends qualify for a flag, it names the earlier.
- Two actual readings contradict each other only if no amount is plausible between those two alone. No other flag puts the use beside it in doubt.
- The flag for a large drop doesn't touch a rollover of exactly half a turn, or a rise.
- A drop from a first estimate is always flagged. If it's to another estimate it blames neither, and says `nothing fits`, or `several fit` if a rollover is plausible.

### Decisions
- A decision names all of a meter's actual, closing and opening readings with that date and number, flagged or not. It's refused if it names none, or both a closing and an opening reading.
- A reading takes one decision, or one `amend` and one `confirm`. A closing or opening reading can't be discarded or estimated. A new number has to fit the dials, but the exported one then needn't.
- After `amend` or `estimate`, everything is worked out and shown as if the export had said so. But a reading that's amended to equal an earlier one of its date isn't its copy for `confirm`, which has to name the earlier one.
- A discarded reading still divides periods, and has the kind `discarded` in the CSV. Totals and flags are decided without it, and a flag that spans it keeps its words, even if they blame an estimate.
- `confirm` is applied last, up to its reading's first copy, and its total has to bring the dials to that reading. Extra turns join its sum, as in `300 - 100 + 2000 = 2200`. Estimates inside it stand only if the dials count less than a whole turn from each reading to the next.
- Each period that has the named reading, or a part of the confirmed total, ends its working with the decision's note, once each and in the decisions' order. A decision is accepted even if no period has its reading, and its note then appears nowhere.
