# meter-reads

This command turns cumulative meter readings into the use of each billing period, and shows how it was worked out. It tells apart dials that rolled over, meters that were replaced and estimates that ran too high. When no explanation fits, or several do, it flags the period for an analyst to review. [NOTES.md](NOTES.md) has the finer rules.

## Running it
    stet build -o tmp/meter-reads
    tmp/meter-reads examples/readings.csv

That prints this table, where `e` marks an estimate:

    meter    from        to          start  end     used  status       how
    rolled   2026-01-01  2026-02-01  9700   9950e    250  estimated    9950 - 9700 = 250
    rolled   2026-02-01  2026-03-01  9950e  0180     230  estimated    10000 - 9950 + 0180 = 230 (rollover)
    high     2026-01-01  2026-02-01  9700   9950e     62  corrected    estimate 9950 ran 188 too high; 62 is the share for 31 of 59 days of 9818 - 9700 = 118
    high     2026-02-01  2026-03-01  9950e  9818      56  corrected    estimate 9950 ran 188 too high; 56 is the share for 28 of 59 days of 9818 - 9700 = 118
    swapped  2026-01-01  2026-02-01  4200   00125    310  actual       4390 - 4200 = 190; meter replaced on 2026-01-20; 00125 - 00005 = 120
    swapped  2026-02-01  2026-03-01  00125  00400e   275  provisional  00400 - 00125 = 275; no later actual reading
    odd      2026-01-01  2026-02-01  4200   0125       ?  review       nothing fits: 10000 - 4200 + 0125 = 5925 (rollover), but at most 620 is plausible in 31 days; look for a misread or an unrecorded replacement

    7 periods, 1 flagged for review

Add `--csv` to get the same periods as CSV, for billing, and give `-` as a file to read standard input. The command exits with 0 if nothing is flagged, 1 if something is, 2 if a file can't be used, and 3 if the output couldn't be written, or 141 if a pipe was closed.

## The readings file
The file is CSV with a header. The columns `opening` and `multiplier` are optional, and the other six are required. Columns may come in any order, and unknown ones are ignored. Rows are sorted by date, but those of one date should be in the order that they happened.

    meter,kind,date,reading,opening,dials,max_daily
    swapped,meter,,,,4,20
    swapped,actual,2026-01-01,4200,,,
    swapped,replaced,2026-01-20,4390,00005,5,
    swapped,actual,2026-02-01,00125,,,
    swapped,estimated,2026-03-01,00400,,,

Each row names its `meter`, which keeps that name through a replacement.

| `kind` | Its other cells |
|-|-|
| `meter` | Each meter has one such row. It gives `dials`, from 1 to 18, and `max_daily`, the most that's plausibly used in a day. It may give a `multiplier`, the billed units for one unit on the dials, which is otherwise 1. |
| `actual`, `estimated` | These give a `date` and a `reading`, which is a whole number. |
| `replaced` | This gives a `date`, the old meter's closing `reading`, the new meter's `opening` reading, and its `dials` if they differ. |

## How use is worked out
Between two actual readings, the use could be their difference plus any number of full turns of the dials. If exactly one such amount is between 0 and `max_daily` times the days, that's the total. Closing and opening readings count as actual, and estimates only decide how a total is divided. The `used` column is that use times the multiplier, as a whole number. Everything else stays in the dials' units.

| Status | Meaning |
|-|-|
| `actual` | Both readings are actual. |
| `estimated` | The estimates fit between the actual readings at a plausible rate, so they stand. |
| `corrected` | An estimate didn't fit, or a reading was discarded, so the total is shared by days. |
| `provisional` | There's no actual reading on one side, so the outermost estimate stands in for it. The amount may change. |
| `review` | The period is flagged, and has no amount. |

## Settling a flag
The meter `odd` is flagged above, because going from 4200 to 0125 would take 5925 units, and at most 620 is plausible. Suppose that the analyst finds that the dials really showed 4525. They write that in a decisions file, examples/decisions.csv, which needs all five columns:

    meter,date,reading,decision,value
    odd,2026-02-01,0125,amend,4525

Then they run the command again:

    tmp/meter-reads --decisions examples/decisions.csv examples/readings.csv

Nothing is flagged now. The period is billed 325, and its working records the decision:

    odd      2026-01-01  2026-02-01  4200   4525     325  actual       4525 - 4200 = 325; 125 on 2026-02-01 amended to 4525

A decision names an actual, closing or opening reading by its exported date and number. It can't name an estimate, so correct those in the readings file. A decision that can't be applied refuses the run.

- `amend` says that the reading should be `value`.
- `estimate` puts an estimate of `value` in its place.
- `discard` says that it's wrong, and takes no `value`. The table marks it with `x`.
- `confirm` says that `value` was used since that physical meter's previous actual reading, which has to be of an earlier date.

| The flag says | Why | What the analyst can do |
|-|-|-|
| `nothing fits: …, but at most … is plausible` | The use would be over the maximum. | Amend, estimate or discard a wrong reading, add a missing `replaced` row, or confirm the use. |
| `several fit: …, or … with one more rollover` | There was time for an extra turn. | Confirm the right total. |
| `several fit: …, or a reading or its date is wrong` | A drop would be a rollover of more than half a turn. | Confirm it, amend the reading, or correct the date in the file. |
| `several fit: …, or … is a misread` | No use is plausible on that reading's other side, and this use would be less without it. | Settle the other side, or confirm this use. |
| `several fit: …, or an estimate is wrong` | The readings drop from a first estimate, or use that rests on an estimate is over half a turn. | Correct the estimate in the file, or add an actual reading beyond it. |
| `estimate … ran too high, by an unknown amount` | A first estimate is above the first actual reading, and no rollover is plausible. | Correct or remove the estimate, or add an earlier actual reading. |
| `nothing fits: …, but in all, … has more than` | One date's plausible uses add up to more than a day's maximum. | Amend or discard the wrong reading. |
| `rows of … seem to be given twice` | Use may be counted twice, or a reading may be of either meter. | Remove the repeated rows from the file. Use between different dates can be confirmed. |
| `no usable reading` | The physical meter has only discarded readings on one side. | Use `amend` or `estimate` in place of `discard`, or add a reading. |

## Limits
The examples have 4 dials and a maximum of 20 a day.

- A misread, a mistyped date or an unrecorded replacement can't be seen if it leaves every use plausible. An unrecorded swap from 9700 to 0125 may be billed as a rollover of 425.
- A misread's flag reaches only one reading further. So a replacement that's dated weeks late can leave an earlier period billed as a rollover.
- Use that lacks an actual reading on one side neither raises a misread's flag nor gets it. So a misread that only estimates follow can be billed.
- A repeated replacement can hide a misread just after it. If a replacement from 3106 to 0 and an actual 3106 are given twice on 31 January, a misread 9840 on 10 February and a true 328 on 12 March bill 488.
- Use that's already flagged doesn't count toward its date's total. So 100, 110 and 140 on one date still bill the first 10.
- A history that begins or ends on a replacement's date can lose up to a day's maximum, unflagged. An actual 0, a replacement from 15 to 0 that day and a later 300 bill 300 for 315.
- A reading that's listed on the wrong side of its date's replacement can pass for the other meter's. An old meter's 10 below its replacement from 12 to 0 bills 22 for 12.
- Provisional use follows its estimate, even one that was made for the meter that has since been replaced.
- Shares by days are rounded before the multiplier. At 100000, one unit that two periods share is billed as 0 and 100000.
- A misspelled `multiplier` heading is ignored, so the meter is billed at 1. Two unused columns with one heading refuse the file.
- Damage that leaves valid CSV isn't noticed. A file that's cut short inside a final `reading` cell is accepted, and two ditto marks (`"`) in a last column of notes hide the second row.
- No decision settles a replacement that's given twice, a closing reading that equals its opening, or an estimate that's too long for its dials. Correct those in the file. Until then, a closing reading that's wrongly entered as 0 may be billed as a rollover.
- Both files are held in memory. A million readings take about 2.5 seconds and 700 MB.

## What's proved, and what's only tested
`stet prove` proves the following for every input, from the rows once they've been read to the periods before they're printed. The proofs take as given the order of one date's rows and which physical meter each reading goes with, so they don't rule out the limits above.

- Every reading is kept, as its decisions revise it. The use between neighboring readings goes into exactly one period, and the jump between two meters goes into none.
- Unless it's confirmed, a total that's billed between two actual readings is the only plausible one, whatever estimates lie between them. So an overestimate there can't become a rollover.
- That total is flagged if no amount is plausible, or several are. Otherwise only the checks of dates, misreads and large drops can flag it.
- Inside a billed total, estimates stand just when they fit and no reading is discarded. Otherwise each period gets its share by days, to within one unit, or on a single date the first gets it all. No amount is negative, and the statuses follow the table above.
- A first estimate that ran too high by less than half a turn never adds to the total, and a last one adds no more than its own excess.
- No unconfirmed drop is billed as more than half a turn.
- No more than a day's maximum is billed among the actual readings of one date. None of that use is billed if the date's rows are found to repeat, and if the date has a replacement, nor is unconfirmed use that begins or ends at its `actual` rows. Finding the repeat is only tested.
- If no use is plausible between two actual readings, the use from either to its other actual neighbor is never billed more than that meter's dials advance without the reading, unless one side is confirmed.
- If a run isn't refused, each decision names a reading and none takes another's place. Gathering those readings is only tested. A revised reading comes out the same whatever number was exported. A confirmed total is shared out exactly, and once. Use that has only discarded readings on one side is flagged.
- A multiplier changes no flag or status, and each amount is less than one unit from its exact product. Unflagged use from one `actual` row to the next is rounded once, so estimates don't change its sum.
- The numbers that a working is written from agree with the use that's billed, and working out the periods never crashes.

Every run checks that each meter's readings are in date order and fit its dials, that a replacement's two readings have one date, and that a confirmed total brings the dials to its reading.

The rest is only tested. That includes reading the files, which rows and decisions are accepted, the order of one date's rows, which meter a reading goes with and which settings a meter gets, that repeated rows aren't billed twice, the exit code and all that's printed. `stet test --scripts` compares generated histories and decisions with two independent models and with what was really used, does the printed sums again, and runs large files through the built program.
