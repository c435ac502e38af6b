# meter-reads

A command that turns cumulative meter readings into the consumption of each period, and shows how it was worked out. It tells apart dials that rolled over, meters that were replaced and estimates that ran too high, and flags a period for review when no explanation fits, or several do.

    stet build -o tmp/meter-reads
    tmp/meter-reads examples/readings.csv          # a table
    tmp/meter-reads --csv examples/readings.csv    # the same periods as CSV, for billing

The first prints this, where `e` marks an estimate:

    meter    from        to          start  end     used  status       how
    rolled   2026-01-01  2026-02-01  9700   9950e    250  estimated    9950 - 9700 = 250
    rolled   2026-02-01  2026-03-01  9950e  0180     230  estimated    10000 - 9950 + 0180 = 230 (rollover)
    high     2026-01-01  2026-02-01  9700   9950e     62  corrected    estimate 9950 ran 188 too high; 62 is the share for 31 of 59 days of 9818 - 9700 = 118
    high     2026-02-01  2026-03-01  9950e  9818      56  corrected    estimate 9950 ran 188 too high; 56 is the share for 28 of 59 days of 9818 - 9700 = 118
    swapped  2026-01-01  2026-02-01  4200   00125    310  actual       4390 - 4200 = 190; meter replaced on 2026-01-20; 00125 - 00005 = 120
    swapped  2026-02-01  2026-03-01  00125  00400e   275  provisional  00400 - 00125 = 275; no later actual reading
    odd      2026-01-01  2026-02-01  4200   0125       ?  review       nothing fits: 10000 - 4200 + 0125 = 5925 (rollover), but at most 620 is plausible in 31 days; look for a misread or an unrecorded replacement

    7 periods, 1 flagged for review

It exits with 0 if nothing is flagged, 1 if something is, 2 if the file can't be used and 3 if the output couldn't be written. Give `-` as the file to read standard input.

## The file
It's CSV with a header. Rows are sorted by date for you, and those of one date should be in the order that they happened. Columns may come in any order, and others are ignored.

    meter,kind,date,reading,opening,dials,max_daily
    swapped,meter,,,,4,20
    swapped,actual,2026-01-01,4200,,,
    swapped,replaced,2026-01-20,4390,00005,5,
    swapped,actual,2026-02-01,00125,,,
    swapped,estimated,2026-03-01,00400,,,

Each row names its `meter`, which keeps that name through a replacement.

| `kind` | Its other cells |
|-|-|
| `meter` | `dials`, from 1 to 18, and `max_daily`, the most that's plausibly used in a day, with up to 3 decimal places. Each meter has one such row. |
| `actual`, `estimated` | `date`, and `reading`, a whole number. |
| `replaced` | `date`, the old meter's closing `reading`, the new meter's `opening` reading, and `dials` if the new meter has a different number. |

## How use is worked out
Only actual readings decide a total, and closing and opening readings count as actual. Between two of them, the use could be their difference plus any number of full turns of the dials. If exactly one such amount is between 0 and `max_daily` times the days, that's the total. Estimates only decide how it's divided.

| Status | Meaning |
|-|-|
| `actual` | Both readings are actual. |
| `estimated` | The estimates fit between the actual readings at a plausible rate, so they stand. |
| `corrected` | An estimate didn't fit, so the total is shared by days among all the periods between the two actual readings. |
| `provisional` | There's no actual reading on one side, so the outermost estimate stands in for it. The amount may change. |
| `review` | No explanation fits, or several do. There's no amount. |

## What's proved, and what's tested
Proved, for any readings of one physical meter, and any two actual readings with only estimates between them:
- The use between them adds up to a total that those two readings alone decide, whatever the estimates.
- That total is the only amount that's within the daily maximum and brings the dials to the later reading. They're flagged just when there's no such amount, or more than one.
- If the later reading isn't the lower, no more than their difference is billed, so an overestimate between them can't become a rollover.

It's also proved that each meter's use between neighboring readings goes into exactly one period, that a period's amount is the sum of those parts and nothing else, and that a period has no amount just when one of its parts is flagged.

Only tested: reading the file, putting rows in order and splitting them among meters, the size of a full turn, where periods begin and end, how a total is divided, provisional amounts, the other statuses, and all that's printed. Generated histories are compared, from the file to the CSV, with a model that counts on the dials. That no use is negative is part of its type, which is checked at run time wherever it isn't proved.

The whole file is held in memory. A million readings take about 2 seconds and 700 MB.
