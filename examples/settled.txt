meter    from        to          start  end     used  status       how
rolled   2026-01-01  2026-02-01  9700   9950e    250  estimated    9950 - 9700 = 250
rolled   2026-02-01  2026-03-01  9950e  0180     230  estimated    10000 - 9950 + 0180 = 230 (rollover)
high     2026-01-01  2026-02-01  9700   9950e     62  corrected    estimate 9950 ran 188 too high; 62 is the share for 31 of 59 days of 9818 - 9700 = 118
high     2026-02-01  2026-03-01  9950e  9818      56  corrected    estimate 9950 ran 188 too high; 56 is the share for 28 of 59 days of 9818 - 9700 = 118
swapped  2026-01-01  2026-02-01  4200   00125    310  actual       4390 - 4200 = 190; meter replaced on 2026-01-20; 00125 - 00005 = 120
swapped  2026-02-01  2026-03-01  00125  00400e   275  provisional  00400 - 00125 = 275; no later actual reading
odd      2026-01-01  2026-02-01  4200   4525     325  actual       4525 - 4200 = 325; 125 on 2026-02-01 amended to 4525

7 periods, 0 flagged for review
