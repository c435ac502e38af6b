meter,kind,date,reading,opening,dials,max_daily
rolled,meter,,,,4,20
rolled,actual,2026-01-01,9700,,,
rolled,estimated,2026-02-01,9950,,,
rolled,actual,2026-03-01,0180,,,
high,meter,,,,4,20
high,actual,2026-01-01,9700,,,
high,estimated,2026-02-01,9950,,,
high,actual,2026-03-01,9818,,,
swapped,meter,,,,4,20
swapped,actual,2026-01-01,4200,,,
swapped,replaced,2026-01-20,4390,00005,5,
swapped,actual,2026-02-01,00125,,,
swapped,estimated,2026-03-01,00400,,,
odd,meter,,,,4,20
odd,actual,2026-01-01,4200,,,
odd,actual,2026-02-01,0125,,,
