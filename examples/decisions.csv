meter,date,reading,decision,value
odd,2026-02-01,0125,amend,4525
