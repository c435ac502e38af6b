import ./runs { report_for, settled }
import ./samples { file_of }

test "use that a discard leaves uncovered is flagged, and a total that spans one is shared" {
  readings = [
    "last,meter,,,,4,20",
    "last,actual,2026-01-01,100,,,",
    "last,estimated,2026-02-01,400,,,",
    "last,actual,2026-03-01,70000,,,",
    "first,meter,,,,4,20",
    "first,actual,2026-01-01,900,,,",
    "first,actual,2026-02-01,400,,,",
    "first,actual,2026-03-01,650,,,",
    "open,meter,,,,4,20",
    "open,actual,2026-01-01,100,,,",
    "open,actual,2026-02-01,4000,,,",
    "open,estimated,2026-03-01,690,,,",
  ]
  decided = [
    "last,2026-03-01,70000,discard,",
    "first,2026-01-01,900,discard,",
    "open,2026-02-01,4000,discard,",
  ]
  expect settled(readings, decided) == [
    "last,2026-01-01,2026-02-01,100,actual,400,estimated,300,provisional,0400 - 0100 = 300; no later actual reading",
    "last,2026-02-01,2026-03-01,400,estimated,70000,discarded,,review,no usable reading; 70000 on 2026-03-01 discarded",
    "first,2026-01-01,2026-02-01,900,discarded,400,actual,,review,no usable reading; 900 on 2026-01-01 discarded",
    "first,2026-02-01,2026-03-01,400,actual,650,actual,250,actual,0650 - 0400 = 250",
    "open,2026-01-01,2026-02-01,100,actual,4000,discarded,310,provisional,310 is the share for 31 of 59 days of 0690 - 0100 = 590; no later actual reading; 4000 on 2026-02-01 discarded",
    "open,2026-02-01,2026-03-01,4000,discarded,690,estimated,280,provisional,280 is the share for 28 of 59 days of 0690 - 0100 = 590; no later actual reading; 4000 on 2026-02-01 discarded",
  ]
}

test "an estimate becomes the outermost reading when those beyond it are discarded" {
  readings = [
    "A,meter,,,,3,10",
    "A,actual,2026-01-01,100,,,",
    "A,actual,2026-01-01,100,,,",
    "A,estimated,2026-01-11,150,,,",
    "A,replaced,2026-01-21,190,0,,",
    "A,actual,2026-01-31,40,,,",
  ]
  expect settled(readings, ["A,2026-01-31,40,discard,", "A,2026-01-01,100,discard,"]) == [
    "A,2026-01-01,2026-01-01,100,discarded,100,discarded,,review,no usable reading; 100 on 2026-01-01 discarded",
    "A,2026-01-01,2026-01-11,100,discarded,150,estimated,,review,no usable reading; 100 on 2026-01-01 discarded",
    "A,2026-01-11,2026-01-31,150,estimated,40,discarded,,review,190 - 150 = 40; no earlier actual reading; meter replaced on 2026-01-21; no usable reading; 40 on 2026-01-31 discarded",
  ]
}

test "a discarded reading keeps its place on a replacement's date" {
  readings = [
    "A,meter,,,,3,10",
    "A,actual,2026-01-01,100,,,",
    "A,actual,2026-01-11,5,,,",
    "A,replaced,2026-01-11,150,900,,",
    "A,actual,2026-01-21,45,,,",
  ]
  opening = each(0, 5)
  periods =
    report_for(file_of(readings), ["A,2026-01-11,5,discard,", "A,2026-01-11,900,amend,{opening}"])
  expect periods.map(period => "{period.end} {period.end_kind} {period.used} {period.status}")
    == ["5 discarded 50 corrected", "45 actual {45 - opening} corrected"]
}

test "a misread is found across a discarded reading" {
  readings = [
    "A,meter,,,,3,10",
    "A,actual,2026-01-01,100,,,",
    "A,actual,2026-01-11,190,,,",
    "A,actual,2026-01-21,195,,,",
    "A,actual,2026-01-31,160,,,",
  ]
  expect settled(readings, ["A,2026-01-21,195,discard,"])[0]
    == `A,2026-01-01,2026-01-11,100,actual,190,actual,,review,"several fit: 190 - 100 = 90, or 190 on 2026-01-11 is a misread"`
}
