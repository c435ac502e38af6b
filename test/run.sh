#!/bin/sh
# Runs the built program, $PROGRAM, on large files, and checks its totals and exit codes.
set -eu

# Writes the history of $1 meters, each with $2 readings and one actual reading in every $3. Each
# period uses 70 on 5 dials, so they roll over now and then, and every estimate is 500 too high.
history() {
  awk -v meters="$1" -v count="$2" -v every="$3" 'BEGIN {
    print "meter,kind,date,reading,opening,dials,max_daily"
    for (m = 0; m < meters; m++) print "M" m ",meter,,,,5,100"
    for (i = 0; i < count; i++) {
      date = sprintf("%04d-%02d-15", 1000 + int(i / 12), i % 12 + 1)
      is_actual = i % every == 0
      for (m = 0; m < meters; m++) {
        value = (m * 37 + i * 70 + (is_actual ? 0 : 500)) % 100000
        print "M" m "," (is_actual ? "actual" : "estimated") "," date "," value ",,,"
      }
    }
  }' > in.csv
}

expect_equal() {
  [ "$1" = "$2" ] || { echo "expected '$2', but got '$1'"; exit 1; }
}

expect_total() {
  "$PROGRAM" --csv in.csv > out.csv
  total=$(awk -F, 'NR > 1 { total += $8 } END { printf "%d", total }' out.csv)
  expect_equal "$total" "$1"
}

# Gives every meter in in.csv the multiplier $1.
multiply() {
  awk -F, -v by="$1" '{ print $0 "," (NR == 1 ? "multiplier" : $2 == "meter" ? by : "") }' \
    in.csv > multiplied.csv
  mv multiplied.csv in.csv
}

# Many meters.
history 20000 13 3
expect_total $((20000 * 12 * 70))
"$PROGRAM" - < in.csv > out.txt
expect_equal "$(tail -n 1 out.txt)" "240,000 periods, 0 flagged for review"

# Each total of 210 comes to 214.7544. Its three periods would be billed 216 if rounded apart.
multiply 1.02264
expect_total $((20000 * 4 * 215))

# One period in which 100,000 meters each count all that 18 dials can show.
awk 'BEGIN {
  print "meter,kind,date,reading,opening,dials,max_daily"
  print "M,meter,,,,18,1"
  print "M,actual,0999-12-15,0,,,"
  print "meter,date,reading,decision,value" > "decisions.csv"
  for (i = 0; i < 100000; i++) {
    closing = sprintf("%04d-%02d-15,999999999999999999", 1000 + int(i / 12), i % 12 + 1)
    print "M,replaced," closing ",0,,"
    print "M," closing ",confirm,999999999999999999" > "decisions.csv"
  }
}' > in.csv
multiply 99999.999999
"$PROGRAM" --csv --decisions decisions.csv in.csv > out.csv
expect_equal "$(tail -n 1 out.csv | cut -d, -f8)" 9999999999899999990000000000
expect_equal "$(grep -c ' = 9999999999899999990000000000\.1, billed as ' out.csv)" 1

# One long history.
history 1 100001 4
expect_total $((100000 * 70))

# So long a run of estimates that the dials could have gone round unseen.
history 1 100001 100000
code=0
"$PROGRAM" in.csv > out.txt || code=$?
expect_equal "$code" 1
expect_equal "$(tail -n 1 out.txt)" "100,000 periods, 100,000 flagged for review"

# A misread with a long run of estimates on either side. The dials advance 600 without it.
awk 'BEGIN {
  print "meter,kind,date,reading,opening,dials,max_daily"
  print "M,meter,,,,5,60"
  print "M,actual,2026-02-01,12300,,,"
  for (i = 0; i < 100000; i++) print "M,estimated,2026-02-15,12450,,,"
  print "M,actual,2026-03-01,13600,,,"
  for (i = 0; i < 100000; i++) print "M,estimated,2026-03-15,12750,,,"
  print "M,actual,2026-04-01,12900,,,"
}' > in.csv
code=0
"$PROGRAM" --csv in.csv > out.csv || code=$?
expect_equal "$code" 1
expect_equal "$(grep -c '13600 on 2026-03-01 is a misread' out.csv)" 100001

# A misread with many copies, a replacement's date that's given many times and a small drop across
# many estimates, all among empty rows.
awk 'BEGIN {
  for (i = 0; i < 100000; i++) print ",,,,,,,,"
  print "meter,kind,date,reading,opening,dials,max_daily"
  print "M,meter,,,,5,60\nM,actual,2026-02-01,12300,,,\nM,actual,2026-04-01,12900,,,"
  print "S,meter,,,,4,20\nS,actual,2026-01-01,9700,,,\nS,actual,2026-03-01,150,,,"
  print "D,meter,,,,4,60\nD,actual,2026-01-01,4400,,,\nD,actual,2026-07-01,4399,,,"
  for (i = 0; i < 100000; i++) {
    print "M,actual,2026-03-01,13600,,,\n "
    print "S,replaced,2026-01-31,9820,0,,\nS,actual,2026-01-31,9820,,,\n,,"
    print "D,estimated,2026-04-01,4400,,,"
  }
}' > in.csv
code=0
"$PROGRAM" --csv in.csv > out.csv || code=$?
expect_equal "$code" 1
expect_equal "$(awk -F, 'NR > 1 { total += $8 } END { print total }' out.csv)" 0
expect_equal "$(grep -c '13600 on 2026-03-01 is a misread' out.csv)" 1
expect_equal "$(grep -c 'rows of 2026-01-31 seem to be given twice' out.csv)" 100001
expect_equal "$(grep -c 'a reading or its date is wrong' out.csv)" 100001

# A decision on every reading but each meter's first and last. One in three is discarded, and the
# others are amended to the same number and confirmed with an extra turn.
decide() {
  awk -F, -v meters="$1" -v count="$2" '
    BEGIN { print "meter,date,reading,decision,value" }
    $2 == "actual" {
      i = int(seen / meters)
      seen++
      if (i == 0 || i == count - 1) next
      named = $1 "," $3 "," $4
      if (i % 3 == 1) { print named ",discard,"; next }
      print named ",amend," $4
      print named ",confirm," (i % 3 == 2 ? 100140 : 100070)
    }' in.csv > decisions.csv
}

for size in "20000 13" "1 90001"; do
  set -- $size
  history "$1" "$2" 1
  decide "$1" "$2"
  "$PROGRAM" --csv --decisions decisions.csv in.csv > out.csv
  total=$(awk -F, 'NR > 1 { total += $8 } END { printf "%.0f", total }' out.csv)
  expect_equal "$total" $(($1 * ($2 - 1) * 70 + $(grep -c confirm decisions.csv) * 100000))
done

# A confirmed total across many copies of a discarded reading, up to one with as many copies.
awk 'BEGIN {
  print "meter,kind,date,reading,opening,dials,max_daily"
  print "M,meter,,,,5,1"
  print "M,actual,2026-02-01,12300,,,"
  for (i = 0; i < 100000; i++) print "M,actual,2026-03-01,13600,,,\nM,actual,2026-04-01,12900,,,"
}' > in.csv
printf '%s\n' meter,date,reading,decision,value M,2026-03-01,13600,discard, \
  M,2026-04-01,12900,confirm,600 > decisions.csv
"$PROGRAM" --csv --decisions decisions.csv in.csv > out.csv
expect_equal "$(awk -F, 'NR > 1 { total += $8 } END { print total }' out.csv)" 600
expect_equal "$(grep -c 'discarded; 600 confirmed up to 2026-04-01$' out.csv)" 100001

# Output that couldn't be written is never reported as done, or as merely flagged.
if [ -w /dev/full ]; then
  code=0
  "$PROGRAM" --csv in.csv > /dev/full 2> err.txt || code=$?
  expect_equal "$code" 3
fi
