#!/bin/sh
# Merges a wafer of a million dies from 64 sites, and checks the map and the summary.
set -eu
. "$(dirname "$0")/helpers.sh"

# One die in 10 fails contact and is retested. Of the retests, one in 10 is a hard fail, which a
# neighboring site then contradicts.
awk 'BEGIN {
  print "x,y,site" > "map"
  for (site = 0; site < 64; site++) print "site,touchdown,x,y,bin" > ("site" site)
  for (die = 0; die < 1000000; die++) {
    place = (die % 1000) "," int(die / 1000); site = die % 64; step = int(die / 64) * 3
    print place "," site > "map"
    print site "," step "," place "," (die % 10 ? 1 : 8) > ("site" site)
    if (die % 10) continue
    print site "," (step + 1) "," place "," (die % 100 ? 1 : 5) > ("site" site)
    if (die % 100) continue
    neighbor = (site + 1) % 64
    print place "," neighbor > "map"
    print neighbor "," (step + 2) "," place ",1" > ("site" neighbor)
  }
}'

expect_exit 1 "$PROGRAM" --contact 8 --out merged map site* 2> err
[ "$(grep -c ',contradiction,1,pass,.*,5,hard_fail,' merged/conflicts.csv)" = 10000 ]
[ "$(wc -l < merged/conflicts.csv)" -eq 10001 ]
[ "$(cat merged/missing.csv)" = reason,stream,site,x,y ]

# Every die is in its place, with the bin that it should have.
awk 'BEGIN {
  print "x,y,bin,kind,site,touchdown"
  for (die = 0; die < 1000000; die++) {
    touchdown = int(die / 64) * 3 + (die % 10 ? 0 : 1)
    print (die % 1000) "," int(die / 1000) "," (die % 100 ? "1,pass" : "5,hard_fail") "," (die % 64) "," touchdown
  }
}' | cmp - merged/map.csv

grep '^all,' merged/summary.csv > totals
printf 'all,1,pass,990000\nall,5,hard_fail,10000\nall,,untested,0\nall,,total,1000000\n' | diff - totals

awk -F, 'NR > 1 { n[$5 "," $3 "," $4]++; n[$5 ",,total"]++ } END { for (k in n) print k "," n[k] }' \
  merged/map.csv | sort > counted
grep '^[0-9]' merged/summary.csv | sort | diff counted -

# With only one site's stream, nearly a million results are owed.
expect_exit 4 "$PROGRAM" --contact 8 --out partial map site0 2> err
awk -F, 'NR == 1 { print "reason,stream,site,x,y" } NR > 1 && $3 != 0 { print "no_result,," $3 "," $1 "," $2 }' map |
  cmp - partial/missing.csv

# The warm-up is the first 5,000 steps. They have 320,000 dies, which get 35,200 further results
# within it and none after it.
expect_exit 4 "$PROGRAM" --contact 8 --warm-up 14999 --out hot map site* 2> err
grep -qx 'touchdown-merge: 355,200 warm-up results left out' err
awk -F, 'NR > 1 && NR <= 320001 { $0 = $1 "," $2 ",,untested,," } 1' merged/map.csv | cmp - hot/map.csv
[ "$(wc -l < hot/missing.csv)" -eq 323201 ]
[ "$(wc -l < hot/conflicts.csv)" -eq 6801 ]
