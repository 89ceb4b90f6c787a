#!/bin/sh
# Merges a lot of 25 wafers with 40,000 dies each from 8 sites, and checks the lot's reports.
set -eu
. "$(dirname "$0")/helpers.sh"

# The wafers are interleaved. One die in 10 fails contact and is retested. On wafer N, the first
# 40 * N dies end as hard fails. Each site also sends a result for a wafer that isn't listed.
awk 'BEGIN {
  print "x,y,site" > "map"
  print "wafer" > "lot"
  for (wafer = 25; wafer >= 1; wafer--) print "W" wafer > "lot"
  for (site = 0; site < 8; site++) print "wafer,site,touchdown,x,y,bin" > ("site" site)
  for (die = 0; die < 40000; die++) {
    place = (die % 200) "," int(die / 200); site = die % 8; step = int(die / 8) * 2
    print place "," site > "map"
    for (wafer = 1; wafer <= 25; wafer++) {
      if (die % 10 == 0) print "W" wafer "," site "," step "," place ",8" > ("site" site)
      print "W" wafer "," site "," (step + 1) "," place "," (die < 40 * wafer ? 5 : 1) > ("site" site)
    }
  }
  for (site = 0; site < 8; site++) print "W26," site ",1,0,0,5\nend" > ("site" site)
}'

expect_exit 1 timeout -s KILL 50 "$PROGRAM" --contact 8 --require-end --lot lot --out merged map site* 2> err
[ "$(cat err)" = 'touchdown-merge: 8 strays, listed in strays.csv' ]
{ echo wafer,touchdown,site,x,y,bin; seq -f W26,1,%g,0,0,5 0 7; } | diff - merged/strays.csv

awk 'BEGIN {
  print "wafer,dies,pass,hard_fail,contact,untested,yield,conflicts,missing"
  for (n = 25; n >= 1; n--) printf "W%d,40000,%d,%d,0,0,%.2f,0,0\n", n, 40000 - 40 * n, 40 * n, 100 - n / 10
  print "all,1000000,987000,13000,0,0,98.70,0,0"
}' | diff - merged/yield.csv

# Only the even sites cover the dies that fail contact.
awk 'BEGIN {
  print "wafer,site,results,contact_failures"
  for (n = 25; n >= 1; n--) {
    for (site = 0; site < 8; site++) print "W" n "," site "," (site % 2 ? "5000,0" : "6000,1000")
  }
  for (site = 0; site < 8; site++) print "all," site "," (site % 2 ? "125000,0" : "150000,25000")
}' | diff - merged/contacts.csv

awk -F, 'FNR > 1 { n[$1 "," $2 "," $3] += $4 } END { for (k in n) print k "," n[k] }' \
  merged/wafers/*/summary.csv | sort > added
tail -n +2 merged/summary.csv | sort | diff added -

# A wafer's reports are what a run of its own gives.
for site in 0 1 2 3 4 5 6 7; do
  grep -E '^(wafer,|W7,|end$)' "site$site" | cut -d, -f2- > "own$site"
done
"$PROGRAM" --contact 8 --require-end --out alone map own*
diff -r alone merged/wafers/W7

# The wafers' folders get the permissions that the umask allows, as the output folder does.
[ "$(stat -c %a merged merged/wafers merged/wafers/W7 | uniq | wc -l)" -eq 1 ]

# The warm-up ends at the first step's contact failure, so it has one result on each wafer.
expect_exit 1 "$PROGRAM" --contact 8 --warm-up 0 --lot lot --out hot map site* 2> err
grep -qx 'touchdown-merge: 25 warm-up results left out' err
cmp merged/yield.csv hot/yield.csv
sed 's/,0,6000,1000$/,0,5999,999/; s/^all,0,.*/all,0,149975,24975/' merged/contacts.csv | diff - hot/contacts.csv

# If only the first wafer has a result in the warm-up, each of the others lacks one.
awk -F, '$3 != 0 || $1 == "W1"' site0 > unrestarted
expect_exit 4 "$PROGRAM" --contact 8 --warm-up 0 --lot lot --out cold map unrestarted site[1-7] 2> err
[ "$(cat cold/wafers/*/missing.csv | grep -cx 'no_warm_up,,,,')" = 24 ]
sed '/^W1,/!s/,0$/,1/; /^all,/s/,1$/,24/' merged/yield.csv | diff - cold/yield.csv
