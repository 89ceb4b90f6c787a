#!/bin/sh
# Merges a stream from each of 4,096 sites, as from a probe card that covers the whole wafer.
set -eu

limit=$(ulimit -Hn)
if [ "$limit" != unlimited ] && [ "$limit" -lt 10000 ]; then
  echo "it can't open enough files at once" > "$SKIP_FILE"
  exit 0
fi

awk 'BEGIN {
  print "x,y,site" > "map"
  print "x,y,bin,kind,site,touchdown" > "expected"
  for (site = 0; site < 4096; site++) {
    place = (site % 64) "," int(site / 64); stream = "site" site
    print place "," site > "map"
    print "site,touchdown,x,y,bin\n" site ",1," place ",1" > stream
    close(stream)
    print place ",1,pass," site ",1" > "expected"
  }
}'

# This takes well under a second, unless the work grows with the number of pairs of streams.
timeout -s KILL 10 "$PROGRAM" --contact 8 --out merged map site*
cmp expected merged/map.csv
