#!/bin/sh
# Merges named pipes whose sites wait for each other. A silent site must hold up no other.
set -eu
. "$(dirname "$0")/helpers.sh"

header=site,touchdown,x,y,bin
printf 'x,y,site\n0,0,1\n1,0,1\n1,0,2\n' > map

# Site 1 stays silent until site 2 has sent far more than a pipe holds, so a merger that took the
# streams in turn would hang.
mkfifo one two
timeout 30 sh -c "
  { echo $header; seq 20000 | sed 's/.*/2,&,1,0,8/'; } > two
  { echo $header; echo 1,1,0,0,5; echo 1,20001,1,0,1; } > one" &
timeout 30 "$PROGRAM" --contact 8 --out merged map one two
wait
printf 'x,y,bin,kind,site,touchdown\n0,0,5,hard_fail,1,1\n1,0,1,pass,1,20001\n' | diff - merged/map.csv

# The same holds for many sites. Each waits for the one after it, so a merger that read only some
# of the streams at a time would hang.
pipes=$(seq -f pipe%g 200)
mkfifo $pipes
{ echo $header; seq 10000 | sed 's/.*/2,&,1,0,8/'; } > retests
timeout 60 sh -c 'for n in $(seq 200 -1 1); do cat retests > pipe$n; done' &
expect_exit 4 timeout 60 "$PROGRAM" --contact 8 --out many map $pipes 2> err
wait
printf 'reason,stream,site,x,y\nno_result,,1,0,0\nno_result,,1,1,0\n' | diff - many/missing.csv
printf 'x,y,bin,kind,site,touchdown\n0,0,,untested,,\n1,0,8,contact,2,10000\n' | diff - many/map.csv
