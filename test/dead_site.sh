#!/bin/sh
# Merges named pipes, one of whose sites dies partway through a line.
set -eu
. "$(dirname "$0")/helpers.sh"

header=site,touchdown,x,y,bin
printf 'x,y,site\n0,0,1\n1,0,1\n1,0,2\n' > map
mkfifo one two

# A site that dies in the middle of a line ends the merge, even while another is silent.
timeout 30 sh -c "printf '$header\n2,1,1,0,1' > two" &
expect_exit 2 timeout 30 "$PROGRAM" --contact 8 --out cut map one two 2> err
wait
grep -q 'two: line 2: .* cut off' err
[ ! -e cut ]

# With --require-end, a site that's killed partway through a line is unfinished, and the others go
# on. Streams are listed in the command line's order, though they stop in another, and by their
# exact names.
latin1=$(printf 'caf\351')
: > "$latin1"
timeout 30 sh -c "
  sh -c 'printf \"$header\n2,1,1,0,1\"; kill -KILL \$\$' > two
  printf '$header\n1,1,0,0,5\n1,2,1,0,8\nend\n' > one" 2> killed &
expect_exit 4 timeout 30 "$PROGRAM" --contact 8 --require-end --out died map one two "$latin1" 2> err
wait
grep -q 'incomplete.*missing.csv' err
printf 'reason,stream,site,x,y\nunfinished,two,,,\nunfinished,caf\351,,,\nno_result,,2,1,0\n' |
  cmp - died/missing.csv
printf 'x,y,bin,kind,site,touchdown\n0,0,5,hard_fail,1,1\n1,0,8,contact,1,2\n' | diff - died/map.csv
