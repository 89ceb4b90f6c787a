#!/bin/sh
# Starts a second merge on a named pipe that a first is reading.
set -eu

header=site,touchdown,x,y,bin
printf 'x,y,site\n0,0,1\n' > map
mkfifo pipe
first=
trap '[ -z "$first" ] || kill -KILL $first' EXIT

# Starts the first merge, and returns once it's reading the pipe, which is then open as 3.
start_first() {
  "$PROGRAM" --contact 8 --require-end --out first "$@" 2> first.err &
  first=$!
  exec 3> pipe
  yes '' | head -n 100000 >&3  # These blank lines are more than a pipe holds.
}

expect_refusal() {
  name=$1
  shift
  code=0
  timeout 10 "$PROGRAM" --contact 8 --require-end --out second "$@" 2> err || code=$?
  [ "$code" = 2 ]
  [ "$(cat err)" = "touchdown-merge: $name: another merge is reading it" ]
  [ -z "$(ls -A | grep second)" ]
}

expect_first_ends_with() {
  exec 3>&-
  code=0
  wait $first || code=$?
  first=
  [ "$code" = "$1" ]
}

# The second merge is refused, and the first gets the retest.
start_first map pipe
printf '%s\n1,1,0,0,1\n' $header >&3
expect_refusal pipe map pipe
printf '1,2,0,0,5\nend\n' >&3
expect_first_ends_with 1
grep -qx 0,0,5,hard_fail,1,2 first/map.csv
rm -r first
