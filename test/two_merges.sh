#!/bin/sh
# Starts a second merge on a named pipe that a first is reading.
set -eu
. "$(dirname "$0")/helpers.sh"

header=site,touchdown,x,y,bin
printf 'x,y,site\n0,0,1\n' > map
mkfifo pipe
first=
trap '[ -z "$first" ] || kill -KILL $first' EXIT

# Starts the first merge, and returns once it's reading the pipe, which is then open as 3.
start_first() {
  "$PROGRAM" --contact 8 --require-end --out first "$@" 2> first.err &
  first=$!
  exec 3> pipe
  yes '' | head -n 100000 >&3  # These blank lines are more than a pipe holds.
}

expect_refusal() {
  name=$1
  shift
  expect_exit 2 timeout 10 "$PROGRAM" --contact 8 --require-end --out second "$@" 2> err
  [ "$(cat err)" = "touchdown-merge: $name: another merge is reading it" ]
  [ -z "$(ls -A | grep second)" ]
}

expect_first_ends_with() {
  exec 3>&-
  ending=$first first=
  expect_exit "$1" wait $ending
}

# The second merge is refused, and the first gets the retest.
start_first map pipe
printf '%s\n1,1,0,0,1\n' $header >&3
expect_refusal pipe map pipe
printf '1,2,0,0,5\nend\n' >&3
expect_first_ends_with 1
grep -qx 0,0,5,hard_fail,1,2 first/map.csv
rm -r first

# Wherever the tester has got to, and however a second merge names the pipe or means to use it, the
# first saves just what it would have saved alone. The first is stopped meanwhile, so that anything
# that the second read would be lost.
printf '%s\n1,1,0,0,1\n1,2,0,0,5\nend\n' $header > sent
expect_exit 1 "$PROGRAM" --contact 8 --require-end --out alone map sent 2> err
ln -s pipe link
ln pipe hard
mkfifo other
exec 4<> other
for cut in $(seq 0 "$(wc -c < sent)"); do
  start_first map pipe
  head -c "$cut" sent >&3
  kill -STOP $first
  tail -c "+$((cut + 1))" sent >&3
  for name in pipe link hard /dev/stdin; do
    expect_refusal $name map $name < pipe
    expect_refusal $name $name sent < pipe
    expect_refusal $name --lot $name map sent < pipe
  done

  # Nor does it take from its other pipes, which a later merge would then find short.
  echo untouched >&4
  expect_refusal pipe map other pipe
  [ "$(timeout 10 head -n 1 <&4)" = untouched ]

  kill -CONT $first
  expect_first_ends_with 1
  diff -r alone first
  rm -r first
done
exec 4>&-

# The first merge's map is as safe as its streams.
start_first pipe sent
expect_refusal pipe map pipe
cat map >&3
expect_first_ends_with 1
diff -r alone first
rm -r first

# A merge that has ended keeps nobody out, though the tester still has the pipe open.
for signal in KILL TERM; do
  start_first map pipe
  exec 4> pipe 3>&-
  kill -s $signal $first
  wait $first 2> err || true
  start_first map pipe 4>&-
  exec 4>&-
  cat sent >&3
  expect_first_ends_with 1
  diff -r alone first
  rm -r first
done

# A merge lets go of a pipe that has ended, though it still waits on another. So the next writer
# waits for the next merge, which may also read the same plain file.
start_first map other pipe sent
timeout 10 sh -c 'cat sent > other; while timeout 0.5 sh -c ": > other"; do :; done'
timeout 10 sh -c 'cat sent > other' &
expect_exit 1 timeout 10 "$PROGRAM" --contact 8 --require-end --out next map other sent 2> err
cat sent >&3
expect_first_ends_with 1
cmp alone/map.csv next/map.csv
cmp alone/map.csv first/map.csv

# Of several merges that start at once, exactly one gets the pipe, and it gets every row.
for round in $(seq 50); do
  mkdir race
  for n in 1 2 3 4; do
    { timeout 20 "$PROGRAM" --contact 8 --require-end --out race/out$n map pipe ||
      echo $? >> race/codes; } 2> err &
  done

  timeout 10 sh -c 'until [ "$(cat race/codes | wc -l)" -ge 3 ]; do sleep 0.01; done' 2> err
  timeout 10 sh -c 'cat sent > pipe'
  wait
  [ "$(paste -sd, race/codes)" = 2,2,2,1 ]
  diff -r alone race/out*
  rm -r race
done
