#!/bin/sh
# Runs the built program, $PROGRAM, on named pipes.
set -eu
. "$(dirname "$0")/helpers.sh"
umask 022

header=site,touchdown,x,y,bin
printf 'x,y,site\n0,0,1\n1,0,1\n1,0,2\n' > map

# Site 1 stays silent until site 2 has sent far more than a pipe holds, so a merger that took the
# streams in turn would hang.
mkfifo one two
timeout 30 sh -c "
  { echo $header; seq 20000 | sed 's/.*/2,&,1,0,8/'; } > two
  { echo $header; echo 1,1,0,0,5; echo 1,20001,1,0,1; } > one" &
timeout 30 "$PROGRAM" --contact 8 --out merged map one two
wait
printf 'x,y,bin,kind,site,touchdown\n0,0,5,hard_fail,1,1\n1,0,1,pass,1,20001\n' | diff - merged/map.csv

# Others can read the reports, as the umask allows.
[ "$(stat -c %a merged merged/map.csv | tr '\n' ' ')" = '755 644 ' ]

# The same holds for many sites. Each waits for the one after it, so a merger that read only some
# of the streams at a time would hang.
pipes=$(seq -f pipe%g 200)
mkfifo $pipes
{ echo $header; seq 10000 | sed 's/.*/2,&,1,0,8/'; } > retests
timeout 60 sh -c 'for n in $(seq 200 -1 1); do cat retests > pipe$n; done' &
expect_exit 4 timeout 60 "$PROGRAM" --contact 8 --out many map $pipes 2> err
wait
printf 'reason,stream,site,x,y\nno_result,,1,0,0\nno_result,,1,1,0\n' | diff - many/missing.csv
printf 'x,y,bin,kind,site,touchdown\n0,0,,untested,,\n1,0,8,contact,2,10000\n' | diff - many/map.csv

# A pipe or a file can't be given twice, under any name.
ln -s one link
ln retests hard
for streams in 'one two link' 'retests two hard'; do
  expect_exit 2 timeout 30 "$PROGRAM" --contact 8 --out twice map $streams 2> err
  grep -qx "touchdown-merge: ${streams##* }: this stream was given twice" err
done

# A site that dies in the middle of a line ends the merge, even while another is silent.
timeout 30 sh -c "printf '$header\n2,1,1,0,1' > two" &
expect_exit 2 timeout 30 "$PROGRAM" --contact 8 --out cut map one two 2> err
wait
grep -q 'two: line 2: .* cut off' err
[ ! -e cut ]

# With --require-end, a site that's killed partway through a line is unfinished, and the others go
# on. Streams are listed in the command line's order, though they stop in another, and by their
# exact names.
latin1=$(printf 'caf\351')
: > "$latin1"
timeout 30 sh -c "
  sh -c 'printf \"$header\n2,1,1,0,1\"; kill -KILL \$\$' > two
  printf '$header\n1,1,0,0,5\n1,2,1,0,8\nend\n' > one" 2> killed &
expect_exit 4 timeout 30 "$PROGRAM" --contact 8 --require-end --out died map one two "$latin1" 2> err
wait
grep -q 'incomplete.*missing.csv' err
printf 'reason,stream,site,x,y\nunfinished,two,,,\nunfinished,caf\351,,,\nno_result,,2,1,0\n' |
  cmp - died/missing.csv
printf 'x,y,bin,kind,site,touchdown\n0,0,5,hard_fail,1,1\n1,0,8,contact,1,2\n' | diff - died/map.csv

# A signal in the middle of a stream saves nothing, and leaves no unfinished folder.
expect_stop() {
  signal=$1 expected_code=$2
  shift 2
  mkdir "$signal"

  # A shell starts a background job with SIGINT ignored, and nohup does the same for SIGHUP.
  env --default-signal "$PROGRAM" "$@" --contact 8 --out "$signal/out" map one 2> err &
  merger=$!
  exec 3> one  # This waits until the merger has opened the pipe.
  printf '%s\n1,1,0,0,1\n' $header >&3
  kill -s "$signal" $merger
  expect_exit "$expected_code" wait $merger
  exec 3>&-
  grep -q interrupted err
  [ -z "$(ls -A "$signal")" ]
  rmdir "$signal"
}

expect_stop INT 130
expect_stop TERM 143
expect_stop HUP 129

# Nor is a stream that a signal interrupts saved as unfinished.
expect_stop TERM 143 --require-end
