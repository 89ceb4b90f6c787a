#!/bin/sh
# A signal in the middle of a stream saves nothing, and leaves no unfinished folder.
set -eu
. "$(dirname "$0")/helpers.sh"

header=site,touchdown,x,y,bin
printf 'x,y,site\n0,0,1\n1,0,1\n1,0,2\n' > map
mkfifo one

expect_stop() {
  signal=$1 expected_code=$2
  shift 2
  mkdir "$signal"

  # A shell starts a background job with SIGINT ignored, and nohup does the same for SIGHUP.
  env --default-signal "$PROGRAM" "$@" --contact 8 --out "$signal/out" map one 2> err &
  merger=$!
  exec 3> one  # This waits until the merger has opened the pipe.
  printf '%s\n1,1,0,0,1\n' $header >&3
  kill -s "$signal" $merger
  expect_exit "$expected_code" wait $merger
  exec 3>&-
  grep -q interrupted err
  [ -z "$(ls -A "$signal")" ]
  rmdir "$signal"
}

expect_stop INT 130
expect_stop TERM 143
expect_stop HUP 129

# Nor is a stream that a signal interrupts saved as unfinished.
expect_stop TERM 143 --require-end
