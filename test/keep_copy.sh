#!/bin/sh
# Runs README.md's commands for keeping a copy of a pipe, just as they're shown there.
set -eu
. "$(dirname "$0")/helpers.sh"

awk -v RS= '/^    / && /tail -c/' "$(dirname "$0")/../README.md" | sed 's/^    \$ //' > keep_copy
[ -s keep_copy ]

# The tester sends far more than a pipe holds, and only its last row fails the die. Halfway through,
# it waits until the file `go` exists.
printf 'x,y,site\n0,0,1\n' > map
printf 'wafer\nW1\n' > lot
{ echo site,touchdown,x,y,bin; seq -f 1,%g,0,0,1 20000; } > start
{ seq -f 1,%g,0,0,1 20001 40000; printf '1,40001,0,0,5\nend\n'; } > rest
cat start rest > sent
cat > tester <<'END'
#!/bin/sh
set -e
cat start
: > halfway
until [ -e go ]; do sleep 0.01; done
cat rest
: > finished
END
chmod +x tester
PATH=$PWD:$PATH
mkfifo site1.pipe

# Runs the commands, and notes any job that they leave behind.
run_tester() { timeout 20 sh -c '. ./keep_copy; echo $! > job'; }

# Clears up after a run that no merger read to its end, as README.md says to.
end_job() {
  kill $(cat job) 2> err || true
  rm site1.pipe
  mkfifo site1.pipe
}

expect_whole_copy() {
  rm halfway go finished
  cmp sent site1.csv
}

# The merger never starts, or has already stopped.
: > go
run_tester
expect_whole_copy
end_job

start_merger() {
  "$PROGRAM" --contact 8 --require-end "$@" --out merged map site1.pipe 2> err &
  merger=$!
}

merger=
trap '[ -z "$merger" ] || kill -KILL $merger' EXIT

expect_merger_exit() {
  timeout 20 tail -s 0.01 -f --pid=$merger /dev/null
  ended=$merger merger=
  expect_exit "$1" wait $ended
}

# Each pass is listed as a conflict, so the reports show every row.
expect_exit 1 "$PROGRAM" --contact 8 --require-end --out expected map sent 2> err
expect_every_row() {
  expect_merger_exit 1
  diff -r expected merged
  rm -r merged
}

# Whatever the merger does while the tester is halfway, the tester finishes and its copy is whole.
# One that's still running gets every row, and nothing from an earlier run.
for event in is_killed refuses runs starts pauses; do
  echo stale > site1.csv
  case $event in
    refuses) start_merger --lot lot ;;  # It stops at the header, which has no wafer column.
    starts) ;;
    *) start_merger ;;
  esac

  run_tester &
  testing=$!
  timeout 20 sh -c 'until [ -e halfway ]; do sleep 0.01; done'
  case $event in
    is_killed) kill -KILL $merger; expect_merger_exit 137 ;;
    refuses) expect_merger_exit 2 ;;
    starts) start_merger ;;
    pauses) kill -STOP $merger ;;
  esac

  : > go
  wait $testing
  expect_whole_copy
  case $event in
    is_killed | refuses) end_job ;;
    runs | starts) expect_every_row ;;
    pauses) kill -CONT $merger; expect_every_row ;;
  esac
done

# A merger that starts after the tester has finished gets every row too.
: > go
run_tester
expect_whole_copy
start_merger
expect_every_row

# If the tester dies partway through a line, the merger sees just that.
printf '#!/bin/sh\ncat start\nprintf 1,20001,0,0,1\nkill -KILL $$\n' > tester
start_merger
run_tester 2> killed
expect_merger_exit 4
grep -qx 'unfinished,site1.pipe,,,' merged/missing.csv
[ "$(tail -n 1 site1.csv)" = 1,20001,0,0,1 ]
