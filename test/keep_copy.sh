#!/bin/sh
# Runs README.md's commands for keeping a copy of a pipe, just as they're shown there.
set -eu

awk -v RS= '/^    / && /tester/' "$(dirname "$0")/../README.md" > keep_copy
[ -s keep_copy ]

# The tester sends far more than a pipe holds, and only its last row fails the die. Halfway through,
# it waits until the file `go` exists.
printf 'x,y,site\n0,0,1\n' > map
{ echo site,touchdown,x,y,bin; seq -f 1,%g,0,0,1 20000; } > start
{ seq -f 1,%g,0,0,1 20001 40000; printf '1,40001,0,0,5\nend\n'; } > rest
cat start rest > sent
cat > tester <<'END'
#!/bin/sh
set -e
cat start
: > halfway
until [ -e go ]; do sleep 0.01; done
cat rest
: > finished
END
chmod +x tester
PATH=$PWD:$PATH
mkfifo site1.pipe

# Runs the commands, and notes any job that they leave behind.
run_tester() { timeout 20 sh -c '. ./keep_copy; echo $! > job'; }

expect_whole_copy() {
  rm halfway go finished
  cmp sent site1.csv
}

# The merger never starts, or has already stopped.
: > go
run_tester
expect_whole_copy
kill $(cat job)
