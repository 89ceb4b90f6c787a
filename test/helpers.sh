# What the scripts share. It has no #! line, so it isn't run as a test itself.

# Runs a command, and fails unless it ends with this exit code. For a job, use `wait PID`.
expect_exit() {
  wanted_code=$1 code=0
  shift
  "$@" || code=$?
  if [ "$code" != "$wanted_code" ]; then
    echo "expected exit $wanted_code, but got $code: $*"
    return 1
  fi
}
