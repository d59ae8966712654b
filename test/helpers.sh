# What the scripts here share. Each of them reads this file first, and tries the built program, $PROGRAM.
set -eu
test_folder=$(cd "$(dirname "$0")" && pwd)
work_folder=$PWD

# Takes the case's name, and how many seconds whittle gets for each run, if that isn't 60. Moves to a new
# folder, which has just the files of samples/ and test/programs/.
begin_case() {
  case_name=$1 time_limit=${2:-60}
  cd "$(mktemp -d "$work_folder/case.XXXXXX")"
  cp "$test_folder"/../samples/* "$test_folder"/programs/* .
}

# Takes what's wrong. Ends the script, and shows the start of what whittle last printed.
fail() {
  printf '%s: %s\n' "$case_name" "$1" | cut -c 1-400
  head -n 20 out errors 2> /dev/null | cut -c 1-200
  exit 1
}

# Takes an exit code and the arguments, and runs whittle. What it prints goes to `out` and `errors`.
expect_exit() {
  expected_code=$1 code=0
  shift
  arguments=$*
  timeout $time_limit "$PROGRAM" "$@" > out 2> errors || code=$?
  [ $code = "$expected_code" ] ||
    fail "expected exit code $expected_code within $time_limit seconds, but got $code from $arguments"
}

# The same, and its input is all that has to be printed.
expect_report() {
  expect_exit "$@" < /dev/null
  expect_output
}

# The next four are about the last run. This one's input is all that it has to have printed.
expect_output() {
  diff - out > difference || fail "wrong output from $arguments
$(head -n 20 difference)"
}

expect_line() { grep -qxF -- "$1" out || fail "expected the line '$1' from $arguments"; }

expect_error() { grep -qF -- "$1" errors || fail "expected an error with '$1'"; }

# Takes the tape that the shrink has to have reached, without stopping early.
expect_tape() {
  echo "tape: $1" > expected
  if grep -q '^stopped early' out || ! tail -n 1 out | cmp -s expected -; then
    fail "expected to reach $(cut -c 1-40 expected) from $arguments"
  fi
}

# Takes a count and a choice, and prints that many of it as a tape.
copies() { yes "$2" | head -n "$1" | paste -sd , -; }
