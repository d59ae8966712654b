#!/bin/sh
# What happens if whittle is killed, or its output is lost. Shrinking for spin.check would take minutes.
. "$(dirname "$0")"/helpers.sh

# Takes the name of a file or a pipe for the output, which has to end up in the file `out`.
expect_seed_before_kill() {
  "$PROGRAM" run list.gen spin.check --seed 1 --steps 200000000 > "$1" &
  whittle=$! tenths=0
  while [ ! -s out ] && [ $tenths -lt 300 ]; do
    sleep 0.1
    tenths=$((tenths + 1))
  done

  kill -KILL $whittle
  wait
  echo 'seed 1: 6 examples passed' | cmp -s - out || fail "expected just the seed's line"
}

# Takes the arguments, and runs whittle with a full disk for its output, if this machine has one.
expect_lost_output() {
  [ -w /dev/full ] || return 0
  code=0
  timeout $time_limit "$PROGRAM" "$@" > /dev/full 2> errors || code=$?
  [ $code = 2 ] || fail "expected exit code 2, but got $code"
  expect_error 'the output is incomplete'
}

begin_case 'the seed reaches a file before shrinking begins'
expect_seed_before_kill out

begin_case 'the seed reaches a pipe before shrinking begins'
mkfifo pipe
cat pipe > out &
expect_seed_before_kill pipe

begin_case 'the seed and a low --edits get the failure back'
expect_exit 1 run list.gen spin.check --seed 1 --edits 0
expect_line "failed: the check didn't end within 10,000,000 steps"

begin_case "if the seed can't be written, shrinking doesn't begin" 30
expect_lost_output run list.gen spin.check --seed 1 --steps 200000000

begin_case "a report that can't be written isn't a pass"
expect_lost_output replay list.gen sort.check 0
