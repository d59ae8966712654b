#!/bin/sh
# Shrinks long tapes with the built program, $PROGRAM. Each takes about a second, and would take
# minutes if the time grew with the square of its length.
set -eu

# Takes a line that has to be printed, and the arguments.
expect_quickly() {
  line=$1 code=0
  shift
  timeout 30 "$PROGRAM" "$@" > out || code=$?
  if [ "$code" != 1 ] || ! grep -qxF -- "$line" out; then
    echo "$*: expected exit code 1 and '$line' within 30 seconds, but got $code:"
    cut -c 1-200 out | head -n 20
    exit 1
  fi
}

printf 'fn main\nassert 0 == 1\n' > always.check
yes 0 | head -n 200000 | paste -sd , > zeros.tape

# Each draw has a line of its own.
{ echo 'fn main'; yes 'x = draw 9' | head -n 200000; } > lines.gen
expect_quickly 'example: []' shrink lines.gen always.check - --edits 0 < zeros.tape
