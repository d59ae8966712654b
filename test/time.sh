#!/bin/sh
# Shrinks long tapes with the built program, $PROGRAM. Each takes about a second, and would take
# minutes if the time grew with the square of its length.
set -eu

# Takes a line that has to be printed, and the arguments.
expect_quickly() {
  line=$1 code=0
  shift
  timeout 30 "$PROGRAM" "$@" > out || code=$?
  if [ "$code" != 1 ] || ! grep -qxF -- "$line" out; then
    echo "$*: expected exit code 1 and '$line' within 30 seconds, but got $code:"
    cut -c 1-200 out | head -n 20
    exit 1
  fi
}

printf 'fn main\nassert 0 == 1\n' > always.check
yes 0 | head -n 200000 | paste -sd , - > zeros.tape

# Each draw has a line of its own.
{ echo 'fn main'; yes 'x = draw 9' | head -n 200000; } > lines.gen
expect_quickly 'example: []' shrink lines.gen always.check - --edits 0 < zeros.tape

# A low --edits makes a shrink quick, whatever the shape of the generator and the tape. The first
# choice is the limit of the others, so one edit can turn them all into zeros.
for choice in 0 1 9; do yes $choice | head -n 200001 | paste -sd , - > $choice.tape; done
start='fn main\nlimit = draw 9\n'
repeat='i = i + 1\nif i < 200000 goto again\n'
part='fn part limit\nx = draw limit\n'
printf "${start}again:\nx = draw limit\n$repeat" > loop.shape
printf "${start}again:\ncall part limit\n$repeat$part" > calls.shape
printf "${start}call part limit 1\nfn part limit i\nx = draw limit\n" > recursion.shape
printf 'if i == 200000 goto done\ni = i + 1\ncall part limit i\ndone:\n' >> recursion.shape
{ printf "$start"; yes 'x = draw limit' | head -n 200000; } > lines.shape
{
  printf "$start"
  seq 200000 | sed 's/.*/call f& limit/'
  seq 200000 | awk '{ print "fn f" $1 " limit\nx = draw limit" }'
} > functions.shape

for generator in *.shape; do
  for tape in ?.tape; do
    expect_quickly 'example: []' shrink "$generator" always.check - --edits 20 < "$tape"
  done
done

# A failure with 700,000 callers, which fill nearly the largest file.
awk 'BEGIN {
  print "fn main"
  for (i = 0; i < 700000; i++) printf "call f%x\nfn f%x\n", i, i
  print "assert 0 == 1"
}' > chain.check
printf 'fn main\nx = draw 9\n' > digit.gen
expect_quickly '  called from chain.check:2: call f0' shrink digit.gen chain.check 9
[ "$(grep -c 'called from' out)" = 700000 ] || { echo "expected 700,000 callers"; exit 1; }

# A block of 65,536 random bytes, of which only two neighbors matter.
printf 'fn main\nagain:\nx = draw 255\nemit x\ni = i + 1\nif i < 65536 goto again\n' > block.gen
cat > neighbors.check <<'END'
fn main
again:
  previous = byte
  byte = item i
  if previous != 200 goto next
  assert byte < 200
next:
  i = i + 1
  if i < 65536 goto again
END
expect_quickly 'failed: an assertion failed' run block.gen neighbors.check --seed 2
left=$(sed -n 's/^tape: //p' out | tr , '\n' | grep -vx 0 | head -n 9 | paste -sd , -)
[ "$left" = 200,200 ] || { echo "expected zeros and 200,200, but got $left"; exit 1; }
