#!/bin/sh
# Runs the built program, $PROGRAM, on the samples and on the largest runs that it allows by default.
set -eu
cp "$(dirname "$0")"/../samples/* .

# Takes an exit code, a line that has to be printed, and the arguments.
expect() {
  expected_code=$1 line=$2 code=0
  shift 2
  "$PROGRAM" "$@" > out || code=$?
  if [ "$code" != "$expected_code" ] || ! grep -qxF -- "$line" out; then
    echo "$*: expected exit code $expected_code and '$line', but got $code:"
    cut -c 1-200 out | head -n 20
    exit 1
  fi
}

expect 1 'example: [1, 1, 1, 1, 0]' run list.gen sort.check --seed 1
expect 1 'example: [48, 1000, 1000]' run counted.gen total.check --seed 1
expect 1 'example: "(0/(0+0))"' run expression.gen calculator.check --seed 1
expect 0 'seed 1: 1,000 examples passed' run counted.gen zigzag.check --seed 1

# A list of 700,000 items, which takes nearly all the steps, with the only two that matter far apart.
awk 'BEGIN {
  for (i = 0; i < 700000; i++) printf "%d,%d,", 1 + i % 19, i % 300000 == 250000 ? 999 : i % 900
  print 0
}' > long.tape
cat > twice.check <<'END'
fn main
  left = size
again:
  if left == 0 goto done
  left = left - 1
  number = item left
  if number < 950 goto again
  seen = seen + 1
  goto again
done:
  assert seen < 2
END
expect 1 'example: [950, 950]' shrink list.gen twice.check - < long.tape

# The same items from a recursion that's 500,000 calls deep.
cat > deep.gen <<'END'
fn main
  more = draw 19
  if more == 0 goto done
  number = draw 1000
  emit number
  call main
done:
END
awk 'BEGIN {
  for (i = 0; i < 500000; i++) printf "1,%d,", i % 300000 == 150000 ? 999 : i % 900
  print 0
}' > deep.tape
expect 1 'example: [950, 950]' shrink deep.gen twice.check - < deep.tape

printf 'fn main\ncall main\n' > runaway
expect 1 "failed: the check didn't end within 10,000,000 steps" run list.gen runaway --seed 1
expect 3 "discarded: the generator didn't end within 10,000,000 steps" replay runaway sort.check empty

# However high --steps is, each way of taking memory comes to an end.
for line in 'x = alloc 1000' 'call main' 'emit 0' 'x = draw 0'; do
  printf 'fn main\nagain:\n%s\ngoto again\n' "$line" > greedy
  expect 3 "  greedy:3: $line" run greedy sort.check --seed 1 --steps 9223372036854775807
done

# A file or a tape that never ends is refused.
expect_refusal() {
  message=$1 code=0
  shift
  "$PROGRAM" "$@" > out 2>&1 < /dev/zero || code=$?
  if [ "$code" != 2 ] || ! grep -qF -- "$message" out; then
    echo "$*: expected exit code 2 and '$message', but got $code:"
    head -n 20 out
    exit 1
  fi
}

expect_refusal 'too large' replay list.gen sort.check -
expect_refusal 'too large' replay /dev/zero sort.check 0

# A report that can't be written isn't a pass.
if [ -w /dev/full ]; then
  code=0
  "$PROGRAM" replay list.gen sort.check 0 > /dev/full 2> out || code=$?
  [ "$code" = 2 ] && grep -qF 'the output is incomplete' out || { echo "lost output: $code"; exit 1; }
fi

# The largest file is accepted, and one with a byte more isn't.
{ echo 'fn main'; yes 'x = 123' | head -n 1999999; } > largest
expect 0 'passed' replay largest largest empty
echo >> largest
expect_refusal 'too large' replay largest sort.check empty
