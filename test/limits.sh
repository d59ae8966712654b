#!/bin/sh
# Runs, files and tapes that are at or over whittle's limits on steps, values and bytes.
. "$(dirname "$0")"/helpers.sh

begin_case 'a list of 700,000 items, which takes nearly all the steps, shrinks to two far apart' 300
awk 'BEGIN {
  for (i = 0; i < 700000; i++) printf "%d,%d,", 1 + i % 19, i % 300000 == 250000 ? 999 : i % 900
  print 0
}' > long.tape
expect_exit 1 shrink list.gen twice.check - < long.tape
expect_line 'example: [950, 950]'

begin_case "a recursion that's 500,000 calls deep shrinks to two items that are far apart" 300
cat > deep.gen <<'END'
fn main
  more = draw 19
  if more == 0 goto done
  number = draw 1000
  emit number
  call main
done:
END
awk 'BEGIN {
  for (i = 0; i < 500000; i++) printf "1,%d,", i % 300000 == 150000 ? 999 : i % 900
  print 0
}' > deep.tape
expect_exit 1 shrink deep.gen twice.check - < deep.tape
expect_line 'example: [950, 950]'

begin_case 'an endless recursion runs out of steps'
printf 'fn main\ncall main\n' > runaway
expect_exit 1 run list.gen runaway --seed 1
expect_line "failed: the check didn't end within 10,000,000 steps"
expect_exit 3 replay runaway sort.check empty
expect_line "discarded: the generator didn't end within 10,000,000 steps"

begin_case 'however high --steps is, each way of taking memory comes to an end' 300
for line in 'x = alloc 1000' 'call main' 'emit 0' 'x = draw 0'; do
  printf 'fn main\nagain:\n%s\ngoto again\n' "$line" > greedy
  expect_exit 3 run greedy sort.check --seed 1 --steps 9223372036854775807
  expect_line "  greedy:3: $line"
done

begin_case 'a file or a tape that never ends is refused'
expect_exit 2 replay list.gen sort.check - < /dev/zero
expect_error 'too large'
expect_exit 2 replay /dev/zero sort.check 0
expect_error 'too large'

begin_case "the largest file is accepted, and one with a byte more isn't"
{ echo 'fn main'; yes 'x = 123' | head -n 1999999; } > largest
expect_exit 0 replay largest largest empty
expect_line passed
echo >> largest
expect_exit 2 replay largest sort.check empty
expect_error 'too large'

begin_case 'the largest example that the default steps allow is sent whole, with the longest numbers' 300
{
  printf 'fn main\nagain:\n'
  yes 'emit -9223372036854775807' | head -n 998
  printf 'i = i + 1\nif i < 9999 goto again\n'
} > largest.gen
expect_exit 0 run largest.gen '[ $(wc -c) = $((998 * 9999 * 21)) ]' --exec --runs 1 --timeout 60000

begin_case 'a failure whose 700,000 callers fill nearly the largest file is reported quickly' 30
awk 'BEGIN {
  print "fn main"
  for (i = 0; i < 700000; i++) printf "call f%x\nfn f%x\n", i, i
  print "assert 0 == 1"
}' > chain.check
printf 'fn main\nx = draw 9\n' > digit.gen
expect_exit 1 shrink digit.gen chain.check 9
expect_line '  called from chain.check:2: call f0'
[ "$(grep -c 'called from' out)" = 700000 ] || fail 'expected 700,000 callers'
