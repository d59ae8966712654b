#!/bin/sh
# With --exec: which of a command's answers are remembered.
. "$(dirname "$0")"/helpers.sh

begin_case 'a pass is remembered'
cat > once.sh <<'END'
# Fails a large sum, and also any example that it has passed before.
read a
read b
if [ $((a + b)) -ge 1500 ] || [ -e "passed-$a-$b" ]; then echo "sum is $((a + b))" >&2; exit 1; fi
: > "passed-$a-$b"
END
expect_report 1 shrink pair.gen 'sh once.sh' 800,900 --exec <<'END'
shrunk from 2 choices to 2, keeping 3 of 90 edits
resumed 0 of them from saved states, skipping 0 steps
first message: sum is 1700
failed: the command exited with 1
  sum is 1500
example: [500, 1000]
tape: 500,1000
END

begin_case 'a failure is remembered, with its message'
cat > count.sh <<'END'
# Its message says how often it has been given this example.
read a
echo >> "runs-$a"
if [ "$a" -ge 5 ]; then echo "too large: $a, in run $(($(wc -l < "runs-$a")))" >&2; exit 1; fi
END
expect_report 1 shrink tenth.gen 'sh count.sh' 987 --exec <<'END'
shrunk from 1 choice to 1, keeping 8 of 46 edits
resumed 0 of them from saved states, skipping 0 steps
first message: too large: 9, in run 1
failed: the command exited with 1
  too large: 5, in run 1
example: [5]
tape: 500
END

begin_case 'timeouts and discards are remembered'
cat > slow.sh <<'END'
# Hangs on 0 and discards 1 to 4, but fails any of those that it has seen before.
read a
if [ "$a" -ge 5 ] || [ -e "seen-$a" ]; then echo "bad: $a" >&2; exit 1; fi
: > "seen-$a"
if [ "$a" -eq 0 ]; then sleep 20; fi
exit 77
END
expect_report 1 shrink tenth.gen 'sh slow.sh' 987 --exec --timeout 1000 <<'END'
shrunk from 1 choice to 1, keeping 8 of 46 edits
resumed 0 of them from saved states, skipping 0 steps
first message: bad: 9
failed: the command exited with 1
  bad: 5
example: [5]
tape: 500
END

begin_case 'the search runs its repeats, and its failure is remembered'
printf 'fn main\nunused = draw 1000\nemit 7\n' > seven.gen
cat > fourth.sh <<'END'
# Passes three times, and fails from then on.
echo >> runs
n=$(($(wc -l < runs)))
if [ "$n" -ge 4 ]; then echo "worn out: run $n" >&2; exit 1; fi
END
expect_report 1 run seven.gen 'sh fourth.sh' --exec --seed 1 <<'END'
seed 1: 3 examples passed
shrunk from 1 choice to 1, keeping 1 of 5 edits
resumed 0 of them from saved states, skipping 0 steps
failed: the command exited with 1
  worn out: run 4
example: [7]
tape: 0
END

begin_case "a command that couldn't be run is tried afresh"
cat > busy.sh <<'END'
# It can't be run the first time that it's given 0. Otherwise it fails.
read a
if [ "$a" -eq 0 ] && [ ! -e tried ]; then : > tried; exit 126; fi
echo "bad: $a" >&2
exit 1
END
expect_report 1 shrink tenth.gen 'sh busy.sh' 987 --exec <<'END'
shrunk from 1 choice to 1, keeping 2 of 6 edits
resumed 0 of them from saved states, skipping 0 steps
first message: bad: 9
failed: the command exited with 1
  bad: 0
example: [0]
tape: 0
END

begin_case 'the same items in another order, or the same digits, are another example'
printf 'fn main\nagain:\nmore = draw 1\nif more == 0 goto done\na = draw 30\nemit a\ngoto again\ndone:\n' > short.gen
cat > order.sh <<'END'
# Fails if a number is followed by a smaller one.
last=0
while read a; do
  if [ "$a" -lt "$last" ]; then echo "out of order: $last, $a" >&2; exit 1; fi
  last=$a
done
END
expect_report 1 shrink short.gen 'sh order.sh' 1,2,1,1,1,21,1,0,1,12,0 --exec <<'END'
shrunk from 11 choices to 5, keeping 4 of 79 edits
resumed 0 of them from saved states, skipping 0 steps
first message: out of order: 2, 1
failed: the command exited with 1
  out of order: 1, 0
example: [1, 0]
tape: 1,1,1,0,0
END

begin_case 'however long the examples are, only the result is run twice' 120
# These add up to 27,000,000 items.
printf 'fn main\nx = draw 1000000\nx = x / 1000\nemit x\n' > long.gen
printf 'again:\nx = x + 1\nemit x\ni = i + 1\nif i < 1500000 goto again\n' >> long.gen
long_check='read x; cksum >> sums; [ $x -lt 500 ]'
expect_exit 1 shrink long.gen "$long_check" 987654 --exec --timeout 60000
expect_tape 500000
[ "$(wc -l < sums)" = $(($(sort -u sums | wc -l) + 1)) ] || fail 'some were run again'
