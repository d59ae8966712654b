#!/bin/sh
# Runs the built program, $PROGRAM, with --exec and real commands.
set -eu
cp "$(dirname "$0")"/../samples/* .

# Takes an exit code and the arguments. Its input is all that has to be printed.
expect() {
  expected_code=$1 code=0
  shift
  cat > expected
  timeout 60 "$PROGRAM" "$@" < /dev/null > out 2> errors || code=$?
  if [ "$code" != "$expected_code" ] || ! cmp -s expected out; then
    echo "$*: expected exit code $expected_code, and got $code"
    diff expected out | cut -c 1-200 | head -n 20
    head -n 5 errors
    exit 1
  fi
}

printf 'fn main\na = draw 1000\nemit a\nb = draw 1000\nemit b\n' > pair.gen
printf "show text\nfn main\nemit 'h'\nemit 'i'\nc = draw 300\nemit c\n" > text.gen

cat > two.sh <<'END'
read a
read b
if [ "$a" -lt 1 ]; then echo "too small: $a" >&2; exit 1; fi
if [ "$b" -gt 499 ]; then echo "too large: $b" >&2; exit 1; fi
END
expect 1 shrink pair.gen 'sh two.sh' 800,900 --exec <<'END'
shrunk from 2 choices to 2, keeping 6 of 62 edits
resumed 0 of them from saved states, skipping 0 steps
first message: too large: 900
failed: the command exited with 1
  too large: 500
example: [1, 500]
tape: 1,500
END

cat > sum.sh <<'END'
read a
read b
echo "ignored"
echo "trying $a and $b" >&2
if [ "$a" -lt 300 ]; then exit 77; fi
if [ $((a + b)) -ge 1500 ]; then printf '  sum is %s \n\n' $((a + b)) >&2; exit 3; fi
END
expect 1 run pair.gen 'sh sum.sh' --exec --seed 3 <<'END'
seed 3: 9 examples passed, 5 broke an assumption
shrunk from 2 choices to 2, keeping 6 of 90 edits
resumed 0 of them from saved states, skipping 0 steps
first message: sum is 1627
failed: the command exited with 3
  sum is 1500
example: [500, 1000]
tape: 500,1000
END

expect 1 replay text.gen 'wc -c >&2; exit 2' 200 --exec <<'END'
failed: the command exited with 2
  3
example: "hi\(200)"
tape: 200
END

expect 3 replay text.gen true 256 --exec <<'END'
the generator has a bug: an item isn't a byte
example: "hi\(256)"
tape: 256
END

expect 1 replay pair.gen 'echo waiting >&2; sleep 20 & sleep 20' 3,4 --exec --timeout 1200 <<'END'
failed: the command didn't end within 1,200 ms
example: [3, 4]
tape: 3,4
END

expect 1 replay pair.gen 'sleep 20 & kill -9 $$' 3,4 --exec --calls <<'END'
failed: the command was killed by signal 9
example: [3, 4]
tape: 3,4
calls:
  main
    3 of 1000 (line 2)
    4 of 1000 (line 4)
END

for command in ./no-such-program ./pair.gen; do
  expect 2 run pair.gen $command --exec --seed 1 < /dev/null
  grep -q "couldn't be run: .*$command" errors || { echo "$command: no message"; exit 1; }
done

expect 1 shrink pair.gen 'test -e seen && exit 0; : > seen; echo lost >&2; exit 1' 8,0 --exec <<'END'
shrunk from 2 choices to 2, keeping 0 of 23 edits
resumed 0 of them from saved states, skipping 0 steps
flaky: it didn't fail this way when it was run again
failed: the command exited with 1
  lost
example: [8, 0]
tape: 8,0
END

# A signal's label is kept too.
expect 1 shrink pair.gen 'read a; [ $a -lt 5 ] || echo big >&2; kill -15 $$' 8,0 --exec <<'END'
shrunk from 2 choices to 2, keeping 3 of 34 edits
resumed 0 of them from saved states, skipping 0 steps
failed: the command was killed by signal 15
  big
example: [5, 0]
tape: 5,0
END

expect 1 run list.gen 'echo >> sorts; sh sort.sh' --exec --seed 1 <<'END'
seed 1: 1 example passed
shrunk from 41 choices to 5, keeping 8 of 81 edits
resumed 4 of them from saved states, skipping 600 steps
first message: numbers were lost: 20 went in, and 18 came out
failed: the command exited with 1
  numbers were lost: 2 went in, and 1 came out
example: [0, 0]
tape: 1,0,1,0,0
END

# That has 12 different examples, and the result is run once more.
[ "$(wc -l < sorts)" = 13 ] || { echo "expected 13 runs, but got $(wc -l < sorts)"; exit 1; }

# It has the user's variables, and its message may be any bytes.
export WHITTLE_ONE=a STET_WHITTLE_TWO=b
expect 1 replay pair.gen 'printf "$WHITTLE_ONE$STET_WHITTLE_TWO\377\0" >&2; exit 255' 3,4 --exec <<'END'
failed: the command exited with 255
  ab��
example: [3, 4]
tape: 3,4
END

# No run leaves a file open.
(ulimit -n 64; echo 'seed 1: 200 examples passed' | expect 0 run pair.gen true --exec --seed 1 --runs 200)

# A pass is remembered.
cat > once.sh <<'END'
# Fails a large sum, and also any example that it has passed before.
read a
read b
if [ $((a + b)) -ge 1500 ] || [ -e "passed-$a-$b" ]; then echo "sum is $((a + b))" >&2; exit 1; fi
: > "passed-$a-$b"
END
expect 1 shrink pair.gen 'sh once.sh' 800,900 --exec <<'END'
shrunk from 2 choices to 2, keeping 3 of 90 edits
resumed 0 of them from saved states, skipping 0 steps
first message: sum is 1700
failed: the command exited with 1
  sum is 1500
example: [500, 1000]
tape: 500,1000
END

# So is a failure, with its message.
printf 'fn main\na = draw 1000\na = a / 100\nemit a\n' > tenth.gen
cat > count.sh <<'END'
# Its message says how often it has been given this example.
read a
echo >> "runs-$a"
if [ "$a" -ge 5 ]; then echo "too large: $a, in run $(($(wc -l < "runs-$a")))" >&2; exit 1; fi
END
expect 1 shrink tenth.gen 'sh count.sh' 987 --exec <<'END'
shrunk from 1 choice to 1, keeping 8 of 46 edits
resumed 0 of them from saved states, skipping 0 steps
first message: too large: 9, in run 1
failed: the command exited with 1
  too large: 5, in run 1
example: [5]
tape: 500
END

# The search runs its repeats, and its failure is remembered.
printf 'fn main\nunused = draw 1000\nemit 7\n' > seven.gen
cat > fourth.sh <<'END'
# Passes three times, and fails from then on.
echo >> runs
n=$(($(wc -l < runs)))
if [ "$n" -ge 4 ]; then echo "worn out: run $n" >&2; exit 1; fi
END
expect 1 run seven.gen 'sh fourth.sh' --exec --seed 1 <<'END'
seed 1: 3 examples passed
shrunk from 1 choice to 1, keeping 1 of 5 edits
resumed 0 of them from saved states, skipping 0 steps
failed: the command exited with 1
  worn out: run 4
example: [7]
tape: 0
END

# Timeouts and discards are remembered.
cat > slow.sh <<'END'
# Hangs on 0 and discards 1 to 4, but fails any of those that it has seen before.
read a
if [ "$a" -ge 5 ] || [ -e "seen-$a" ]; then echo "bad: $a" >&2; exit 1; fi
: > "seen-$a"
if [ "$a" -eq 0 ]; then sleep 20; fi
exit 77
END
expect 1 shrink tenth.gen 'sh slow.sh' 987 --exec --timeout 1000 <<'END'
shrunk from 1 choice to 1, keeping 8 of 46 edits
resumed 0 of them from saved states, skipping 0 steps
first message: bad: 9
failed: the command exited with 1
  bad: 5
example: [5]
tape: 500
END

# A command that couldn't be run is tried afresh.
cat > busy.sh <<'END'
# It can't be run the first time that it's given 0. Otherwise it fails.
read a
if [ "$a" -eq 0 ] && [ ! -e tried ]; then : > tried; exit 126; fi
echo "bad: $a" >&2
exit 1
END
expect 1 shrink tenth.gen 'sh busy.sh' 987 --exec <<'END'
shrunk from 1 choice to 1, keeping 2 of 6 edits
resumed 0 of them from saved states, skipping 0 steps
first message: bad: 9
failed: the command exited with 1
  bad: 0
example: [0]
tape: 0
END

# The same items in another order, or the same digits, are another example.
printf 'fn main\nagain:\nmore = draw 1\nif more == 0 goto done\na = draw 30\nemit a\ngoto again\ndone:\n' > short.gen
cat > order.sh <<'END'
# Fails if a number is followed by a smaller one.
last=0
while read a; do
  if [ "$a" -lt "$last" ]; then echo "out of order: $last, $a" >&2; exit 1; fi
  last=$a
done
END
expect 1 shrink short.gen 'sh order.sh' 1,2,1,1,1,21,1,0,1,12,0 --exec <<'END'
shrunk from 11 choices to 5, keeping 4 of 79 edits
resumed 0 of them from saved states, skipping 0 steps
first message: out of order: 2, 1
failed: the command exited with 1
  out of order: 1, 0
example: [1, 0]
tape: 1,1,1,0,0
END

# The first failure's message is shown too, unless it's the very same.
printf 'fn main\na = draw 1\nemit a\n' > flag.gen
cat > asserts.sh <<'END'
read a
read b
if [ "$a" -eq 0 ]; then echo "AssertionError: a is zero" >&2; exit 1; fi
if [ "$b" -ge 500 ]; then echo "AssertionError: b is too large" >&2; exit 1; fi
END
expect 1 shrink pair.gen 'sh asserts.sh' 800,900 --exec <<'END'
shrunk from 2 choices to 2, keeping 2 of 11 edits
resumed 0 of them from saved states, skipping 0 steps
first message: AssertionError: b is too large
failed: the command exited with 1
  AssertionError: a is zero
example: [0, 0]
tape: 0,0
END

cat > quiet.sh <<'END'
read a
if [ "$a" -eq 0 ]; then echo "0 is not allowed" >&2; fi
exit 1
END
expect 1 shrink flag.gen 'sh quiet.sh' 1 --exec --edits 1 <<'END'
shrunk from 1 choice to 1, keeping 1 of 1 edit
resumed 0 of them from saved states, skipping 0 steps
stopped early: a higher --edits may shrink it further
first message: (none)
failed: the command exited with 1
  0 is not allowed
example: [0]
tape: 0
END

cat > fluke.sh <<'END'
# Fails on 0 just once, with no message.
read a
if [ "$a" -eq 1 ]; then echo "1 is not allowed" >&2; exit 1; fi
if [ ! -e seen ]; then : > seen; exit 1; fi
END
rm seen
expect 1 shrink flag.gen 'sh fluke.sh' 1 --exec --edits 1 <<'END'
shrunk from 1 choice to 1, keeping 1 of 1 edit
resumed 0 of them from saved states, skipping 0 steps
stopped early: a higher --edits may shrink it further
flaky: it didn't fail this way when it was run again
first message: 1 is not allowed
failed: the command exited with 1
example: [0]
tape: 0
END

cat > same.sh <<'END'
# The two messages are the same once they are trimmed.
read a
echo "trying $a" >&2
if [ "$a" -eq 1 ]; then echo "  broken " >&2; else echo "broken" >&2; fi
exit 1
END
expect 1 shrink flag.gen 'sh same.sh' 1 --exec --edits 1 <<'END'
shrunk from 1 choice to 1, keeping 1 of 1 edit
resumed 0 of them from saved states, skipping 0 steps
stopped early: a higher --edits may shrink it further
failed: the command exited with 1
  broken
example: [0]
tape: 0
END

# However long the examples are, only the result is run twice. These add up to 27,000,000 items.
printf 'fn main\nx = draw 1000000\nx = x / 1000\nemit x\n' > long.gen
printf 'again:\nx = x + 1\nemit x\ni = i + 1\nif i < 1500000 goto again\n' >> long.gen
long_check='read x; cksum >> sums; [ $x -lt 500 ]'
timeout 120 "$PROGRAM" shrink long.gen "$long_check" 987654 --exec --timeout 60000 > out || true
[ "$(tail -n 1 out)" = 'tape: 500000' ] || { echo "long examples: the wrong result"; exit 1; }
[ "$(wc -l < sums)" = $(($(sort -u sums | wc -l) + 1)) ] || { echo "long examples were run again"; exit 1; }
