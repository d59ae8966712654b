#!/bin/sh
# Shrinks large examples of some common shapes with the built program, $PROGRAM. Each has to reach its
# simplest tape in seconds, with the default options.
set -eu

# Takes the tape that has to be reached, and the arguments.
expect_tape() {
  echo "tape: $1" > expected
  code=0
  shift
  timeout 60 "$PROGRAM" "$@" > out || code=$?
  if [ "$code" != 1 ] || grep -q '^stopped early' out || ! tail -n 1 out | cmp -s expected -; then
    echo "$*: expected exit code 1 and $(cut -c 1-40 expected) within 60 seconds, but got $code:"
    cut -c 1-200 out | head -n 20
    exit 1
  fi
}

# Takes the arguments. Its input is all that has to be printed.
expect_replay() {
  cat > report
  expect_tape "$3" replay "$@"
  diff report out
}

cat > square.gen <<'END'
fn main
  n = draw 40
again:
  if i == n goto done
  call row n
  i = i + 1
  goto again
done:
fn row n
again:
  if i == n goto done
  call cell
  i = i + 1
  goto again
done:
fn cell
  x = draw 1000
  emit x
END
cat > small.check <<'END'
fn main
  n = size
again:
  if i == n goto done
  x = item i
  assert x < 900
  i = i + 1
  goto again
done:
END
expect_replay square.gen small.check 1,900 <<'END'
failed: an assertion failed
  small.check:6: assert x < 900
example: [900]
tape: 1,900
END
for seed in $(seq 100); do expect_tape 1,900 run square.gen small.check --seed $seed; done

# Takes a count and a choice, and prints that many of it as a tape.
copies() { yes "$2" | head -n "$1" | paste -sd , -; }

cat > numbers.gen <<'END'
fn main
  n = draw 100000
again:
  if n == 0 goto done
  call number
  n = n - 1
  goto again
done:
fn number
  x = draw 1000
  emit x
END
cat > sum.check <<'END'
fn main
  n = size
again:
  if i == n goto done
  x = item i
  s = s + x
  i = i + 1
  goto again
done:
  assert s < 65536
END
simplest=66,536,$(copies 65 1000)
expect_replay numbers.gen sum.check $simplest <<END
failed: an assertion failed
  sum.check:10: assert s < 65536
example: [536, $(copies 65 1000 | sed 's/,/, /g')]
tape: $simplest
END
for seed in $(seq 10); do expect_tape $simplest run numbers.gen sum.check --seed $seed; done
echo 70000,$(copies 70000 1) | expect_tape $simplest shrink numbers.gen sum.check -

sed s/100000/10000/ numbers.gen > fewer.gen
sed s/65536/5000/ sum.check > lower.check
expect_tape 5,$(copies 5 1000) run fewer.gen lower.check --seed 1

# Looking up a command's answers is quick, whatever the example begins with.
digits='again:\nmore = draw 1000\nif more == 0 goto done\nx = draw 9\nemit x\ngoto again\ndone:\n'
printf "fn main\nemit 1\n$digits" > version.gen
expect_tape $(copies 1024 1,0),0 run version.gen '[ $(wc -l) -le 1024 ]' --exec --seed 1

printf "fn main\nv = draw 9\nemit v\n$digits" > drawn.gen
expect_tape 2,$(copies 1024 1,0),0 shrink drawn.gen 'read v; [ $v != 2 ] || [ $(wc -l) -lt 1024 ]' \
  2,$(copies 1074 1,5),0 --exec

# However 240,000 choices are split into records, they reach the same tape.
for size in 4 7 8 50; do
  count=$((240000 / size))
  cat > records.gen <<END
fn main
again:
  call record
  i = i + 1
  if i < $count goto again
fn record
again:
  x = draw 1000
  emit x
  i = i + 1
  if i < $size goto again
END
  expect_tape $(copies $((count * size - 1)) 0),900 run records.gen small.check --seed 1
done
