#!/bin/sh
# How far the edits get on large examples of common shapes. Each has to reach its simplest tape in
# seconds, with the default options.
. "$(dirname "$0")"/helpers.sh

begin_case 'a square shrinks to one cell'
expect_report 1 replay square.gen small.check 1,900 <<'END'
failed: an assertion failed
  small.check:6: assert x < 900
example: [900]
tape: 1,900
END
for seed in $(seq 100); do
  expect_exit 1 run square.gen small.check --seed $seed
  expect_tape 1,900
done

begin_case 'a long list with too large a sum shrinks to the fewest items'
simplest=66,536,$(copies 65 1000)
expect_report 1 replay numbers.gen sum.check $simplest <<END
failed: an assertion failed
  sum.check:10: assert s < 65536
example: [536, $(copies 65 1000 | sed 's/,/, /g')]
tape: $simplest
END
for seed in $(seq 10); do
  expect_exit 1 run numbers.gen sum.check --seed $seed
  expect_tape $simplest
done
echo 70000,$(copies 70000 1) > ones.tape
expect_exit 1 shrink numbers.gen sum.check - < ones.tape
expect_tape $simplest

sed s/100000/10000/ numbers.gen > fewer.gen
sed s/65536/5000/ sum.check > lower.check
expect_exit 1 run fewer.gen lower.check --seed 1
expect_tape 5,$(copies 5 1000)

begin_case "with --exec, a list that has to be long shrinks quickly, whatever it begins with"
digits='again:\nmore = draw 1000\nif more == 0 goto done\nx = draw 9\nemit x\ngoto again\ndone:\n'
printf "fn main\nemit 1\n$digits" > version.gen
expect_exit 1 run version.gen '[ $(wc -l) -le 1024 ]' --exec --seed 1
expect_tape $(copies 1024 1,0),0

printf "fn main\nv = draw 9\nemit v\n$digits" > drawn.gen
expect_exit 1 shrink drawn.gen 'read v; [ $v != 2 ] || [ $(wc -l) -lt 1024 ]' \
  2,$(copies 1074 1,5),0 --exec
expect_tape 2,$(copies 1024 1,0),0

begin_case 'however 240,000 choices are split into records, they reach the same tape'
for size in 4 7 8 50; do
  count=$((240000 / size))
  sed "s/< 20 /< $count /; s/< 8 /< $size /" records.gen > many.gen
  expect_exit 1 run many.gen small.check --seed 1
  expect_tape $(copies $((count * size - 1)) 0),900
done

begin_case 'a block of 65,536 random bytes is cleared around the two neighbors that matter' 30
printf 'fn main\nagain:\nx = draw 255\nemit x\ni = i + 1\nif i < 65536 goto again\n' > block.gen
cat > neighbors.check <<'END'
fn main
again:
  previous = byte
  byte = item i
  if previous != 200 goto next
  assert byte < 200
next:
  i = i + 1
  if i < 65536 goto again
END
expect_exit 1 run block.gen neighbors.check --seed 2
expect_line 'failed: an assertion failed'
left=$(sed -n 's/^tape: //p' out | tr , '\n' | grep -vx 0 | head -n 9 | paste -sd , -)
[ "$left" = 200,200 ] || fail "expected zeros and 200,200, but got $left"
