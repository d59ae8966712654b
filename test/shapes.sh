#!/bin/sh
# Shrinks large examples of some common shapes with the built program, $PROGRAM. Each has to reach its
# simplest tape in seconds, with the default options.
set -eu

# Takes the tape that has to be reached, and the arguments.
expect_tape() {
  echo "tape: $1" > expected
  code=0
  shift
  timeout 60 "$PROGRAM" "$@" > out || code=$?
  if [ "$code" != 1 ] || grep -q '^stopped early' out || ! tail -n 1 out | cmp -s expected -; then
    echo "$*: expected exit code 1 and $(cut -c 1-40 expected) within 60 seconds, but got $code:"
    cut -c 1-200 out | head -n 20
    exit 1
  fi
}

# Takes the arguments. Its input is all that has to be printed.
expect_replay() {
  cat > report
  expect_tape "$3" replay "$@"
  diff report out
}

cat > square.gen <<'END'
fn main
  n = draw 40
again:
  if i == n goto done
  call row n
  i = i + 1
  goto again
done:
fn row n
again:
  if i == n goto done
  call cell
  i = i + 1
  goto again
done:
fn cell
  x = draw 1000
  emit x
END
cat > small.check <<'END'
fn main
  n = size
again:
  if i == n goto done
  x = item i
  assert x < 900
  i = i + 1
  goto again
done:
END
expect_replay square.gen small.check 1,900 <<'END'
failed: an assertion failed
  small.check:6: assert x < 900
example: [900]
tape: 1,900
END
for seed in $(seq 100); do expect_tape 1,900 run square.gen small.check --seed $seed; done
