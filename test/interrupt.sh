#!/bin/sh
# Kills the built program, $PROGRAM, during a shrink that would take minutes.
set -eu
cp "$(dirname "$0")"/../samples/list.gen .

cat > spin.check <<'END'
fn main
  left = size
again:
  if left == 0 goto done
  left = left - 1
  number = item left
  total = total + number
  goto again
done:
  if total >= 30000 goto done
END

# Takes the name of a file or a pipe for the output, which has to end up in the file `out`.
expect_seed_before_kill() {
  "$PROGRAM" run list.gen spin.check --seed 1 --steps 200000000 > "$1" &
  whittle=$! tenths=0
  while [ ! -s out ] && [ $tenths -lt 300 ]; do
    sleep 0.1
    tenths=$((tenths + 1))
  done

  kill -KILL $whittle
  wait
  if ! echo 'seed 1: 6 examples passed' | cmp -s - out; then
    echo "$1: expected just the seed's line before the kill, but got '$(head -n 20 out)'"
    exit 1
  fi
}

: > out
expect_seed_before_kill out

: > out
mkfifo pipe
cat pipe > out &
expect_seed_before_kill pipe

# If the seed can't be written, shrinking doesn't begin.
if [ -w /dev/full ]; then
  code=0
  timeout 30 "$PROGRAM" run list.gen spin.check --seed 1 --steps 200000000 > /dev/full 2> out || code=$?
  [ $code = 2 ] && grep -qF 'the output is incomplete' out || { echo "lost seed: $code"; exit 1; }
fi

# The seed and a low --edits get the failure back.
code=0
"$PROGRAM" run list.gen spin.check --seed 1 --edits 0 > out || code=$?
[ $code = 1 ] && grep -q "^failed: the check didn't end" out || { echo "no failure: $code"; exit 1; }
