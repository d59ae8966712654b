#!/bin/sh
# With --exec: what a real command is given, and how each way that it can end is reported.
. "$(dirname "$0")"/helpers.sh

begin_case 'an exit code makes a pass, a discard or a failure'
cat > sum.sh <<'END'
read a
read b
echo "ignored"
echo "trying $a and $b" >&2
if [ "$a" -lt 300 ]; then exit 77; fi
if [ $((a + b)) -ge 1500 ]; then printf '  sum is %s \n\n' $((a + b)) >&2; exit 3; fi
END
expect_report 1 run pair.gen 'sh sum.sh' --exec --seed 3 <<'END'
seed 3: 9 examples passed, 5 broke an assumption
shrunk from 2 choices to 2, keeping 6 of 90 edits
resumed 0 of them from saved states, skipping 0 steps
first message: sum is 1627
failed: the command exited with 3
  sum is 1500
example: [500, 1000]
tape: 500,1000
END

begin_case 'text is sent as bytes'
expect_report 1 replay text.gen 'wc -c >&2; exit 2' 200 --exec <<'END'
failed: the command exited with 2
  3
example: "hi\(200)"
tape: 200
END

begin_case "text that isn't bytes is a bug in the generator"
expect_report 3 replay text.gen true 256 --exec <<'END'
the generator has a bug: an item isn't a byte
example: "hi\(256)"
tape: 256
END

begin_case "a command that doesn't end fails with no message"
expect_report 1 replay pair.gen 'echo waiting >&2; sleep 20 & sleep 20' 3,4 --exec --timeout 1200 <<'END'
failed: the command didn't end within 1,200 ms
example: [3, 4]
tape: 3,4
END

begin_case "a command that's killed fails with its signal"
expect_report 1 replay pair.gen 'sleep 20 & kill -9 $$' 3,4 --exec --calls <<'END'
failed: the command was killed by signal 9
example: [3, 4]
tape: 3,4
calls:
  main
    3 of 1000 (line 2)
    4 of 1000 (line 4)
END

begin_case "a command that can't be run is refused"
for command in ./no-such-program ./pair.gen; do
  expect_report 2 run pair.gen $command --exec --seed 1 < /dev/null
  grep -q "couldn't be run: .*$command" errors || fail "$command: no message"
done

begin_case "a command has the user's variables, and its message may be any bytes"
export WHITTLE_ONE=a STET_WHITTLE_TWO=b
expect_report 1 replay pair.gen 'printf "$WHITTLE_ONE$STET_WHITTLE_TWO\377\0" >&2; exit 255' 3,4 --exec <<'END'
failed: the command exited with 255
  ab��
example: [3, 4]
tape: 3,4
END
unset WHITTLE_ONE STET_WHITTLE_TWO

begin_case 'no run leaves a file open'
(
  ulimit -n 64
  echo 'seed 1: 200 examples passed' | expect_report 0 run pair.gen true --exec --seed 1 --runs 200
)
