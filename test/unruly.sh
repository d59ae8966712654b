#!/bin/sh
# Commands that try to crash whittle, stall it or outlive it.
. "$(dirname "$0")"/helpers.sh

# Takes an exit code, the report's first line, --timeout and the command. Each process that the command
# starts has the pipe `alive` open, so that its reader can tell when they've gone.
expect_contained() {
  [ -p alive ] || mkfifo alive
  timeout $time_limit cat alive &
  reader=$!
  expect_exit "$1" replay flood.gen "exec 9> alive; $4" empty --exec --timeout "$3"
  [ "$(head -n 1 out)" = "$2" ] || fail "$4: expected '$2'"
  wait $reader || fail "$4: something was left running"
}

begin_case 'a command that ends leaves nothing running, whatever it reads, writes or starts' 15
forever=9223372036854775807
expect_contained 0 passed $forever 'true'
expect_contained 0 passed $forever 'exec <&- >&- 2>&-; sleep 0.1'
expect_contained 0 passed $forever 'head -c 50000000 /dev/zero | tee /dev/stderr; [ $(wc -l) = 300000 ]'
expect_contained 0 passed $forever 'cat >&2'
expect_contained 0 passed $forever 'exec 3<&0; sleep 30 <&3 & yes >&2 & sleep 0.1'
expect_contained 0 passed $forever '(setsid sleep 30 &); sleep 0.1'
expect_contained 0 passed $forever 'trap "" TERM; sleep 30 & kill 0'
expect_contained 1 'failed: the command was killed by signal 9' $forever 'sleep 30 & kill -9 0'

begin_case "a command that doesn't end is killed at the timeout, with all that it started" 15
for command in \
  'yes >&2' \
  'yes' \
  'cat /dev/zero >&2' \
  'exec <&- >&- 2>&-; sleep 30' \
  'trap "" TERM INT HUP; setsid sleep 30 & sleep 30' \
  'trap "exit 0" TERM; sleep 30 & wait' \
  'kill -STOP $$' \
  'kill -TTIN 0; sleep 30'
do
  expect_contained 1 "failed: the command didn't end within 1,000 ms" 1000 "$command"
done

begin_case 'killing whittle kills the command'
mkfifo alive
"$PROGRAM" replay flood.gen 'exec 9> alive; sleep 30 & echo >&9; sleep 30' empty --exec --timeout 30000 &
whittle=$!
{
  read started
  kill -KILL $whittle
  timeout 15 cat || fail 'the command outlived whittle'
} < alive
