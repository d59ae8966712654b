#!/bin/sh
# Gives the built program, $PROGRAM, commands that try to crash it, stall it or outlive it.
set -eu

# This example is far more than a pipe holds.
printf 'fn main\nagain:\nemit 1000000\ni = i + 1\nif i < 300000 goto again\n' > long.gen

# Takes the report's first line, --timeout and the command. Whittle gets 15 seconds, and each process
# that the command starts has the pipe `alive` open, so that its reader can tell when they've gone.
mkfifo alive
expect() {
  timeout 15 cat alive &
  reader=$!
  timeout 15 "$PROGRAM" replay long.gen "exec 9> alive; $3" empty --exec --timeout "$2" > out || true
  if [ "$(head -n 1 out)" != "$1" ]; then
    echo "$3: expected '$1', but got '$(head -n 1 out | cut -c 1-200)'"
    exit 1
  fi

  wait $reader || { echo "$3: something was left running"; exit 1; }
}

forever=9223372036854775807
expect passed $forever 'true'
expect passed $forever 'exec <&- >&- 2>&-; sleep 0.1'
expect passed $forever 'head -c 50000000 /dev/zero | tee /dev/stderr; [ $(wc -l) = 300000 ]'
expect passed $forever 'cat >&2'
expect passed $forever 'exec 3<&0; sleep 30 <&3 & yes >&2 & sleep 0.1'
expect passed $forever '(setsid sleep 30 &); sleep 0.1'
expect passed $forever 'trap "" TERM; sleep 30 & kill 0'
expect 'failed: the command was killed by signal 9' $forever 'sleep 30 & kill -9 0'

for command in \
  'yes >&2' \
  'yes' \
  'cat /dev/zero >&2' \
  'exec <&- >&- 2>&-; sleep 30' \
  'trap "" TERM INT HUP; setsid sleep 30 & sleep 30' \
  'trap "exit 0" TERM; sleep 30 & wait' \
  'kill -STOP $$' \
  'kill -TTIN 0; sleep 30'
do
  expect "failed: the command didn't end within 1,000 ms" 1000 "$command"
done

# Killing whittle kills the command.
"$PROGRAM" replay long.gen 'exec 9> alive; sleep 30 & echo >&9; sleep 30' empty --exec --timeout 30000 &
whittle=$!
{
  read started
  kill -KILL $whittle
  timeout 15 cat || { echo "the command outlived whittle"; exit 1; }
} < alive

# The largest example that the default steps allow is sent whole, with the longest numbers.
{
  printf 'fn main\nagain:\n'
  yes 'emit -9223372036854775807' | head -n 998
  printf 'i = i + 1\nif i < 9999 goto again\n'
} > largest.gen
"$PROGRAM" run largest.gen '[ $(wc -c) = $((998 * 9999 * 21)) ]' --exec --runs 1 --timeout 60000 > out
