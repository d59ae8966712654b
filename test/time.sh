#!/bin/sh
# A shrink's own work on a long tape, with too few edits to get anywhere. Each run takes about a second,
# and would take minutes if the time grew with the square of the tape's length.
. "$(dirname "$0")"/helpers.sh

begin_case 'a shrink with no edits is quick, even if each draw has a line of its own' 30
{ echo 'fn main'; yes 'x = draw 9' | head -n 200000; } > lines.gen
copies 200000 0 > zeros.tape
expect_exit 1 shrink lines.gen always.check - --edits 0 < zeros.tape
expect_line 'example: []'

# The first choice is the limit of the others, so one edit can turn them all into zeros.
begin_case 'a low --edits makes a shrink quick, whatever the shape of the generator and the tape' 30
for choice in 0 1 9; do copies 200001 $choice > $choice.tape; done
start='fn main\nlimit = draw 9\n'
repeat='i = i + 1\nif i < 200000 goto again\n'
part='fn part limit\nx = draw limit\n'
printf "${start}again:\nx = draw limit\n$repeat" > loop.shape
printf "${start}again:\ncall part limit\n$repeat$part" > calls.shape
printf "${start}call part limit 1\nfn part limit i\nx = draw limit\n" > recursion.shape
printf 'if i == 200000 goto done\ni = i + 1\ncall part limit i\ndone:\n' >> recursion.shape
{ printf "$start"; yes 'x = draw limit' | head -n 200000; } > lines.shape
{
  printf "$start"
  seq 200000 | sed 's/.*/call f& limit/'
  seq 200000 | awk '{ print "fn f" $1 " limit\nx = draw limit" }'
} > functions.shape

for generator in *.shape; do
  for tape in ?.tape; do
    expect_exit 1 shrink "$generator" always.check - --edits 20 < "$tape"
    expect_line 'example: []'
  done
done
