#!/bin/sh
# The samples, which have to give what README.md says.
. "$(dirname "$0")"/helpers.sh

begin_case 'each bytecode sample reaches its simplest failure, or passes'
expect_exit 1 run list.gen sort.check --seed 1
expect_line 'example: [1, 1, 1, 1, 0]'
expect_exit 1 run counted.gen total.check --seed 1
expect_line 'example: [48, 1000, 1000]'
expect_exit 1 run expression.gen calculator.check --seed 1
expect_line 'example: "(0/(0+0))"'
expect_exit 0 run counted.gen zigzag.check --seed 1
expect_line 'seed 1: 1,000 examples passed'

begin_case 'the sample command reaches its simplest failure in few runs'
expect_report 1 run list.gen 'echo >> sorts; sh sort.sh' --exec --seed 1 <<'END'
seed 1: 1 example passed
shrunk from 41 choices to 5, keeping 8 of 81 edits
resumed 4 of them from saved states, skipping 600 steps
first message: numbers were lost: 20 went in, and 18 came out
failed: the command exited with 1
  numbers were lost: 2 went in, and 1 came out
example: [0, 0]
tape: 1,0,1,0,0
END

# That has 12 different examples, and the result is run once more.
[ "$(wc -l < sorts)" = 13 ] || fail "expected 13 runs, but got $(wc -l < sorts)"
