#!/bin/sh
# The samples, which have to give what README.md says.
. "$(dirname "$0")"/helpers.sh

begin_case 'each bytecode sample reaches its simplest failure, or passes'
expect_exit 1 run list.gen sort.check --seed 1
expect_line 'example: [1, 1, 1, 1, 0]'
expect_exit 1 run counted.gen total.check --seed 1
expect_line 'example: [48, 1000, 1000]'
expect_exit 1 run expression.gen calculator.check --seed 1
expect_line 'example: "(0/(0+0))"'
expect_exit 0 run counted.gen zigzag.check --seed 1
expect_line 'seed 1: 1,000 examples passed'
