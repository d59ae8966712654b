#!/bin/sh
# Whole reports for small examples of common shapes. The counts of edits and skipped steps are exact, so
# they show any change to which edits are tried.
. "$(dirname "$0")"/helpers.sh

begin_case 'a square of 16 cells'
expect_report 1 shrink square.gen small.check 4,11,22,33,44,55,66,77,88,99,110,121,132,143,954,165,176 <<'END'
shrunk from 17 choices to 2, keeping 27 of 158 edits
resumed 19 of them from saved states, skipping 1,582 steps
failed: an assertion failed
  small.check:6: assert x < 900
example: [900]
tape: 1,900
END

begin_case 'a sum of 300 small items'
sed s/65536/4321/ "$test_folder"/programs/sum.check > sum.check
tape=300,$(seq 0 299 | awk '{ print 10 + $1 % 17 }' | paste -sd , -)
expect_report 1 shrink numbers.gen sum.check $tape <<'END'
shrunk from 301 choices to 6, keeping 23 of 444 edits
resumed 33 of them from saved states, skipping 2,898 steps
failed: an assertion failed
  sum.check:10: assert s < 4321
example: [321, 1000, 1000, 1000, 1000]
tape: 5,321,1000,1000,1000,1000
END

begin_case '20 records of 8 choices'
tape=$(seq 0 159 | awk '{ print ($1 == 43 ? 977 : $1 * 37 % 800) }' | paste -sd , -)
expect_report 1 shrink records.gen small.check $tape <<END
shrunk from 160 choices to 160, keeping 9 of 164 edits
resumed 148 of them from saved states, skipping 113,926 steps
failed: an assertion failed
  small.check:6: assert x < 900
example: [$(copies 159 0 | sed 's/,/, /g'), 900]
tape: $(copies 159 0),900
END
