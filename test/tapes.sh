#!/bin/sh
# Tapes that the user gives.
. "$(dirname "$0")"/helpers.sh

begin_case 'a tape on standard input may have spaces, and --calls lists its choices'
echo '2, 5, 0, 899, 7' > spaced.tape
expect_exit 0 replay square.gen small.check - --calls < spaced.tape
expect_output <<'END'
passed
example: [5, 0, 899, 7]
tape: 2,5,0,899,7
calls:
  main
    2 of 40 (line 2)
    row
      cell
        5 of 1000 (line 17)
      cell
        0 of 1000 (line 17)
    row
      cell
        899 of 1000 (line 17)
      cell
        7 of 1000 (line 17)
END

begin_case "a choice that's over its limit is refused, even if the limit would fail"
expect_report 2 shrink square.gen small.check 1,1001 < /dev/null
expect_error 'choice 2 is 1001, but its limit is 1000'
