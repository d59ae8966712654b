#!/bin/sh
# With --exec: which failure a shrink keeps to, and what the report says of its first and last runs.
. "$(dirname "$0")"/helpers.sh

begin_case "an exit code's label is kept"
cat > two.sh <<'END'
read a
read b
if [ "$a" -lt 1 ]; then echo "too small: $a" >&2; exit 1; fi
if [ "$b" -gt 499 ]; then echo "too large: $b" >&2; exit 1; fi
END
expect_report 1 shrink pair.gen 'sh two.sh' 800,900 --exec <<'END'
shrunk from 2 choices to 2, keeping 6 of 62 edits
resumed 0 of them from saved states, skipping 0 steps
first message: too large: 900
failed: the command exited with 1
  too large: 500
example: [1, 500]
tape: 1,500
END

begin_case "a signal's label is kept"
expect_report 1 shrink pair.gen 'read a; [ $a -lt 5 ] || echo big >&2; kill -15 $$' 8,0 --exec <<'END'
shrunk from 2 choices to 2, keeping 3 of 34 edits
resumed 0 of them from saved states, skipping 0 steps
failed: the command was killed by signal 15
  big
example: [5, 0]
tape: 5,0
END

begin_case 'the first message is shown if two bugs share a label'
cat > asserts.sh <<'END'
read a
read b
if [ "$a" -eq 0 ]; then echo "AssertionError: a is zero" >&2; exit 1; fi
if [ "$b" -ge 500 ]; then echo "AssertionError: b is too large" >&2; exit 1; fi
END
expect_report 1 shrink pair.gen 'sh asserts.sh' 800,900 --exec <<'END'
shrunk from 2 choices to 2, keeping 2 of 11 edits
resumed 0 of them from saved states, skipping 0 steps
first message: AssertionError: b is too large
failed: the command exited with 1
  AssertionError: a is zero
example: [0, 0]
tape: 0,0
END

begin_case 'an empty first message is shown as (none)'
cat > quiet.sh <<'END'
read a
if [ "$a" -eq 0 ]; then echo "0 is not allowed" >&2; fi
exit 1
END
expect_report 1 shrink flag.gen 'sh quiet.sh' 1 --exec --edits 1 <<'END'
shrunk from 1 choice to 1, keeping 1 of 1 edit
resumed 0 of them from saved states, skipping 0 steps
stopped early: a higher --edits may shrink it further
first message: (none)
failed: the command exited with 1
  0 is not allowed
example: [0]
tape: 0
END

begin_case "the first message isn't shown if it's the very same"
cat > same.sh <<'END'
# The two messages are the same once they are trimmed.
read a
echo "trying $a" >&2
if [ "$a" -eq 1 ]; then echo "  broken " >&2; else echo "broken" >&2; fi
exit 1
END
expect_report 1 shrink flag.gen 'sh same.sh' 1 --exec --edits 1 <<'END'
shrunk from 1 choice to 1, keeping 1 of 1 edit
resumed 0 of them from saved states, skipping 0 steps
stopped early: a higher --edits may shrink it further
failed: the command exited with 1
  broken
example: [0]
tape: 0
END

begin_case "a failure that doesn't happen again is flaky"
expect_report 1 shrink pair.gen 'test -e seen && exit 0; : > seen; echo lost >&2; exit 1' 8,0 --exec <<'END'
shrunk from 2 choices to 2, keeping 0 of 23 edits
resumed 0 of them from saved states, skipping 0 steps
flaky: it didn't fail this way when it was run again
failed: the command exited with 1
  lost
example: [8, 0]
tape: 8,0
END

begin_case 'a flaky report has the first message too'
cat > fluke.sh <<'END'
# Fails on 0 just once, with no message.
read a
if [ "$a" -eq 1 ]; then echo "1 is not allowed" >&2; exit 1; fi
if [ ! -e seen ]; then : > seen; exit 1; fi
END
expect_report 1 shrink flag.gen 'sh fluke.sh' 1 --exec --edits 1 <<'END'
shrunk from 1 choice to 1, keeping 1 of 1 edit
resumed 0 of them from saved states, skipping 0 steps
stopped early: a higher --edits may shrink it further
flaky: it didn't fail this way when it was run again
first message: 1 is not allowed
failed: the command exited with 1
example: [0]
tape: 0
END
