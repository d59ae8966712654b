# Notes

## Rules that must always hold
1. The example that I'm shown is one that my generator really makes, and the printed tape replays it,
   with the very callers that I'm shown. With `--exec`, the replay's outcome is up to my command.
2. It fails at the same line, in the same way and from the same callers as the failure that was first
   found. With `--exec`, it fails with the same code or signal and the same label, or both time out.
   Unless it's marked flaky, it has done so in two separate runs of my command.
3. Shrinking never makes things worse: an edit is kept only if its tape is shorter, or equally long
   and smaller.
4. Resuming from a saved state gives exactly the result of a full replay.
5. No generator, check or tape, however wrong, crashes whittle or hangs it. No command, whatever it
   reads, writes or starts, crashes whittle or keeps it waiting much past the timeout.
6. I'm never told that my check passed when nothing was tested. A command that couldn't be run, or
   didn't end, never counts as a pass.
7. Once shrinking has begun, I already have the seed.
8. Without `--exec`, nothing is started.
9. A remembered answer is only ever used for the very example that it was given for. So a command that
   always answers the same way gets exactly the report that it would get if nothing were remembered.
10. After a shrink with `--exec`, I always see the first failure's message.

## Other rules that a user would notice
These are the ones that neither SPEC.md nor README.md gives.

### Files and tapes
- A generator or a check of over 16,000,000 bytes is refused, and so is a tape of over 400,000,000.
- Lines end with LF or CR LF. A file with a CR anywhere else, even in a comment, is refused.
- An instruction's word, such as `size` or `call`, can't be a variable. `show` and `_` can.
- A tape with no choices is written `empty`.
- A tape that doesn't fit its generator exactly is refused before any command is run. A tape doesn't
  record `--steps`, so if the generator runs out of steps before the tape's end, the message says so.

### Steps and values
- An instruction costs one step, and a false `assume` or `assert` one more. A call also costs one for
  each of the function's variables and different constants, and `alloc` one for each cell. The
  constants always include 0, and a function that ignores a call's result has one more variable.
- A check that runs out of steps has one and the same failure, with no line and no callers. A generator
  that does has its example discarded.
- The limit on values counts the variables and constants of each call that's still running or that made
  a choice. Going over it is a fault at that line, and can't happen with the default `--steps`.
- Saved states stop being added once they hold that many values too. Later edits resume from the last.

### Searching and shrinking
- Draws are even, except in every second run. There, a quarter of those with a limit of 256 or more
  are small, at or just under the limit, or at or just under an earlier choice.
- Discarded examples count toward `--runs`, and the report says how many there were.
- A generator's bug is reported without being shrunk. While shrinking, an edit that runs into one, or
  fails a different check, is dropped without a word.
- While shrinking, a choice that's over its draw's limit is lowered to it, and a tape that ends early
  goes on with zeros. The tape that's compared and printed has the choices that were really made.
- If `--edits` runs out, the simplest failure so far is reported, with a line that says so. Nothing else
  limits a shrink's total time.

### Output
- If `run` can't write its first line, it exits with 2 and doesn't shrink. Signals aren't handled, so a
  shrink that's stopped leaves just that line.
- If the reader of the output has gone, the exit code is 141, as it may be for `run ... | head -1`.
- `--calls` shows only the first 100 characters of a function's name.

### With `--exec`
- A command's lines end with LF, and the last needs none. Blank and trimmed go by ASCII spaces, tabs,
  CRs and form feeds. The cut at 200 bytes leaves out a character that it would split.
- A label is compared byte for byte, with any space at its end. Only 0 to 9 are digits.
- A message is only shown for a failure, or a command that couldn't be run. Bytes that aren't UTF-8 are
  shown as U+FFFD. Messages are compared before that, so `first message:` may look like the other one.
- If `sh` itself can't be started, that's a command that couldn't be run. One of those at any point of
  `run`'s search means that no seed is printed. In the last run after shrinking, it means `flaky:`.
- The message of that last run isn't shown.
- A signal is one that killed the shell. If the shell outlives a program that's killed, it exits with
  128 plus the signal, which is an exit code like any other.
- The command runs in the background, so one that reads the terminal is stopped, and times out.
- An item that isn't a byte is only a bug in an example that the generator finished.
