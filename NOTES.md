# Notes

## Open questions about the spec
None.

## Rules that must always hold
1. The example that I'm shown is one that my generator really makes, and the printed tape replays it,
   with the very callers that I'm shown. With `--exec`, the replay's outcome is up to my command.
2. It fails at the same line, in the same way and from the same callers as the failure that was first
   found. With `--exec`, it fails with the same code or signal and the same label, or both time out.
3. Shrinking never makes things worse: an edit is kept only if its tape is shorter, or equally long
   and smaller.
4. Resuming from a saved state gives exactly the result of a full replay.
5. No generator, check or tape, however wrong, crashes the command or hangs it.
6. I'm never told that my check passed when nothing was tested.
7. Once shrinking has begun, I already have the seed.
8. Unless it's marked flaky, the shrunk example that I'm shown has failed the first failure's check in
   two separate runs of my command.
9. A command that couldn't be run, or didn't end, never counts as a pass.
10. No command, whatever it reads, writes or starts, crashes whittle or keeps it waiting much past the
    timeout.
11. Without `--exec`, nothing is started.
12. A remembered answer is only ever used for the very example that it was given for.
13. A command that always answers the same way for an example gets exactly the report that it would get
    if nothing were remembered.
14. After a shrink with `--exec`, I always see the first failure's message.

## Other rules that a user would notice
- Bytecode is text, one instruction to a line. There's no binary file format.
- An instruction costs one step, and a false `assume` or `assert` one more. A call also costs one for
  each of the function's variables and different constants, and `alloc` one for each cell. The
  constants always include 0, and a function that ignores a call's result has one more variable.
- The values that a run holds are its cells, its items, its choices, and the variables and constants
  of each call that's still running or that made a choice. The generator and the check are counted
  apart. Going over the limit is a fault at that line, and can't happen with the default `--steps`.
- The limit of 20,000,000 values is fixed, whatever `--steps` is. No option changes it.
- Saved states stop being added once they hold that many values too. Later edits resume from the last.
- Running out of steps is one and the same failure, with no line and no callers.
- A generator that runs out of steps has its example discarded. Discarded examples count toward
  `--runs`, and the report says how many there were. `run` still exits with 0 if the others passed.
- Any other fault in the generator stops a search, and is reported without being shrunk. While
  shrinking, an edit that causes one, or fails a different check, is dropped without a word.
- While shrinking, a choice that's over its draw's limit is lowered to it, and a tape that ends early
  goes on with zeros. The tape that's compared and printed has the choices that were really made.
- A tape on the command line has to fit its generator exactly. One with no choices is written `empty`.
- A tape doesn't record `--steps`. If the generator runs out of steps before the tape's end, the tape is
  refused with a message that says so.
- Draws are even, except in every second run. There, a quarter of those with a limit of 256 or more
  are small, at or just under the limit, or at or just under an earlier choice.
- If `run` can't write its first line, it exits with 2 and doesn't shrink. Signals aren't handled, so a
  shrink that's stopped leaves just that line.
- If the reader of the output has gone, the exit code is 141, as it may be for `run ... | head -1`.
- If `--edits` runs out, the simplest failure so far is reported, with a line that says so.
- A generator or a check of over 16,000,000 bytes is refused, and so is a tape of over 400,000,000.
- Lines end with LF or CR LF. A file with a CR anywhere else, even in a comment, is refused.
- `--calls` shows only the first 100 characters of a function's name.
- An instruction's word, such as `size` or `call`, can't be a variable. `show` and `_` can.
- A tape that doesn't fit is refused before the command is run.
- A command's lines end with LF, and the last needs none. Blank and trimmed go by ASCII spaces, tabs,
  CRs and form feeds. The cut at 200 bytes leaves out a character that it would split.
- A label is compared byte for byte, with any space at its end. Only 0 to 9 are digits.
- A message is only shown for a failure, or a command that couldn't be run. Bytes that aren't UTF-8 are
  shown as U+FFFD.
- For `first message:`, messages are compared once they're trimmed and cut, but before any bytes are
  replaced for showing. So the two may look the same.
- If `sh` itself can't be started, that's a command that couldn't be run. If the last run after
  shrinking can't be run, the example is marked flaky.
- A signal is one that killed the shell. If the shell outlives a program that's killed, it exits with
  128 plus the signal, which is an exit code like any other.
- The command runs in the background, so one that reads the terminal is stopped, and times out.
- An item that isn't a byte is only a bug with `--exec`, and in an example that the generator finished.
- With `--exec`, only `--edits` limits a shrink's total time. Each new example that hangs costs a whole
  `--timeout`.
- If the command can't be run at any point of `run`'s search, no seed is printed.
- From the first failure on, each pass, discard and failure is remembered by its example's items, and is
  used in place of a run. That edit still counts as tried. A command that couldn't be run gave no answer.
- The last run after shrinking is always real, and its message isn't shown.
- The search runs the command on each of its examples, and only its failure is remembered. Nothing is
  written to disk.
