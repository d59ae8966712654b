# Notes

## Open questions about the spec
- **What form does bytecode take?** The spec names none. It's read as text, one instruction to a
  line, so that a maintainer can write it without a compiler. There's no binary file format.
- **What is "the same check"?** Here it's the same line of the check file, going wrong in the same
  way. So an `assert` in a helper is one check, whoever calls the helper.
- **What about a program that never ends?** An edited tape can send a generator into an endless
  loop, so each run has a limit on its steps, which the user can change.

## Rules that must always hold
1. The example that I'm shown is one that my generator really makes, and the printed tape replays it.
2. It fails the same check as the failure that was first found, and never some other one.
3. Shrinking never makes things worse: an edit is kept only if its tape is shorter, or equally long
   and smaller.
4. Resuming from a saved state gives exactly the result of a full replay.
5. No generator, check or tape, however wrong, crashes the command or hangs it.
6. I'm never told that my check passed when nothing was tested.
