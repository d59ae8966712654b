# whittle

Whittle finds a small example that makes your code fail, so that you don't have to study a huge one. It
tries random examples until one fails, and then *shrinks* it, which means making it simpler for as long
as it still fails in the same way.

You give it two things:
- A **generator** is a short program that makes an example, which is a list of numbers, from random
  choices. You write it in whittle's own small language, which is called *bytecode* below.
- A **check** reads an example, and passes or fails it. It's either bytecode too, or a shell command
  that runs your real program.

The choices that made an example are its **tape**. Whittle shrinks an example by editing its tape and
running the generator again, so you write no shrinking code. It's proved that the result is an example
that your generator really makes, and that it fails as the first one did. How small it gets is only
tested. "What's proved, and what isn't" has the details.

## Finding a small failure
Run these two commands in this folder. The generator makes lists of up to 100 numbers, and the check
tests a running total that has a bug: it wraps around at 2,048.

    $ stet build -o out/whittle
    $ out/whittle run samples/counted.gen samples/total.check --seed 1
    seed 1: 2 examples passed
    shrunk from 85 choices to 7, keeping 21 of 305 edits
    resumed 4 of them from saved states, skipping 705 steps
    failed: an assertion failed
      samples/total.check:12: assert total == exact  # the total is right
    example: [48, 1000, 1000]
    tape: 3,48,0,1000,0,1000,0

The third example failed, and whittle shrank it to three numbers that add up to just 2,048. The report
shows the line of the check that failed, the example, and a tape that replays it. The line that begins
"resumed" says how much work was saved by trying edits from a saved state of the generator.

| Subcommand | What it does |
|-|-|
| `run GENERATOR CHECK` | Tries `--runs` random examples (1,000), and shrinks the first failure. `--seed` repeats a search. |
| `shrink GENERATOR CHECK TAPE` | Shrinks a tape that fails. |
| `replay GENERATOR CHECK TAPE` | Runs a tape as it is. |

A TAPE of `-` is read from standard input. `--steps` limits each run of the generator and of the check
(10,000,000), and `--edits` limits the edits that are tried (100,000). `--calls` shows who made each
choice:

    $ out/whittle replay samples/counted.gen samples/zigzag.check 1,5,1 --calls
    passed
    example: [-5]
    tape: 1,5,1
    calls:
      main
        1 of 100 (line 3)
        signed
          5 of 1000 (line 13)
          1 of 1 (line 14)

`run` writes its first line, which has the seed, before it begins to shrink. If you stop a long shrink,
the same `--seed` with a low `--edits` gets the failure back quickly.

The exit code is 0 if the check passed, and 1 if it failed. It's 2 for a wrong option, file or tape,
and 3 if the generator has a bug or nothing was tested.

## Writing a generator or a check
A generator draws choices and emits items, and a check reads those items and asserts things. Each is a
file of functions that starts at `main`, with one instruction to a line and comments after `#`.

    # pair.gen                 # pair.check
    fn main                    fn main
      call number                a = item 0
      call number                b = item 1
    fn number                    sum = a + b
      x = draw 1000              assert sum < 1500
      emit x

That shrinks to `[500, 1000]`. Values are 64-bit signed integers. An operand is a variable, a decimal
number or an ASCII character such as `'+'`. Each call has its own variables, which start at 0.

| Line | Meaning |
|-|-|
| `fn name a b` | Begins a function, with its parameters. |
| `x = a` | Copies a value. |
| `x = a + b` | Also `- * / % & \| ^ << >>`. Division rounds toward 0, and `>>` keeps the sign. |
| `label:`, `goto label` | Jumps within a function. |
| `if a < b goto label` | Also `== != <= > >=`. |
| `x = call name a b`, `call name a b` | Calls a function. |
| `return a`, `return` | Returns a value, or 0. So does the end of a function. |
| `x = draw a` | Takes a choice from 0 to `a`. Only in a generator. |
| `emit a` | Adds an item to the example. Only in a generator. |
| `x = size`, `x = item a` | Reads the example's size, or an item counted from 0. |
| `x = alloc a` | Adds `a` cells of zeros to this program's memory, and gives the first one's address. |
| `x = load a`, `store a b` | Reads or writes the cell at address `a`. |
| `assume a < b` | Discards the example unless the comparison holds. |
| `assert a < b` | Fails unless the comparison holds. Only in a check. |
| `show text` | Prints examples as characters. Only in a generator. |

A check also fails if it overflows, divides by zero, shifts by less than 0 or more than 63, uses an
item or a cell that isn't there, allocates a negative size, holds more than 20,000,000 values, or
runs out of steps.

Generators shrink best if 0 is the simplest choice at each draw, and each part of the example is made
by a call of its own. The result is the simplest that the edits reach, and a simpler one may exist.
For example, a large number that only fails as a multiple of 10 may stay large.

## Which failure you're shown
Shrinking keeps to the failure that was first found: the same line, going wrong in the same way, with
the same callers. They're listed under the failing line, innermost first, for a generator's bug too:

    failed: an assertion failed
      two.check:7: assert x >= y
      called from two.check:5: call at_least 499 b  # b is small

To find the callers, start at `main`. Note the line that this function's innermost running call has
reached, and go on likewise with the function that's called there, until you come to the failing line.
So recursion is folded, no function counts twice, and a deep failure can shrink to a shallow one. A
failure in `main` itself has no callers.

## Checking a real program
With `--exec`, CHECK is a command line. `sh -c` runs it afresh, in your folder and with your
environment, to judge an example that the generator finishes. This one's sort drops duplicates:

    $ out/whittle run samples/list.gen 'sh samples/sort.sh' --exec --seed 1
    seed 1: 1 example passed
    shrunk from 41 choices to 5, keeping 8 of 81 edits
    resumed 4 of them from saved states, skipping 600 steps
    first message: numbers were lost: 20 went in, and 18 came out
    failed: the command exited with 1
      numbers were lost: 2 went in, and 1 came out
    example: [0, 0]
    tape: 1,0,1,0,0

The example is its standard input, which it needn't read: each item in decimal, and then a newline.
Under `show text` each item is one byte, and one outside 0 to 255 is a generator's bug. Its standard
output is ignored. Its *message* is the last line of its standard error that isn't blank, trimmed and
then cut to 200 bytes.

| If the command | Then |
|-|-|
| exits with 0 | The example passes. |
| exits with 77 | It's discarded, as by a false `assume`. |
| exits with 126 or 127 | It couldn't be run, and whittle exits with 2. While shrinking, that edit is dropped. |
| exits with any other code, or is killed by a signal | It fails, and the message is shown. |
| takes over `--timeout` milliseconds (5,000) | It's killed, and fails with no message. |

Once it ends or is killed, so is whatever it started. The exceptions are a process that whittle may not
signal, as under `sudo`, and what's left by a command that sends SIGKILL to its own parent. Each new
example that hangs takes the whole timeout, so keep that low if some do.

From the first failure on, whittle remembers each pass, discard and failure, with its message. An edit
that makes the same items in the same order gets that answer without a run, and still counts as tried.
So the sample above runs its command 13 times for its 81 edits. An example is tried afresh if the command
couldn't be run on it. The search runs every example, repeats included, and nothing is kept on disk.

After shrinking, the command is really run once more on the result. Unless it fails the same check, the
report says `flaky: it didn't fail this way when it was run again`. Two runs can't rule out a flaky
command.

### Wording a message
Two failures are the same check if both timed out, or if they have the same code or signal and the same
*label*: the message up to its first colon or digit. So "too large: 900" may shrink to "too large: 500",
but not to "too small: 0".

**Write fixed words that name the bug, then a colon, and then whatever varies.** Make that the last
line. The rule can go wrong both ways:
- **Different bugs can share a label,** and one may then shrink to the other. "error: too large" and
  "error: too small" do, as do "test 1 failed" and "test 2 failed", any two `AssertionError: ...`, and
  any two messages that are empty or begin with a digit. So do two that end with the same closing line,
  such as a runtime's hint about backtraces. Give those their own words or exit codes.
- **One bug can have several labels,** and then it shrinks less. "can't parse abc" differs from "can't
  parse a", and "sum is -5" from "sum is 5". Write "can't parse: abc" and "wrong sum: -5".

So that you always hear of the bug that was found, a shrink's report has a `first message:` line if the
first failure's message differs by any byte from the one that's shown. An empty one is shown as `(none)`.
Two bugs with the very same message still look alike.

### Things to watch for
- **A shell may replace a crashed program's message with its own,** such as "Aborted", and then all such
  crashes look alike. To avoid that, write the command as `exec ./program`.
- A mistyped script, as in `sh nosuch.sh`, may exit with 2, and is then reported as a failing example.
- The command doesn't get whittle's other open files, such as one from `3>log`.
- A command that leaves a process behind may cause a line on standard error that begins
  "Exec: a child started".
- Time that whittle spends suspended, as after Ctrl-Z, counts toward the command's timeout.
- One lucky pass of a flaky command is remembered for the rest of that shrink.

## Samples
Each sample check but one has a bug, which `whittle run` finds.

| Generator | Check | Simplest failure |
|-|-|-|
| samples/list.gen | samples/sort.check | `[1, 1, 1, 1, 0]` |
| samples/counted.gen | samples/total.check | `[48, 1000, 1000]` |
| samples/expression.gen | samples/calculator.check | `"(0/(0+0))"` |
| samples/counted.gen | samples/zigzag.check | none, since it passes |
| samples/list.gen | `'sh samples/sort.sh' --exec` | `[0, 0]` |

## What's proved, and what isn't
### Proved with a bytecode check
These hold for every generator, check, tape and option, as long as the computer's memory lasts.
- **The example is real.** Any example that's shown is the one that the generator makes from the tape
  beside it, with no choice over its draw's limit, and the outcome is the one that the check gives it.
- **The tape replays it.** With the same `--steps`, the tape that a search or a shrink prints gives that
  very result again. A list of choices that you give is run exactly as it is, or refused.
- **It's the same failure.** The shrunk example fails as the first one did: at the same line of the
  check, in the same way, and with the same callers, as "Which failure you're shown" defines them.
- **The seed comes first.** `run` writes and flushes its first line before it begins to shrink. That
  the line has the seed, and outlasts a kill, is only tested.
- **Shrinking never makes things worse.** An edit is kept only if its tape is shorter, or equally long
  and smaller at the first difference. One that isn't kept leaves the best failure as it was.
- **Resuming from a saved state gives exactly the result of a full replay.** It's only cut short if it
  needs more choices than the best tape has, and so couldn't be kept.
- **No good edit is dropped.** An edit that's tried is kept if its full replay makes a simpler tape and
  fails the same check.
- **A pass means that something was tested.** An example passes only if the generator finished it and
  the check ran to its end. Apart from help, whittle never exits with 0 unless the check passes on some
  real example.
- **A search's counts are right.** It stops early only at a failure or a generator's bug, and never counts
  that bug as a discard. `run` succeeds just when an example passed and it found neither.
- **Nothing crashes it,** from reading the files to wording the report. That rests on what's proved of
  the assembler: every register is in its frame, every jump stays in its function, every call has its
  arguments, and every function ends with a return.
- **It ends.** Assembling, each run, a search and a shrink all come to an end. That isn't a limit on
  time: each of `--runs` and `--edits` may take `--steps` steps of the generator and of the check.
- **A generator and a check each hold at most 20,000,000 values,** however high `--steps` is. That counts
  cells, variables outside `main`, and the generator's items and choices. It doesn't limit whittle's own
  memory, such as its saved states or a command's remembered answers.

### Proved with `--exec`
These hold whatever the command answers. Its answers may differ from run to run, so a tape is only
proved to replay the example, and not the outcome.
- **The example is real,** and a pass or a failure that's shown is from a run of the command on that
  very example. How an example is written to the command's input is only tested.
- **A remembered answer is only used for the very example that it was given for,** with the code or
  signal and the message that it had.
- **An edit only runs the command if its example has no answer yet.** The first failure's answer is
  remembered, and so is each later one. None is changed or forgotten, and nothing is remembered of a
  command that couldn't be run.
- **It's the same failure,** with the same code or signal and the same label, or a timeout again.
- **A shrink's report has the first failure's message** somewhere in its text. Where the `first message:`
  line goes, when it's left out, its `(none)`, and how a message's bytes are shown are only tested.
- **Unless it's flaky, it has failed twice:** in the run that's shown, and in a separate one after
  shrinking. Printing the `flaky:` line is only tested.
- **An example only passes if the command exited with 0,** without being killed by whittle. A search
  counts just those runs as passes, and gives no count at all if the command couldn't be run.
- **No good edit is dropped.** An edit that's tried is kept if its full replay makes a simpler tape, and
  the command's answer for that example, new or remembered, is the same failure.
- The seed comes first, shrinking never makes things worse and nothing crashes whittle, all as above.
- Without `--exec`, no program is started.

These proofs take the machine as the meaning of a program. They don't say that an instruction does
what the table above says, or that a fault or a caller names the right line. Nor do they say how long
anything takes.

### Checked as it runs
Whittle checks that a file within the limit on size has fewer than 2^32 instructions, registers and
arguments. That's the one exception to "nothing crashes it".

### Only tested
- The assembler, the machine, a fault's line and callers, and the record of calls agree with a plain
  interpreter of the source, on random programs and at the limits on steps and values. Damaged programs
  are refused, or agree too.
- Edits really are resumed, and don't just start again. The saved states, and the record of calls that
  have returned, count toward a limit on values.
- The edits reach a small example, and do so quickly. The proofs would allow a shrink that changed
  nothing. The tests have the samples above, large numbers that are tied together, lists in several
  styles, long lists with too large a sum, squares, cubes and triangles, and long examples of a fixed
  number of items or records.
- With `--exec`, whittle stops waiting at the timeout, so a search or a shrink ends. The command and all
  that it started are killed. A timeout or a signal that's reported is one that really happened.
- The command gets your environment, and its message is found in any amount of output.
- Remembering answers doesn't change the report of a command that always answers the same way: it gets
  the same search, edits and result as a sample check that judges alike. An edit that's answered from
  memory counts as tried, and a remembered example takes little memory and is found quickly.
- Reports are worded as shown here, and the exit codes other than 0 are right.
- A tape that fits is accepted. Text that isn't a tape is refused, and so is a file or a tape that's too
  large.

## Time and memory
On one core, a tape of 1.4 million choices, about the most that the default steps allow for
samples/list.gen, shrinks to five choices in about 10 seconds and 250 MB. The largest runs and inputs
that were tried at the limits took up to 2.6 GB.

With `--exec`, an example is remembered as the changes to the tape that made it, and is generated again
when it may have come up. So the memory grows with the edits, but slowly: 100,000 edits of a block of
65,536 bytes took 76 MB in all, and 500 edits of 1.4 million choices took about 700 MB.

## Working on whittle
`stet prove --thorough` checks the proofs, and `stet test --thorough --scripts` runs every test.

Start reading at src/main.stet, and then src/property.stet, which says what a run is and which files
make one. In a shrink, src/editor.stet proposes the edits, and src/shrinker.stet decides which are kept.
Each script in test/ begins by saying which cases belong in it, and they all use test/helpers.sh.
