# Reviews

## 2027-01-07, second review, of be46a85
The code is the same as in the review below, whose bug is still open. This one looked mostly at how far and
how fast different shapes of generator shrink. It found two bugs, and no false report or crash.

### Bug 1: a long list whose sum is too large takes minutes, and is hardly shrunk
The check fails when a total no longer fits in 16 bits. The generator is written as README.md advises.

    # numbers.gen                  # sum.check
    fn main                        fn main
      n = draw 100000                n = size
    again:                         again:
      if n == 0 goto done            if i == n goto done
      call number                    x = item i
      n = n - 1                      s = s + x
      goto again                     i = i + 1
    done:                            goto again
    fn number                      done:
      x = draw 1000                  assert s < 65536
      emit x

    whittle run numbers.gen sum.check --seed 1

**The right answer** is 66 items, `[536, 1000, ..., 1000]`, in under a second. That's what it gives for this
very list cut to its first 60,000 items, and for seeds 2, 4, 5 and 9. SPEC.md asks for small examples.

**What it did:** after **247 s** it printed **65,550 items**, all ones or zeros, and "stopped early". The first
failure had 70,292. The other five seeds up to 10 also begin with over 65,536 items, and I stopped each at 20 s.

It happens at smaller sizes too, and a higher `--edits` helps little. With `draw 10000` and `s < 5000`, five
items would do. Seed 1 leaves 4,001 after 16 s, and 1,770 after 47 s with `--edits 1000000`.

### Bug 2: a fixed number of records takes minutes to shrink, if each has more than six choices

    # records.gen                  # small.check
    fn main                        fn main
    again:                           n = size
      call record                  again:
      i = i + 1                      if i == n goto done
      if i < 30000 goto again        x = item i
    fn record                        assert x < 900
    again:                           i = i + 1
      x = draw 1000                  goto again
      emit x                       done:
      i = i + 1
      if i < 8 goto again

    whittle run records.gen small.check --seed 1

**The right answer** is the report in about a second. That's what it takes with 60,000 records of 4, which
make the same examples from the same tapes, and shrink to the same tape.

**What it did:** it printed that tape after **313 s**, and advised a higher `--edits`.

| Records | Choices in each | Edits kept | Edits tried | Time |
|-|-|-|-|-|
| 60,000 | 4 | 36 | 235 | 1.2 s |
| 30,000 | 8 | 36 | 100,000 | **313 s** |
| 10,000 | 6 | 24 | 187 | 0.2 s |
| 10,000 | 7 | 25 | 80,192 | **49 s** |

### For the owner to decide
I saw each of these. README.md or NOTES.md allows them, or says nothing, but they could hurt.
- **A square matrix usually doesn't get smaller.** The generator does `n = draw 40`, and then makes n rows of n
  cells, with a call for each row and for each cell's `draw 1000`. With small.check above, the tape `1,900`
  fails. But seed 1 ends with all its 784 items, and doesn't say "stopped early". Of seeds 1 to 100, 73 ended
  with 100 items or more. README.md says that a simpler failure may exist. Is that enough for so common a shape?
- **When a program aborts, the shell's word replaces its message.** A C program prints "too small: 0" or "too
  large: 900", worded as README.md advises, and calls `abort()`. Where `sh` is dash, the command `./two` has
  the message "Aborted" for both. So with pair.gen, `800,900` shrinks to the other bug, `[0, 0]`. A failed C
  `assert` loses its message too. `exec ./two` gives `[1, 500]` and "too large: 500". Should README.md say so?
- **A script that isn't there is reported as a failing example.** `'sh nosuch.sh'` and `'python3 nosuch.py'`
  exit with 2, so whittle shrinks the example and exits with 1. The message does name the file.
- **The command doesn't get whittle's other open files,** such as `3>log`, or the `/dev/fd/63` of bash's
  `<(...)`. A command that uses one fails, and that's reported as the example's failure.

### What else I tried
- 16 styles of generator with five checks and 12 seeds each: lengths drawn ahead, grids, parallel and nested
  lists, rejected draws, shuffles and trees. Apart from the square, and a list for which 0 means the longest,
  each failure that was found ended at or near its shortest.
- The sample checks on lists of up to 244,493 choices, a check that hangs, and `--calls` after a shrink.
- Odd numbers, characters, names and comments in bytecode, arithmetic at the ends of 64 bits, odd spellings of
  a tape, and very large options.
- With `--exec`: what the command inherits (variables, limits and signals), `/dev/stdin`, an empty command, and
  unread input and timeouts with only 40 open files. Also Ctrl-C, SIGTERM, `nohup` and eight whittles at once.
- Output to a full disk.

## 2027-01-07, of d122373
One bug, which is about time. I found no wrong report, lost answer or crash.

### Bug: with `--exec`, a long example that begins with 1 takes minutes to shrink, in place of seconds
This generator makes a version number and then a list of digits. The command fails on more than 1,024 items.

    # version.gen
    fn main
      emit 1
    again:
      more = draw 1000
      if more == 0 goto done
      x = draw 9
      emit x
      goto again
    done:

    whittle run version.gen '[ $(wc -l) -le 1024 ]' --exec --seed 1

**The right answer** is the report in about 11 seconds. That's what it takes with `emit 2` in place of
`emit 1`, which the command can't tell apart. The ticket remembers answers in order to save time.

**What it did:** it gave the right report after 765 seconds. That's over five times as long as it took
before answers were remembered, and nearly all of it is whittle's own work.

| Build | First item | Edits | Runs of the command | Time |
|-|-|-|-|-|
| d122373 | 2 | 42,091 | 2,083 | 11 s |
| d122373 | 1 | 42,091 | about as many | **765 s** |
| 45b49cb, which remembers nothing | 1 | 42,091 | 42,093 | 139 s |

With 2048 in place of 1024, those took 26 s, over 580 s (when I stopped it) and 293 s.

The failure itself needn't begin with 1. Replace `emit 1` by `v = draw 9` and `emit v`, and run this:

    whittle shrink version.gen 'read v; [ $v != 2 ] || [ $(wc -l) -lt 1024 ]' \
      2,$(yes 1,5 | head -n 1074 | paste -sd , -),0 --exec

It takes about 110 s for just 4,136 runs of the command. With a bytecode check, the same edits take 0.9 s.

### For the owner to decide
I saw each of these. README.md or NOTES.md allows them, but they could hurt.
- **One bug can shrink to another, without a word.** With README's pair.gen and the tape `800,900`, a
  command that says "AssertionError: b is too large" ends as `[0, 0]` and "AssertionError: a is zero".
  Messages like those are what a failed `assert` in Python gives. Should the report say when the first
  message was different?
- **One lucky pass is now final.** A command that fails on every number, but passes the first time that
  it's given 0, shrinks 900 to `[1]`, with no `flaky:` line. Before answers were remembered it reached `[0]`.
- **Time that whittle spends suspended counts against the command.** I stopped whittle for 6 s, as Ctrl-Z
  would, while a command that passes in 0.5 s was waiting for an 800 KB example. The search ended with "the
  command didn't end within 5,000 ms" and exit code 1, though it was marked flaky. Small examples were fine.
- **`run` exits with 0 when the generator nearly always hangs:** "7 examples passed, 993 took over 1,000
  steps to generate". A script that only reads the exit code won't notice.
- **Some numbers don't shrink at all.** For a check that fails on multiples of 10 from 1,000 up,
  987654320 stays as it is.
- **A command that leaves a process behind** gets it killed, as README.md says. But whittle's standard
  error then has a line from the library, "Exec: a child started with group: :tree exited, ...".

### What else I tried
- All 22 of the given cases pass. On 60 seeded searches, 50 of which shrank a failure, the builds with and
  without remembered answers printed the same. Those had five generators, `--edits` from 0 to 300, and a
  steady command that passes, discards, fails in several ways or can't be run.
- Commands that are 100 KB long, aren't UTF-8, have a syntax error, write colors or CRs, die of signals,
  stop or kill their parent, or leave behind 1,500 processes or one of 6 GB. Also whittle as its own command.
- 20,000 runs of a command in one search, closed standard streams, and SIGCHLD ignored.
- A generator from a pipe, through a link and with a byte-order mark, a tape piped from one whittle to
  another, malformed tapes, and the lowest seed.
- 15,000 edits of a 65,536-byte block, none of which could be kept, took 51 MB.
