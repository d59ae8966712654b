# Reviews

## 2027-01-07, of d122373
One bug, which is about time. I found no wrong report, lost answer or crash.

### Bug: with `--exec`, a long example that begins with 1 takes minutes to shrink, in place of seconds
This generator makes a version number and then a list of digits. The command fails on more than 1,024 items.

    # version.gen
    fn main
      emit 1
    again:
      more = draw 1000
      if more == 0 goto done
      x = draw 9
      emit x
      goto again
    done:

    whittle run version.gen '[ $(wc -l) -le 1024 ]' --exec --seed 1

**The right answer** is the report in about 11 seconds. That's what it takes with `emit 2` in place of
`emit 1`, which the command can't tell apart. The ticket remembers answers in order to save time.

**What it did:** it gave the right report after 765 seconds. That's over five times as long as it took
before answers were remembered, and nearly all of it is whittle's own work.

| Build | First item | Edits | Runs of the command | Time |
|-|-|-|-|-|
| d122373 | 2 | 42,091 | 2,083 | 11 s |
| d122373 | 1 | 42,091 | about as many | **765 s** |
| 45b49cb, which remembers nothing | 1 | 42,091 | 42,093 | 139 s |

With 2048 in place of 1024, those took 26 s, over 580 s (when I stopped it) and 293 s.

The failure itself needn't begin with 1. Replace `emit 1` by `v = draw 9` and `emit v`, and run this:

    whittle shrink version.gen 'read v; [ $v != 2 ] || [ $(wc -l) -lt 1024 ]' \
      2,$(yes 1,5 | head -n 1074 | paste -sd , -),0 --exec

It takes about 110 s for just 4,136 runs of the command. With a bytecode check, the same edits take 0.9 s.

### For the owner to decide
I saw each of these. README.md or NOTES.md allows them, but they could hurt.
- **One bug can shrink to another, without a word.** With README's pair.gen and the tape `800,900`, a
  command that says "AssertionError: b is too large" ends as `[0, 0]` and "AssertionError: a is zero".
  Messages like those are what a failed `assert` in Python gives. Should the report say when the first
  message was different?
- **One lucky pass is now final.** A command that fails on every number, but passes the first time that
  it's given 0, shrinks 900 to `[1]`, with no `flaky:` line. Before answers were remembered it reached `[0]`.
- **Time that whittle spends suspended counts against the command.** I stopped whittle for 6 s, as Ctrl-Z
  would, while a command that passes in 0.5 s was waiting for an 800 KB example. The search ended with "the
  command didn't end within 5,000 ms" and exit code 1, though it was marked flaky. Small examples were fine.
- **`run` exits with 0 when the generator nearly always hangs:** "7 examples passed, 993 took over 1,000
  steps to generate". A script that only reads the exit code won't notice.
- **Some numbers don't shrink at all.** For a check that fails on multiples of 10 from 1,000 up,
  987654320 stays as it is.
- **A command that leaves a process behind** gets it killed, as README.md says. But whittle's standard
  error then has a line from the library, "Exec: a child started with group: :tree exited, ...".

### What else I tried
- All 22 of the given cases pass. On 60 seeded searches, 50 of which shrank a failure, the builds with and
  without remembered answers printed the same. Those had five generators, `--edits` from 0 to 300, and a
  steady command that passes, discards, fails in several ways or can't be run.
- Commands that are 100 KB long, aren't UTF-8, have a syntax error, write colors or CRs, die of signals,
  stop or kill their parent, or leave behind 1,500 processes or one of 6 GB. Also whittle as its own command.
- 20,000 runs of a command in one search, closed standard streams, and SIGCHLD ignored.
- A generator from a pipe, through a link and with a byte-order mark, a tape piped from one whittle to
  another, malformed tapes, and the lowest seed.
- 15,000 edits of a 65,536-byte block, none of which could be kept, took 51 MB.
