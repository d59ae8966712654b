// These tests run the real main on a simulated machine, which has the samples and a few more files.
import server/scenarios { run_command, start_command }
import ./tool { printed, refused, with_tool }

const two_check = """
  fn main
    a = item 0
    b = item 1
    call at_least a 1
    call at_least 499 b  # b is small
  fn at_least x y
    assert x >= y
  """

const deep_check = """
  fn main
    n = item 0
    call down n
  fn down n
    if n == 0 goto bottom
    n = n - 1
    call down n
    return
  bottom:
    b = item 1
    q = call divide 1 b
  fn divide a b
    q = a / b
    return q
  """

const mutual_check = """
  fn main
    n = item 0
    call even n
  fn even n
    assert n != 0
    n = n - 1
    call odd n
  fn odd n
    assert n != 0
    n = n - 1
    call even n
  """

const ratio_gen = """
  fn main
    a = draw 9
    emit a
    call ratio a
  fn ratio a
    q = 10 / a
    emit q
  """

const spin_check = """
  fn main
    call spin
  fn spin
  again:
    goto again
  """

const programs: List<(Text, Text)> = [
  ("broken.gen", "fn main\nx = draw 3\nx = 6 / x\nemit x"),
  ("endless.gen", "fn main\nagain:\ngoto again"),
  ("greedy", "fn main\nx = alloc 900000000000"),
  ("picky.check", "fn main\nassume 0 == 1"),
  ("carriage.check", "fn main  # Its lines end with CR.\rassert 0 == 1\r"),
  ("endless.check", "fn main\nagain:\ngoto again"),
  ("range.check", "fn main\na = item 0\nb = item 1\nsum = a + b\nassert sum <= 2000"),
  ("beyond.check", "fn main\na = item 0\nassume a > 1000"),
  ("draws.check", "fn main\na = item 0\nb = draw 9\nassert a != b"),
  ("two.check", two_check),
  ("deep.check", deep_check),
  ("mutual.check", mutual_check),
  ("ratio.gen", ratio_gen),
  ("spin.check", spin_check),
]

test "replay reports each outcome" with scenarios {
  with_tool(programs, () => {
    expect run_command("replay counted.gen zigzag.check 2,5,1,7,0")
      == printed(0, ["passed", "example: [-5, 7]", "tape: 2,5,1,7,0"])
    expect run_command("replay list.gen total.check -", input: "1,1000,1,1000,1,48,0\n")
      == printed(1, [
        "failed: an assertion failed",
        "  total.check:12: assert total == exact  # the total is right",
        "example: [1000, 1000, 48]",
        "tape: 1,1000,1,1000,1,48,0",
      ])
    expect run_command("replay list.gen endless.check 0 --steps 50")
      == printed(1, ["failed: the check didn't end within 50 steps", "example: []", "tape: 0"])
    expect run_command("replay expression.gen calculator.check 2,0,4,0,0")
      == printed(3, ["discarded: an assumption was false", `example: "(4/0)"`, "tape: 2,0,4,0,0"])
    expect run_command("replay endless.gen sort.check empty --steps 50") == printed(3, [
      "discarded: the generator didn't end within 50 steps",
      "example: []",
      "tape: empty",
    ])
    expect run_command("replay broken.gen sort.check 0") == printed(3, [
      "the generator has a bug: a number was divided by zero",
      "  broken.gen:3: x = 6 / x",
      "example: []",
      "tape: 0",
    ])
  })
}

test "a failure in a helper stays with its caller, which is listed" with scenarios {
  with_tool(programs, () => {
    expect run_command("shrink pair.gen two.check 800,900") == printed(1, [
      "shrunk from 2 choices to 2, keeping 6 of 62 edits",
      "resumed 0 of them from saved states, skipping 0 steps",
      "failed: an assertion failed",
      "  two.check:7: assert x >= y",
      "  called from two.check:5: call at_least 499 b  # b is small",
      "example: [1, 500]",
      "tape: 1,500",
    ])
    expect run_command("replay pair.gen two.check 0,0") == printed(1, [
      "failed: an assertion failed",
      "  two.check:7: assert x >= y",
      "  called from two.check:4: call at_least a 1",
      "example: [0, 0]",
      "tape: 0,0",
    ])
  })
}

test "a recursion is folded, so a deep failure shrinks to a shallow one" with scenarios {
  with_tool(programs, () => {
    expect run_command("replay pair.gen deep.check 900,0") == printed(1, [
      "failed: a number was divided by zero",
      "  deep.check:13: q = a / b",
      "  called from deep.check:11: q = call divide 1 b",
      "  called from deep.check:3: call down n",
      "example: [900, 0]",
      "tape: 900,0",
    ])
    expect run_command("shrink pair.gen deep.check 900,0") == printed(1, [
      "shrunk from 2 choices to 2, keeping 1 of 10 edits",
      "resumed 0 of them from saved states, skipping 0 steps",
      "failed: a number was divided by zero",
      "  deep.check:13: q = a / b",
      "  called from deep.check:11: q = call divide 1 b",
      "  called from deep.check:3: call down n",
      "example: [0, 0]",
      "tape: 0,0",
    ])
  })
}

test "mutual recursion is folded too" with scenarios {
  with_tool(programs, () => {
    expect run_command("replay pair.gen mutual.check 4,0") == printed(1, [
      "failed: an assertion failed",
      "  mutual.check:5: assert n != 0",
      "  called from mutual.check:3: call even n",
      "example: [4, 0]",
      "tape: 4,0",
    ])
    expect run_command("replay pair.gen mutual.check 5,0") == printed(1, [
      "failed: an assertion failed",
      "  mutual.check:9: assert n != 0",
      "  called from mutual.check:7: call odd n",
      "  called from mutual.check:3: call even n",
      "example: [5, 0]",
      "tape: 5,0",
    ])
  })
}

test "a generator's bug has callers, and running out of steps has none" with scenarios {
  with_tool(programs, () => {
    expect run_command("replay ratio.gen two.check 0") == printed(3, [
      "the generator has a bug: a number was divided by zero",
      "  ratio.gen:6: q = 10 / a",
      "  called from ratio.gen:4: call ratio a",
      "example: [0]",
      "tape: 0",
    ])
    expect run_command("replay pair.gen spin.check 3,4 --steps 1000") == printed(1, [
      "failed: the check didn't end within 1,000 steps",
      "example: [3, 4]",
      "tape: 3,4",
    ])
  })
}

test "whatever the seed, run shows the caller of the failure that it found" with scenarios {
  with_tool(programs, () => {
    for seed in 1..=30 {
      arguments = "run pair.gen two.check --seed {seed}"
      found = run_command("{arguments} --edits 0").stdout
      caller = found.lines().first_where(line => line.starts_with("  called from "))
        else panic("the failure has a caller")
      example = if caller.contains("at_least a 1") { "[0, 0]" } else { "[1, 500]" }
      expect run_command(arguments).stdout.contains("\n{caller}\nexample: {example}\n")
    }
  })
}

test "a high --steps doesn't let a program use up the memory" with scenarios {
  problem = "a run can't hold more than 20,000,000 values\n  greedy:2: x = alloc 900000000000"
  with_tool(programs, () => {
    expect run_command("replay greedy sort.check empty --steps 1000000000000")
      == printed(3, ["the generator has a bug: {problem}", "example: []", "tape: empty"])
    expect run_command("replay list.gen greedy 0 --steps 1000000000000")
      == printed(1, ["failed: {problem}", "example: []", "tape: 0"])
  })
}

test "--calls lists each choice under its call" with scenarios {
  with_tool(programs, () => {
    expect run_command("replay counted.gen zigzag.check 1,5,1 --calls") == printed(0, [
      "passed",
      "example: [-5]",
      "tape: 1,5,1",
      "calls:",
      "  main",
      "    1 of 100 (line 3)",
      "    signed",
      "      5 of 1000 (line 13)",
      "      1 of 1 (line 14)",
    ])
  })
}

test "--calls lists the calls of the simplest failure" with scenarios {
  arguments = each("run list.gen endless.check", "shrink list.gen endless.check 1,5,0")
  with_tool(programs, () => {
    expect run_command("{arguments} --steps 5000 --calls").stdout
      .ends_with("tape: 0\ncalls:\n  main\n    element\n      0 of 19 (line 9)\n")
  })
}

test "run passes only if something was tested" with scenarios {
  with_tool(programs, () => {
    expect run_command("run counted.gen zigzag.check --seed 1 --runs 20")
      == printed(0, ["seed 1: 20 examples passed"])
    expect run_command("run endless.gen sort.check --seed 1 --runs 2 --steps 50") == printed(3, [
      "seed 1: 0 examples passed, 2 took over 50 steps to generate, so nothing was tested",
    ])
    expect run_command("run list.gen picky.check --seed 1 --runs 2")
      == printed(3, ["seed 1: 0 examples passed, 2 broke an assumption, so nothing was tested"])
    expect run_command("run list.gen zigzag.check --runs 0").exit_code == 2
  })
}

test "run makes 1,000 examples by default, and writes its counts with commas" with scenarios {
  with_tool(programs, () => {
    expect run_command("run pair.gen range.check --seed 5")
      == printed(0, ["seed 5: 1,000 examples passed"])
    expect run_command("run pair.gen beyond.check --seed 5 --runs 1200")
      == printed(3, ["seed 5: 0 examples passed, 1,200 broke an assumption, so nothing was tested"])
  })
}

test "a run that finishes prints its first line once, and then the rest" with scenarios {
  with_tool(programs, () => {
    expect run_command("run counted.gen total.check --seed 1") == printed(1, [
      "seed 1: 2 examples passed",
      "shrunk from 85 choices to 7, keeping 21 of 305 edits",
      "resumed 4 of them from saved states, skipping 705 steps",
      "failed: an assertion failed",
      "  total.check:12: assert total == exact  # the total is right",
      "example: [48, 1000, 1000]",
      "tape: 3,48,0,1000,0,1000,0",
    ])
  })
}

test "run stops at a bug in the generator" with scenarios {
  with_tool(programs, () => {
    result = run_command("run broken.gen zigzag.check")
    expect result.exit_code == 3 and result.stdout.starts_with("seed ")
    expect result.stdout.ends_with("  broken.gen:3: x = 6 / x\nexample: []\ntape: 0\n")
  })
}

test "the seed that run prints repeats it" with scenarios {
  with_tool(programs, () => {
    first = run_command("run list.gen sort.check")
    seed = first.stdout.cut(':').0.trim_prefix("seed ")
    expect first.exit_code == 1 and run_command("run list.gen sort.check --seed {seed}") == first
  })
}

test "the tape that run prints replays what it reported" (seed: u16) with scenarios {
  files = each(
    "list.gen sort.check",
    "counted.gen total.check",
    "expression.gen calculator.check",
    "pair.gen two.check",
  )
  with_tool(programs, () => {
    found = run_command("run {files} --seed {seed}")
    lines = found.stdout.lines()
    expect found.exit_code == 1 and lines[1].starts_with("shrunk from ")
    tape = lines[lines.size - 1].trim_prefix("tape: ")
    expect run_command("replay {files} {tape}") == printed(1, lines[3..])
  })
}

test "shrink simplifies a tape that fails, and says if it stopped early" with scenarios {
  arguments = "shrink list.gen total.check"
  failure = [
    "failed: an assertion failed",
    "  total.check:12: assert total == exact  # the total is right",
  ].join("\n")
  with_tool(programs, () => {
    tape = "1,5,1,48,1,1000,1,1000,0"
    expect run_command("{arguments} {tape}").stdout
      .ends_with("steps\n{failure}\nexample: [48, 1000, 1000]\ntape: 1,48,1,1000,1,1000,0\n")
    expect run_command("{arguments} {tape} --edits 0") == printed(1, [
      "shrunk from 9 choices to 9, keeping 0 of 0 edits",
      "resumed 0 of them from saved states, skipping 0 steps",
      "stopped early: a higher --edits may shrink it further",
      failure,
      "example: [5, 48, 1000, 1000]",
      "tape: {tape}",
    ])
    expect run_command("{arguments} 1,5,0") == printed(0, ["passed", "example: [5]", "tape: 1,5,0"])
  })
}

test "a tape that doesn't fit is refused" with scenarios {
  misfit = "the tape doesn't fit the generator"
  with_tool(programs, () => {
    expect run_command("replay list.gen sort.check 1,5")
      == refused("{misfit}: it has too few choices")
    expect run_command("replay list.gen sort.check 0,5")
      == refused("{misfit}: only 1 of its choices is used")
    expect run_command("replay list.gen sort.check 1,5,0,5")
      == refused("{misfit}: only 3 of its choices are used")
    expect run_command("replay list.gen sort.check empty")
      == refused("{misfit}: it has too few choices")
    expect run_command("replay list.gen sort.check 1,1001,0")
      == refused("{misfit}: choice 2 is 1001, but its limit is 1000")
    expect run_command("replay list.gen sort.check x")
      == refused("expected a tape such as 3,0,12 or empty")
  })
}

test "a tape isn't blamed when the generator runs out of steps partway through it" with scenarios {
  with_tool(programs, () => {
    expect run_command("replay list.gen sort.check 1,5,1,6,0 --steps 20") == refused(
      "the generator used up its 20 steps after 3 of the tape's choices: try a higher --steps"
    )
  })
}

test "whatever --steps is, a tape that fits is replayed or the steps are blamed" with scenarios {
  (generator, tape) =
    each(("list.gen", "1,5,1,6,0"), ("counted.gen", "2,5,1,7,0"), ("expression.gen", "2,0,4,0,0"))
  subcommand = each("replay", "shrink")
  with_tool(programs, () => {
    for steps in 1..80 by 3 {
      result = run_command("{subcommand} {generator} zigzag.check {tape} --steps {steps}")
      expect result.stderr.is_empty() or result.stderr.ends_with("try a higher --steps\n")
    }
  })
}

test "a file that's missing or wrong is refused" with scenarios {
  with_tool(programs, () => {
    expect run_command("replay x sort.check 0") == refused(`"x": no such file or folder`)
    expect run_command("replay sort.check list.gen 0")
      == refused("sort.check:18: only a check can assert")
    expect run_command("run pair.gen draws.check --seed 1")
      == refused("draws.check:3: only a generator can draw")
  })
}

test "a check whose lines end with CR doesn't pass with its assertion unread" with scenarios {
  with_tool(programs, () => {
    expect run_command("run list.gen carriage.check --seed 1")
      == refused("carriage.check:1: a line has to end with LF or CR LF, and not CR alone")
  })
}

test "a reader that goes away ends the tool with 141" with scenarios {
  with_tool(programs, () => {
    process = start_command("replay list.gen sort.check 0")
    process.close_output()
    expect process.wait_for_exit(1m) == 141
  })
}
