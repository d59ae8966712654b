// Runs the real main with --exec on a simulated machine. test/exec*.sh have the real shell.
import exec { Exec, Script }
import io
import server/scenarios { run_command }
import ./assembler
import ./helpers { sample }
import ./machine { Machine, max_space }
import ./tool { printed, refused, with_tool }

with scenarios

const generators: List<(Text, Text)> = [
  ("text.gen", "show text\nfn main\nemit 'h'\nc = draw 300\nc = c - 1\nemit c"),
  ("tenth.gen", "fn main\na = draw 1000\na = a / 100\nemit a"),
  ("coin.gen", "fn main\na = draw 1\nemit a"),
]

// Stands in for `sh -c NAME`, and judges its input by the sample check of that name. Each fault has
// a label of its own, in which digits are written as letters.
fn judge_by_sample() -> u8 {
  name = "{Env.args()[1]}"
  input = io.read_stdin()
  var example: List<Int> = if name == "calculator.check" {
    input.map(Int)
  } else {
    input.utf8_lossy().lines().map(line => line.to_int() else panic("each line is a number"))
  }

  program = assembler.assemble(sample(name), :check)
  var check = Machine(program, 100_000, max_space)
  match check.run(program, edit example) {
    :ended(:returned) => 0
    :ended(:discarded) => 77
    :ended(:fault(problem, line)) => {
      place = "{problem.name} {line} {check.callers(program)}".bytes.map(
        byte => if byte.is_digit() { byte - '0' + 'A' } else { byte }
      )
      io.print_error("{place.utf8_lossy()}: {example}")
      1
    }
    else => panic("the samples end")
  }
}

fn exits(code: Int, errors: Str = "") -> Script {
  Script { code, steps: [:read_to_end, :stderr(errors)] }
}

// The command's runs play these scripts in turn, and then the last one for good.
fn answer(scripts: [Script]) {
  for script in scripts { Exec.register_once("sh", script) }
  Exec.register("sh", scripts[scripts.size - 1])
}

fn without_failure(report: Str) -> List<Str> {
  report.lines()
    .filter(line => not ["first message: ", "failed: ", "  "].any(start => line.starts_with(start)))
}

test "a command that judges as a check does gets the same search and result" {
  files = each("list.gen sort.check", "counted.gen total.check", "expression.gen calculator.check")
  with_tool(generators, other_programs: _ => judge_by_sample(), () => {
    arguments = "run {files} --seed 1 --edits 100"
    (expected, found) = (run_command(arguments), run_command("{arguments} --exec"))
    expect found.exit_code == 1
      and without_failure(found.stdout) == without_failure(expected.stdout)
  })
}

test "replay reports each answer, with a message only for a failure" {
  (script, exit_code, outcome) = each<(Script, u8, Str)>(
    (exits(0, "error: ignored"), 0, "passed"),
    (exits(77, "ignored"), 3, "discarded: an assumption was false"),
    (exits(3), 1, "failed: the command exited with 3"),
    (exits(125, "a\tb\u{1b}[2J\r\n"), 1, "failed: the command exited with 125\n  a b\u{fffd}[2J"),
    (
      Script { steps: [:stderr("hm"), :sleep(1h)] },
      1,
      "failed: the command didn't end within 5,000 ms",
    ),
  )
  with_tool(generators, () => {
    answer([script])
    expect run_command("replay pair.gen check 3,4 --exec")
      == printed(exit_code, [outcome, "example: [3, 4]", "tape: 3,4"])
    expect Exec.calls.size == 1
  })
}

test "a command that couldn't be run stops a search, even after a pass" {
  with_tool(generators, () => {
    answer([exits(0), exits(each(126, 127), "check: not found")])
    expect run_command("run pair.gen check --exec")
      == refused("the command couldn't be run: check: not found")
  })
}

test "an edit is dropped unless it has the same code and label" {
  hangs = Script { steps: [:sleep(1h)] }
  other = each(exits(0), exits(77), exits(127), exits(2, "big: 1"), exits(1, "bigger: 1"), hangs)
  with_tool(generators, () => {
    answer([exits(1, "big: 9"), other, exits(1, "big: 4"), exits(1, "big: 5")])
    result = run_command("shrink pair.gen check 8,9 --exec --edits 2 --timeout 500")
    expect result.exit_code == 1 and result.stderr.is_empty()
    expect result.stdout.starts_with("shrunk from 2 choices to 2, keeping 1 of 2 edits\n")
    expect result.stdout.ends_with("with 1\n  big: 4\nexample: [1, 9]\ntape: 1,9\n")
  })
}

test "the result is run once more, and is flaky unless it fails the same check" {
  (again, is_flaky) = each(
    (exits(1, "lost: 2"), false),
    (exits(1, "found: 1"), true),
    (exits(2, "lost: 1"), true),
    (exits(0), true),
    (exits(77), true),
    (exits(127, "lost: 1"), true),
    (Script { runnable: false }, true),
    (Script { steps: [:sleep(1h)] }, true),
  )
  with_tool(generators, () => {
    answer([exits(1, "lost: 1"), again])
    flaky = if is_flaky { "flaky: it didn't fail this way when it was run again\n" } else { "" }
    expect run_command("shrink pair.gen check 8,9 --exec --edits 0") == printed(1, [
      "shrunk from 2 choices to 2, keeping 0 of 0 edits",
      "resumed 0 of them from saved states, skipping 0 steps",
      "stopped early: a higher --edits may shrink it further",
      "{flaky}failed: the command exited with 1",
      "  lost: 1",
      "example: [8, 9]",
      "tape: 8,9",
    ])
    expect Exec.calls.size == 2
  })
}

// These all have the same label. The last two differ, but are shown alike.
table Message | written: Str   | shown: Str {
  empty       | ""             | ""
  short       | "1 lost"       | "1 lost"
  longer      | "1 lost: more" | "1 lost: more"
  escape      | "1\ta\u{1b}"   | "1 a\u{fffd}"
  bell        | "1\ta\u{7}"    | "1 a\u{fffd}"
}

test "the first failure's message is shown, whatever the later runs say" {
  (first, later, last) = (each(Message.all), each(Message.all), each(exits(0), exits(1, "2 lost")))
  with_tool(generators, () => {
    answer([exits(1, first.written), exits(1, later.written), last])
    var expected: List<Text> = ["failed: the command exited with 1"]
    if later != :empty { expected.push("  {later.shown}") }
    if first != later {
      expected.insert(0, "first message: {if first == :empty { "(none)" } else { first.shown }}")
    }

    if last.code == 0 {
      expected.insert(0, "flaky: it didn't fail this way when it was run again")
    }

    expect run_command("shrink coin.gen check 1 --exec").stdout
      .ends_with(" steps\n{expected.join("\n")}\nexample: [0]\ntape: 0\n")
  })
}

test "it's the shrunk example that's run again, and timeouts are all one failure" {
  with_tool(generators, () => {
    answer(["a", "b", "c"].map(text => Script { steps: [:read_to_end, :stderr(text), :sleep(1h)] }))
    result = run_command("shrink pair.gen check 8,0 --exec --timeout 100")
    expect result.stdout.ends_with(
      "steps\nfailed: the command didn't end within 100 ms\nexample: [0, 0]\ntape: 0,0\n"
    )
    expect Exec.stdin_of(Exec.calls.size - 1) == "0\n0\n"
  })
}

test "text that isn't bytes is a bug in the generator, and isn't sent" {
  (tape, item) = each((0, -1), (257, 256))
  with_tool(generators, () => {
    expect run_command("shrink text.gen check {tape} --exec") == printed(3, [
      "the generator has a bug: an item isn't a byte",
      "example: \"h\\({item})\"",
      "tape: {tape}",
    ])
    expect Exec.calls.is_empty()

    answer([exits(0)])
    result = run_command("run text.gen check --exec --seed 1")
    expect result.exit_code == 3 and result.stdout.contains("\nthe generator has a bug: an item")
  })
}

test "nothing is started for a wrong option or tape, or an example that isn't finished" {
  (arguments, exit_code) = each(
    ("replay pair.gen sort.check 3,4 --timeout 5000", 2),
    ("replay pair.gen check 3,4 --exec --timeout 0", 2),
    ("replay pair.gen check 3,4,5 --exec", 2),
    ("run pair.gen check --exec --steps 2", 3),
    ("replay pair.gen sort.check 3,4", 0),
  )
  with_tool(generators, () => {
    expect run_command(arguments).exit_code == exit_code and Exec.calls.is_empty()
  })
}

// What each run of the command was given, in order.
fn inputs() -> List<Text> {
  List.filled_by(Exec.calls.size, number => Exec.stdin_of(number))
}

test "whatever the answer, a shrink asks about an example once, and then runs the result again" {
  hangs = Script { steps: [:read_to_end, :sleep(1h)] }
  other = each(exits(0), exits(77), exits(1, "small"), exits(2, "big"), hangs)
  with_tool(generators, () => {
    answer([exits(1, "big"), other])
    result = run_command("shrink tenth.gen check 987 --exec --timeout 100")
    expect result.stdout.contains("\nflaky: ")
    expect result.stdout.ends_with("with 1\n  big\nexample: [9]\ntape: 900\n")
    expect inputs() == ["9\n", "0\n", "4\n", "7\n", "8\n", "3\n", "6\n", "9\n"]
  })
}

test "an example is asked about again for as long as the command can't be run" {
  with_tool(generators, () => {
    answer([exits(1), exits(each(126, 127)), exits(126), exits(0)])
    expect run_command("shrink tenth.gen check 100 --exec").exit_code == 1
    expect inputs() == ["1\n", "0\n", "0\n", "0\n", "1\n"]
  })
}

test "the search runs its repeats, and a shrink doesn't know its passes or discards" {
  with_tool(generators, () => {
    answer([exits(each(0, 77)), exits(each(0, 77)), exits(1)])
    result = run_command("run coin.gen check --exec --seed 4")
    expect result.stdout.ends_with("example: [0]\ntape: 0\n")

    // The search makes the first three runs.
    expect inputs() == ["0\n", "0\n", "1\n", "0\n", "0\n"]
  })
}

test "an edit that's answered from memory counts toward --edits" {
  with_tool(generators, () => {
    answer([exits(1), exits(0)])
    result = run_command("shrink tenth.gen check 987 --exec --edits 5")
    expect result.stdout.contains(" of 5 edits\n") and result.stdout.contains("\nstopped early")
    expect inputs() == ["9\n", "0\n", "9\n"]
  })
}
