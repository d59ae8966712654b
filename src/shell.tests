import exec { FakeExec, FakeStreams, Script, ScriptStep, Scripts }
import sim

with Exec, Scripts = FakeExec.new(), Net = FakeStreams.new()

const check = CommandLine { text: "sh check.sh", timeout_ms: 1200 }

fn reply_to(example: [Int], code: Int, steps: [ScriptStep]) -> Reply {
  Exec.register("sh", Script { code, steps })
  check.run(example, false)
}

test "the command is given the example, and replies with its code and its message" {
  reply = reply_to([3, -4], 5, [:read_to_end, :stderr("one\n two \n"), :stdout("ignored\n")])
  expect reply.status == :exited(5) and reply.message == "two"
  expect Exec.calls == [["sh", "-c", "sh check.sh"]] and Exec.stdin_of(0) == "3\n-4\n"
}

test "it needn't read its input, and may write more than a pipe holds before it does" {
  flood = ScriptStep.stderr("line\n".repeat(50_000) + "last")
  steps = each<List<ScriptStep>>([flood], [flood, :read_to_end])
  reply = reply_to(List.filled(50_000, 123), 0, steps)
  expect reply.status == :exited(0) and reply.message == "last"
}

test "one that doesn't end is killed at the timeout, and has no message" {
  sim.set_max_delay(0ms)
  start = Clock.monotonic()
  reply = reply_to(List.filled(each(0, 50_000), 123), 0, [:stderr("waiting\n"), :sleep(1201ms)])
  expect reply.status == :timed_out and reply.message.is_empty()
  expect Clock.monotonic() - start == 1200ms and Exec.signals == [:kill]
}

test "one that ends just in time isn't" {
  expect reply_to([], 0, [:sleep(1199ms)]).status == :exited(0)
}

test "one that couldn't be run has no reply" {
  expect reply_to([], each(126, 127), [:stderr("not found\n")]) fails NotRun {
    message: "not found",
  }

  Exec.register("sh", Script { runnable: false })
  expect check.run([], false) fails NotRun { .. }
}

test "whatever goes wrong, a command that fails is never taken to have passed" {
  Exec.register("sh", Script { code: 3, steps: [:read_to_end, :stdout("some output\n")] })
  simulate(() => {
    start = Clock.monotonic()
    reply = check.run([1, 2], false) catch NotRun(_) { return }
    expect reply.status != :exited(0) and Clock.monotonic() - start < 1m
  })
}
