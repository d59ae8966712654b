// Runs the user's command on an example. Only this module can make a Reply, so each one comes from
// a real run.
import exec { Exec }
import net { ConnId, Net }
import system
import tasks
import ./messages { LastLine }

pub data CommandLine { text: Text, timeout_ms: Int }

pub type Status = exited(Int) | killed(signal: Int) | timed_out

pub type Reply {
  pub readonly example: List<Int>,
  pub readonly status: Status,
  pub readonly message: List<u8>,
}
  claim @status is not :exited(126 | 127)
  claim if @status is :timed_out { @message.is_empty() }

// A Reply that takes no memory for its example.
pub type StoredReply {
  pub readonly example: ProofOnly<List<Int>>,
  pub readonly status: Status,
  pub readonly message: List<u8>,
}
  claim @status is not :exited(126 | 127)
  claim if @status is :timed_out { @message.is_empty() }

pub fn StoredReply.new(reply: Reply) -> StoredReply {
  claim result.example == reply.example
    and result.status == reply.status
    and result.message == reply.message

  StoredReply { example: proof_only(reply.example), status: reply.status, message: reply.message }
}

pub fn StoredReply.restore(self, example: [Int]) -> Reply {
  // An answer is only ever used for the very example that it was given for.
  proved require example == @example

  Reply { example, status: @status, message: @message }
}

// The command couldn't be run, so it has said nothing about the example.
pub data NotRun { message: Text }

pub spec fn are_bytes(example: [Int]) -> Bool {
  every item in example { 0 <= item <= 255 }
}

fn input_for(example: [Int], is_text: Bool) -> List<u8> {
  proved require if is_text { are_bytes(example) }

  if is_text { return example.map(item => u8(item)) }
  var lines = ""
  for item in example { lines.add("{item}\n") }
  lines.into_bytes()
}

expect input_for([12, -3, 0], false) == "12\n-3\n0\n" and input_for([], false).is_empty()
expect input_for([104, 0, 255], true) == [104, 0, 255]

pub fn CommandLine.run(self, example: [Int], is_text: Bool) -> Reply fails NotRun {
  proved require if is_text { are_bytes(example) }
  claim never panics
  claim if succeeds { result.example == example }

  // It only has an exit code if the shell was seen to exit with it, without being told to stop.
  claim if succeeds and result.status is :exited(code) {
    Exec.wait returned :exited(code) and Exec.signal never called
  }

  input = input_for(example, is_text)
  var last_line = LastLine()
  status = supervise(start(@text), input, Duration.from_ms(@timeout_ms), edit last_line)
  message: List<u8> = if status is :timed_out { [] } else { last_line.message() }
  if status is :exited(code) and code is 126 | 127 {
    fail NotRun {
      message: if message.is_empty() { "it exited with {code}" } else { message.utf8_lossy() },
    }
  }

  Reply { example, status, message }
}

// In a tree, whatever the shell starts is killed when it ends, even if that has left its group.
fn start(line: Str) -> exec.Child {
  options = exec.Start {
    input: :pipe,
    output: :discard,
    error: :pipe,
    group: :tree(0s),
    settings: withheld_variables(),
    input_permit: exec.any_input(),
  }

  match exec.start(exec.any_shell("sh", line), options) {
    :started(child) => child
    :not_runnable => fail NotRun { message: "sh isn't a program" }
    :failed(reason) => fail NotRun { message: "sh: {reason}" }
  }
}

// A child inherits all of the user's variables but these.
fn withheld_variables() -> List<exec.EnvVar> {
  Env.names().filter(name => name.starts_with("STET_")).filter_map(name => exec.EnvVar {
    name: system.any_setting(name),
    value: try Env.get_any(name),
  })
}

// A command that's been killed is waited for this long, so that it doesn't overlap the next run.
const time_to_die = 500ms

fn supervise(
  child: exec.Child,
  input: [u8],
  timeout: Duration,
  edit last_line: LastLine,
) -> Status {
  (some(stdin), some(stderr)) = (Exec.stream(child, :input), Exec.stream(child, :error))
    else fail NotRun { message: "sh has no pipes" }

  (_, _, ended) = tasks.limit_waits(
    timeout,
    () => tasks.all(
      () => read_to_end(stderr, edit last_line),
      () => write_and_close(stdin, input),
      () => Exec.wait_without_reaping(child),
    ),
  )

  if ended is not :exited { _ = Exec.signal(child, :kill, true) }
  match tasks.limit_waits(time_to_die, () => Exec.wait(child)) {
    :exited(code) if ended is :exited => :exited(code)
    :killed(signal) if ended is :exited => :killed(signal)
    else => :timed_out
  }
}

fn read_to_end(stream: ConnId, edit last_line: LastLine) {
  var chunk = List<u8>()
  while Net.read(stream, edit chunk, 65_536) is :ok(_) {
    last_line.add(chunk)
    chunk.clear()
  }
}

// The command needn't read its input, so a write that fails is no error. But if it's cut off by the
// timeout, the input stays open, or the command might take a part for the whole.
fn write_and_close(stream: ConnId, input: [u8]) {
  if Net.write(stream, input) is :sent { Net.close(stream) }
}
