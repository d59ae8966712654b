// Words what happened in a run.
import printf
import ./bytecode { Program }
import ./property { Check, Fault, Property, Run }
import ./recording { Recording }
import ./replaying { faults_have_lines }
import ./search { Search }
import ./shrink { Shrunk }
import ./tapes

pub data Source { name: Text, text: Text }

// A property, and the files that it came from. A command has no file.
pub type Subject { pub readonly property: Property, generator: Source, check: Source? }
  claim @generator.is_of(@property.generator) and has_source(@property.check, @check)

pub spec fn has_source(check: Check, source: Source?) -> Bool {
  :bytecode(program) = check else return true
  source is some(file) and file.is_of(program)
}

pub spec fn Source.is_of(self, program: Program) -> Bool { program.is_from(@text.lines().size) }

pub fn Subject.new(
  take property: Property,
  take generator: Source,
  take check: Source?,
) -> Subject {
  proved require generator.is_of(property.generator) and has_source(property.check, check)

  Subject { property, generator, check }
}

// What the command said as it failed, if anything.
pub spec fn failure_message(run: Run) -> [u8]? {
  reply = try run.reply
  if run.outcome is :failed(_) and not reply.message.is_empty() { reply.message } else { none }
}

// The outcome, the example and the tape, each on a line of its own.
pub fn Subject.describe(self, run: Run) -> Text {
  // No example is shown unless the generator makes it from this tape, with this outcome.
  proved require @property.makes(run)
  claim if failure_message(run) is some(message) { result.contains(show_message(message)) }

  proof faults_have_lines(@property, run)
  steps = @property.step_limit.with_noun("step")
  outcome: Text = match run.outcome {
    :passed => "passed"
    :failed(:fault(fault)) => {
      source = @check else panic("only bytecode has faults")
      "failed: {source.locate(fault)}"
    }
    :failed(:out_of_steps) => "failed: the check didn't end within {steps}"
    :failed(:exited(code, _)) => "failed: the command exited with {code}{message_line(run)}"
    :failed(:killed(signal, _)) =>
      "failed: the command was killed by signal {signal}{message_line(run)}"
    :failed(:timed_out) => {
      :command(command) = @property.check else panic("only a command times out")
      "failed: the command didn't end within {command.timeout_ms.with_commas()} ms"
    }
    :discarded => "discarded: an assumption was false"
    :unfinished => "discarded: the generator didn't end within {steps}"
    :generator_fault(fault) => "the generator has a bug: {@generator.locate(fault)}"
    :not_a_byte => "the generator has a bug: an item isn't a byte"
  }

  prove if failure_message(run) is some(message) { outcome.contains(show_message(message)) }
  example = if @property.generator.shows_text { quote(run.example) } else { "{run.example}" }
  "{outcome}\nexample: {example}\ntape: {tapes.format(run.tape)}\n"
}

// Lists a tape's choices, each indented under the call that made it.
pub fn Subject.describe_calls(self, run: Run) -> Text {
  proved require @property.makes(run)

  recording = Recording(@property, run)
  var text = "calls:\n", next_call = 0
  for position, draw in recording.draws {
    while recording.calls.get(next_call) is some(call) and call.start == position {
      name = @property.generator.functions[call.function].name
      text.add("{indent(call.depth + 1)}{shortened(name)}\n")
      next_call += 1
    }

    margin = indent(recording.calls[draw.call].depth + 2)
    text.add("{margin}{run.tape[position]} of {draw.limit} (line {draw.line})\n")
  }

  text
}

// A name is repeated for each call, so a huge one could use up the memory.
const longest_name = 100

fn shortened(name: Str) -> Text {
  if name.size > longest_name { "{name.first_bytes(longest_name)}..." } else { name }
}

// A deeper level is shown as a number, or a long recursion would print little but spaces.
const deepest_indent = 30

fn indent(level: Int) -> Text {
  spaces = "  ".repeat(min(level, deepest_indent))
  if level > deepest_indent { "{spaces}[{level}] " } else { spaces }
}

expect indent(2) == "    " and indent(31) == " ".repeat(60) + "[31] "

pub fn Subject.describe_search(self, search: Search, seed: Int) -> Text {
  var text = "seed {seed}: {search.passed.with_noun("example")} passed"
  if search.discarded > 0 {
    text.add(", {search.discarded.with_commas()} broke an assumption")
  }

  if search.unfinished > 0 {
    steps = @property.step_limit.with_noun("step")
    text.add(", {search.unfinished.with_commas()} took over {steps} to generate")
  }

  if search.found is none and search.passed == 0 { text.add(", so nothing was tested") }
  text + "\n"
}

pub fn describe_shrinking(original: Run, shrunk: Shrunk) -> Text {
  claim if failure_message(original) is some(first) and shrunk.run.reply is some(shown) {
    shown.message == first or result.contains(show_message(first))
  }

  effort = shrunk.effort
  var text = "shrunk from {original.tape.size.with_noun("choice")}"
  text.add(" to {shrunk.run.tape.size.with_commas()}, keeping {effort.kept.with_commas()}")
  text.add(" of {effort.tried.with_noun("edit")}\n")
  text.add("resumed {effort.resumed.with_commas()} of them from saved states,")
  text.add(" skipping {effort.steps_skipped.with_noun("step")}\n")
  if not shrunk.is_complete {
    text.add("stopped early: a higher --edits may shrink it further\n")
  }

  if shrunk.is_flaky {
    text.add("flaky: it didn't fail this way when it was run again\n")
  }

  // Two bugs may share a label, so the one that was found may not be the one that's shown.
  if original.reply is some(first)
      and shrunk.run.reply is some(shown)
      and first.message != shown.message {
    message: Text = if first.message.is_empty() { "(none)" } else { show_message(first.message) }
    text.add("first message: {message}\n")
    prove appears_at(text, message, text.size - 1 - message.size)
  }

  text
}

// The problem, then the failing line, and then each of its callers.
fn Source.locate(self, fault: Fault) -> Text {
  proved require every line in [fault.line] + fault.callers { 1 <= line <= @text.lines().size }
  claim never panics

  lines = @text.lines()
  var text = "{fault.problem.text}\n  {quote_line(@name, lines, fault.line)}"
  for caller in fault.callers {
    text.add("\n  called from {quote_line(@name, lines, caller)}")
  }

  text
}

fn quote_line(file_name: Str, lines: [Str], line: Int) -> Text {
  "{printf.replace_control_chars(file_name)}:{line}: {printable(lines[line - 1].trim())}"
}

fn message_line(run: Run) -> Text {
  reply = run.reply else panic("a command's failure comes from its reply")
  if reply.message.is_empty() { "" } else { "\n  {show_message(reply.message)}" }
}

pub fn show_message(message: [u8]) -> Text { printable(message.utf8_lossy()) }

fn printable(line: Str) -> Text { printf.replace_control_chars(line.replace("\t", " ")) }

// Shows printable ASCII as it is, and any other item as its number, as in \(10).
fn quote(example: [Int]) -> Text {
  var text = "\""
  for item in example {
    if item == '"' or item == '\\' { text.push('\\') }
    if ' ' <= item <= '~' { text.push(u8(item)) } else { text.add("\\({item})") }
  }

  text + "\""
}

expect quote([97, 34, 92, 10, -1, 127]) == `"a\"\\\(10)\(-1)\(127)"`
