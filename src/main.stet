// Reads whittle's options and files, runs a subcommand, and prints its report.
//
// Throughout src/, a "command" is the user's check under --exec.
import cli
import io
import system
import ./assembler
import ./bytecode { Program, Role }
import ./bytecode_check
import ./command_check
import ./generation { generate }
import ./machine { max_space }
import ./property { Outcome, Property, Run }
import ./report { Source, Subject }
import ./search
import ./shell { CommandLine, NotRun }
import ./shrink
import ./tapes

type Positive = Int where it >= 1

// Runs a test generator and a check, and shrinks the failure that it finds.
data Options {
  steps: Positive = 10_000_000,  // how long the generator or the check may run for one example
  edits: Size = 100_000,         // how many edits to try on a failure
  calls: Bool,                   // list each choice under the call that made it
  exec: Bool,                    // run CHECK as a command line, with the example as its input
  timeout: Positive?,            // how many milliseconds that command may take (5000 by default)
  subcommand: Subcommand,
} where exec or timeout is none, "--timeout needs --exec"

const default_timeout_ms = 5000

type Subcommand =
  | run(generator: cli.File, check: cli.File, SearchOptions)  // try random examples
  | shrink(generator: cli.File, check: cli.File, tape: Text)  // simplify a tape that fails
  | replay(generator: cli.File, check: cli.File, tape: Text)  // run a tape (- reads standard input)

data SearchOptions {
  seed: Int?,             // repeat an earlier search
  runs: Positive = 1000,  // how many examples to generate
}

Options is cli.Cli { subcommand as "COMMAND" }

// Whittle can't do what it was asked to.
data Refusal { message: Text }

data Report { text: Text, exit_code: u8 }

fn exit_code(outcome: Outcome) -> u8 {
  match outcome {
    :passed => 0
    :failed(_) => 1
    :discarded | :unfinished | :generator_fault(_) | :not_a_byte => 3
  }
}

fn read_program(file: cli.File, role: Role) -> (Program, Source) {
  text = io.read_text(file.path(), max_bytes: assembler.max_source_bytes)
  program = assembler.assemble(text, role) catch e {
    fail Refusal { message: "{file.text()}:{e.line}: {e.message}" }
  }

  (program, Source { name: file.text(), text })
}

fn read_subject(generator_file: cli.File, check: cli.File, options: Options) -> Subject {
  claim if succeeds { (result.property.check is :command(_)) == options.exec }

  (generator, generator_source) = read_program(generator_file, :generator)
  if options.exec {
    command = CommandLine {
      text: check.text(),
      timeout_ms: options.timeout else default_timeout_ms,
    }

    return Subject(Property(generator, :command(command), options.steps), generator_source, none)
  }

  (program, check_source) = read_program(check, :check)
  Subject(Property(generator, :bytecode(program), options.steps), generator_source, check_source)
}

// The longest tape that can be printed has 19 digits and a separator for each choice.
const max_tape_bytes = 20 * max_space

// Replays a tape that the user gave. One that doesn't fit was probably made by another generator,
// so it's refused and not repaired.
fn replay_argument(property: Property, argument: Str) -> Run {
  claim if succeeds { property.makes(result) }

  // What's run is the very tape that was read.
  claim if succeeds {
    any tapes.parse returned parsed { parsed == result.tape }
  }

  text: Text = if argument == "-" { io.read_stdin(max_tape_bytes).utf8_lossy() } else { argument }
  tape = tapes.parse(text) else fail Refusal { message: "expected a tape such as 3,0,12 or empty" }
  generated = generate(property, tape)
  if generated.tape == tape {
    return match property.check {
      :bytecode(_) => bytecode_check.judge(property, generated)
      :command(_) => command_check.ask(property, generated)
    }
  }

  at = tape.common_prefix(generated.tape).size
  if at == generated.tape.size and generated.early_outcome is some(:unfinished) {
    steps = property.step_limit.with_noun("step")
    used = "the generator used up its {steps} after {at} of the tape's choices"
    fail Refusal { message: "{used}: try a higher --steps" }
  }

  reason: Text = if at == tape.size {
    "it has too few choices"
  } else if at == generated.tape.size {
    "only {at} of its choices {if at == 1 { "is" } else { "are" }} used"
  } else {
    "choice {at + 1} is {tape[at]}, but its limit is {generated.tape[at]}"
  }

  fail Refusal { message: "the tape doesn't fit the generator: {reason}" }
}

// When this returns, none of the text is left in a buffer.
fn print(text: Str) {
  io.with_stdout(add => add(text)) catch e {
    fail Refusal { message: "the output is incomplete: {e}" }
  }
}

fn report_run(subject: Subject, run: Run, heading: Str, shows_calls: Bool) -> Report {
  proved require subject.property.makes(run)

  var text = heading + subject.describe(run)
  if shows_calls { text.add(subject.describe_calls(run)) }
  Report { text, exit_code: exit_code(run.outcome) }
}

// Shrinks the run first, if it failed the check. Whittle may be stopped while it shrinks, so in
// that case the heading is printed beforehand, and isn't in the report.
fn report_simplest(subject: Subject, run: Run, heading: Str, options: Options) -> Report {
  proved require subject.property.makes(run)

  // What's shown is the shrinker's result, so it's the same failure, and the exit code says so.
  claim before Subject.describe(_, shown) {
    shown.outcome == run.outcome
      and if run.outcome is :failed(_) {
        any shrink.shrink returned made { shown == made.run }
      } else {
        shown == run
      }
  }

  claim if succeeds { (result.exit_code == 0) == (run.outcome is :passed) }
  claim if succeeds { (result.exit_code == 1) == (run.outcome is :failed(_)) }

  // Whatever it shrinks to, the report has the first failure's message.
  claim if succeeds and report.failure_message(run) is some(message) {
    result.text.contains(report.show_message(message))
  }

  if run.outcome is not :failed(_) { return report_run(subject, run, heading, options.calls) }
  print(heading)
  shrunk = shrink.shrink(subject.property, run, options.edits)
  report_run(subject, shrunk.run, report.describe_shrinking(run, shrunk), options.calls)
}

fn run_search(subject: Subject, search_options: SearchOptions, options: Options) -> Report {
  // A search succeeds just if an example passed, and nothing went wrong.
  claim if succeeds {
    any search.search returned tally {
      (result.exit_code == 0) == (tally.passed > 0 and tally.found is none)
    }
  }

  // Once shrinking has begun, the line with this search's seed has left the program.
  claim before shrink.shrink(_, _, _) {
    any search.search(_, seed, _) returned tally {
      io.printed() == subject.describe_search(tally, seed) and last Stdout.flush returned :done
    }
  }

  seed = search_options.seed else Random.below(1_000_000_000)
  tally = search.search(subject.property, seed, search_options.runs)
  summary = subject.describe_search(tally, seed)
  found = tally.found
    else return Report { text: summary, exit_code: if tally.passed > 0 { 0 } else { 3 } }
  prove found.outcome is not :passed
  simplest = report_simplest(subject, found, summary, options)
  prove simplest.exit_code != 0
  simplest
}

fn run_subcommand(options: Options) -> Report {
  // No generator, check, tape or option crashes whittle.
  claim never panics except [assembler.as_index]

  // No subcommand succeeds unless the check has passed on one of the generator's examples.
  claim if succeeds and result.exit_code == 0 {
    any read_subject returned subject {
      any run: Run { subject.property.is_pass(run) }
    }
  }

  match options.subcommand {
    :run(generator, check, search_options) =>
      run_search(read_subject(generator, check, options), search_options, options)
    :shrink(generator, check, tape) => {
      subject = read_subject(generator, check, options)
      report_simplest(subject, replay_argument(subject.property, tape), "", options)
    }
    :replay(generator, check, tape) => {
      subject = read_subject(generator, check, options)
      report_run(subject, replay_argument(subject.property, tape), "", options.calls)
    }
  }
}

fn main() -> u8 {
  // Apart from --help, the exit code is only 0 if the report's is.
  claim if result == 0 {
    cli.read failed _ or any run_subcommand returned made { made.exit_code == 0 }
  }

  // Only a check that's a command is ever run, and only --exec makes one.
  claim never uses programs except [command_check.ask, command_check.confirms]
  claim never uses Property.new except [read_subject]

  options = cli.read<Options>("whittle") catch e { return cli.report(e) }
  {
    result = run_subcommand(options)
    print(result.text)
    result.exit_code
  } catch e {
    match e {
      Refusal(refusal) => io.report(2, "whittle: {system.unquoted_line(refusal.message)}")
      NotRun(problem) => io.report(
        2,
        "whittle: the command couldn't be run: {system.unquoted_line(problem.message)}",
      )
      io.Error(error) => io.report(2, "whittle: {error}")
    }
  }
}
