// A generator and a check, and what a run of them means.
//
// A run has two stages. generation.stet turns a tape into a Generated. Then bytecode_check.stet or
// command_check.stet judges that, which makes it a Run.
import ./bytecode { Program }
import ./bytecode_check
import ./generation { early_outcome, generate }
import ./machine { Ending, Machine, Paused, Problem, Space, Steps, max_space }
import ./messages { label }
import ./shell { CommandLine, Reply, are_bytes }
import ./tapes { Choice }

pub type Check = bytecode(Program) | command(CommandLine)

// Code that may wait for a command can't be proved to end. So a search and a shrink are built once
// for each kind of check, and the one for bytecode has no way to run a command. Their type
// parameter `check_kind` is one of these two, since it can be a number but not a case.
pub const bytecode_kind = 0
pub const command_kind = 1

pub spec fn Check.kind(self) -> Int {
  if self is :bytecode(_) { bytecode_kind } else { command_kind }
}

spec fn Check.is_valid(self) -> Bool {
  :bytecode(program) = self else return true
  program.is_valid() and program.suits(:check)
}

pub type Property {
  pub readonly generator: Program,
  pub readonly check: Check,

  // The generator and a bytecode check each get this many steps, and this much space, in each run.
  pub readonly step_limit: Steps,
  pub readonly space: Space,
}
  claim @generator.is_valid() and @check.is_valid()

pub fn Property.new(
  take generator: Program,
  take check: Check,
  step_limit: Steps,
  space: Space = max_space,
) -> Property {
  proved require generator.is_valid() and check.is_valid()

  Property { generator, check, step_limit, space }
}

pub fn Property.new_generator(self) -> Machine { Machine(@generator, @step_limit, @space) }

// A full replay with a bytecode check, which is what claims and tests compare other runs with.
pub fn Property.replay(self, tape: [Choice]) -> Run {
  proved require @check is :bytecode(_)
  claim never panics
  claim terminates
  claim @makes(result) and @fits(tape, result.tape) and result.reply is none

  bytecode_check.judge(self, generate(self, tape))
}

// What went wrong, at which line, and the lines that called it, innermost first.
pub data Fault { problem: Problem, line: Int, callers: List<Int> }

// The program has its line, and each of its callers.
pub spec fn Fault.is_in(self, program: Program) -> Bool {
  program.lines.has(@line) and every caller in @callers { program.lines.has(caller) }
}

// Two runs fail the same check if their Failures are equal. A check that runs out of steps has no
// line and no callers, since it's chance where in a loop that happens.
pub type Failure =
  | fault(Fault)
  | out_of_steps
  | exited(code: Int, label: List<u8>)
  | killed(signal: Int, label: List<u8>)
  | timed_out

pub type Outcome =
  | passed
  | failed(Failure)
  | discarded   // An `assume` was false, or the command exited with 77.
  | unfinished  // The generator ran out of steps.
  | generator_fault(Fault)
  | not_a_byte  // A bug in the generator: its text can't be sent to the command.

pub data Run {
  tape: List<Choice>,
  example: List<Int>,
  outcome: Outcome,
  reply: Reply? = none,  // What the command said, once it has been run.
}

// What the generator made, before any check has seen it.
pub data Generated {
  tape: List<Choice>,
  example: List<Int>,
  early_outcome: Outcome?,  // It's none if the example goes on to the check.
}

pub fn Generated.into_run(take self, take outcome: Outcome, take reply: Reply? = none) -> Run {
  Run { tape: take @tape, example: take @example, outcome, reply }
}

pub spec fn Run.is_of(self, generated: Generated) -> Bool {
  @tape == generated.tape and @example == generated.example
}

// Where the generator gets to from its start, if its draws are given these choices. It's none if it
// ends before the last of them, or if one is over its draw's limit.
pub spec fn Property.state_after(self, choices: [Choice]) -> Paused? {
  claim if result is some(state) {
    state.is_ready(@generator) and state.machine.choice_count == choices.size
  }

  claim if result is some(state) and state.stop is :ended(:fault(_, line)) {
    @generator.lines.has(line) and state.machine.is_running(@generator)
  }

  // Its cells, registers, choices and items never take more than its space.
  claim if result is some(state) {
    state.machine.held(@generator) + state.example.size + state.machine.space_left <= @space
  }

  choice = choices.last() else return @new_generator().after_run(@generator, [])
  before = try @state_after(choices[..choices.size - 1])
  if before.stop is :draw(limit) and choice <= limit {
    before.after_choice(@generator, choice)
  } else {
    none
  }
}

// The generator takes exactly this tape, and has then ended with this example.
pub spec fn Property.emits(self, tape: [Choice], example: [Int]) -> Bool {
  @state_after(tape) is some(state) and state.stop is :ended(_) and state.example == example
}

// The check gets each example that's finished, unless it's a command's text with more than bytes.
pub spec fn Property.reaches_check(self, ending: Ending, example: [Int]) -> Bool {
  ending is :returned
    and (@check is :bytecode(_) or not @generator.shows_text or are_bytes(example))
}

// The generator really makes this example from exactly this tape, with this early outcome.
pub spec fn Property.generates(self, generated: Generated) -> Bool {
  opaque
  state = @state_after(generated.tape) else return false
  state.stop is :ended(ending)
    and state.example == generated.example
    and (generated.early_outcome is none) == @reaches_check(ending, state.example)
    and early_outcome(self, state.machine, ending, state.example) == generated.early_outcome
}

// The generator really makes this example from exactly this tape, and the check has this outcome.
// If the check is a command, that's the outcome of its reply to this example.
pub spec fn Property.makes(self, run: Run) -> Bool {
  opaque
  state = @state_after(run.tape) else return false
  :ended(ending) = state.stop else return false
  if state.example != run.example { return false }
  if not @reaches_check(ending, state.example) {
    return early_outcome(self, state.machine, ending, state.example) == run.outcome
      and run.reply is none
  }

  match @check {
    :bytecode(_) => @is_verdict(run.outcome, run.example) and run.reply is none
    :command(_) =>
      run.reply is some(reply) and reply.example == run.example and is_meant(run.outcome, reply)
  }
}

// An example passes a bytecode check only if that runs to its return.
pub spec fn Property.is_verdict(self, outcome: Outcome, example: List<Int>) -> Bool {
  :bytecode(program) = @check else return false
  state = Machine(program, @step_limit, @space).after_run(program, example) else return false
  state.stop is :ended(ending) and match ending {
    :returned => outcome is :passed
    :discarded => outcome is :discarded
    :out_of_steps => outcome is :failed(:out_of_steps)
    :fault(problem, line) =>
      outcome == :failed(:fault(Fault { problem, line, callers: state.machine.callers(program) }))
  }
}

// Only an exit with 0 is a pass, and only one with 77 is a discard. Anything else is a failure.
pub spec fn is_meant(outcome: Outcome, reply: Reply) -> Bool {
  match outcome {
    :passed => reply.status is :exited(0)
    :discarded => reply.status is :exited(77)
    :failed(:exited(code, its_label)) =>
      reply.status == :exited(code) and code is not 0 | 77 and its_label == label(reply.message)
    :failed(:killed(signal, its_label)) =>
      reply.status == :killed(signal) and its_label == label(reply.message)
    :failed(:timed_out) => reply.status is :timed_out
    else => false
  }
}

// Its tape gives this very run again. A command has the same example to judge, but may not agree.
pub spec fn Property.replays(self, run: Run) -> Bool {
  if @check is :bytecode(_) {
    @replay(run.tape) == run
  } else {
    run.is_of(generate(self, run.tape))
  }
}

// The check really passed on an example of the generator's.
pub spec fn Property.is_pass(self, run: Run) -> Bool { @makes(run) and run.outcome is :passed }

// Each choice that was made is the offered one, fitted to the limit of the draw that took it.
pub spec fn Property.fits(self, offered: [Choice], made: [Choice]) -> Bool {
  every at in 0..made.size { @is_fitted(offered, made, at) }
}

// The generator makes this example when it's offered these choices.
pub spec fn Property.leads_to(self, offered: [Choice], example: [Int]) -> Bool {
  opaque
  any made: List<Choice> { @emits(made, example) and @fits(offered, made) }
}

pub spec fn Property.is_fitted(self, offered: [Choice], made: [Choice], at: Int) -> Bool {
  0 <= at < made.size
    and @state_after(made[..at]) is some(state)
    and state.stop is :draw(limit)
    and made[at] == min(offered.get(at) else 0, limit)
}
