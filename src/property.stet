// A generator and a check, and what happens when one's example is given to the other.
import ./bytecode { Program }
import ./generation { Generation }
import ./machine { Ending, Machine, Paused, Problem, Space, Steps, max_space }
import ./messages { label }
import ./shell { CommandLine, Reply, are_bytes }
import ./tapes { Choice }

pub type Check = bytecode(Program) | command(CommandLine)

spec fn Check.is_valid(self) -> Bool {
  :bytecode(program) = self else return true
  program.is_valid() and program.suits(:check)
}

pub type Property {
  pub readonly generator: Program,
  pub readonly check: Check,

  // The generator and a bytecode check each get this many steps, and this much space, in each run.
  pub readonly step_limit: Steps,
  pub readonly space: Space,
}
  claim @generator.is_valid() and @check.is_valid()

pub fn Property.new(
  take generator: Program,
  take check: Check,
  step_limit: Steps,
  space: Space = max_space,
) -> Property {
  proved require generator.is_valid() and check.is_valid()

  Property { generator, check, step_limit, space }
}

// Where the generator gets to from its start, if its draws are given these choices. It's none if it
// ends before the last of them, or if one is over its draw's limit.
pub spec fn Property.state_after(self, choices: [Choice]) -> Paused? {
  claim if result is some(state) {
    state.is_ready(@generator) and state.machine.choice_count == choices.size
  }

  claim if result is some(state) and state.stop is :ended(:fault(_, line)) {
    @generator.lines.has(line) and state.machine.is_running(@generator)
  }

  // Its cells, registers, choices and items never take more than its space.
  claim if result is some(state) {
    state.machine.held(@generator) + state.example.size + state.machine.space_left <= @space
  }

  choice = choices.last() else return @new_generator().after_run(@generator, [])
  before = try @state_after(choices[..choices.size - 1])
  if before.stop is :draw(limit) and choice <= limit {
    before.after_choice(@generator, choice)
  } else {
    none
  }
}

// The generator really makes this example from exactly this tape, and the check has this outcome.
// If the check is a command that has been run, that's the outcome of its reply to this example.
pub spec fn Property.makes(self, run: Run) -> Bool {
  opaque
  state = @state_after(run.tape) else return false
  state.stop is :ended(ending)
    and state.example == run.example
    and @verdict(state.machine, ending, run.example) is some(outcome)
    and if run.reply is some(reply) {
      outcome is :awaits_command and reply.example == run.example and is_meant(run.outcome, reply)
    } else {
      outcome == run.outcome
    }
}

// Its tape gives this very run again. A command has the same example to judge, but may not agree.
pub spec fn Property.replays(self, run: Run) -> Bool {
  again = @replay(run.tape)
  if @check is :bytecode(_) {
    again == run
  } else {
    again.tape == run.tape and again.example == run.example
  }
}

// The check really passed on an example of the generator's.
pub spec fn Property.is_pass(self, run: Run) -> Bool { @makes(run) and run.outcome is :passed }

// Each choice that was made is the offered one, fitted to the limit of the draw that took it.
pub spec fn Property.fits(self, offered: [Choice], made: [Choice]) -> Bool {
  every at in 0..made.size { @is_fitted(offered, made, at) }
}

// The generator makes this example when it's offered these choices.
pub spec fn Property.leads_to(self, offered: [Choice], example: [Int]) -> Bool {
  opaque
  any run: Run {
    @makes(run) and @fits(offered, run.tape) and run.example == example
  }
}

pub spec fn Property.is_fitted(self, offered: [Choice], made: [Choice], at: Int) -> Bool {
  0 <= at < made.size
    and @state_after(made[..at]) is some(state)
    and state.stop is :draw(limit)
    and made[at] == min(offered.get(at) else 0, limit)
}

// What went wrong, at which line, and the lines that called it, innermost first.
pub data Fault { problem: Problem, line: Int, callers: List<Int> }

// The program has its line, and each of its callers.
pub spec fn Fault.is_in(self, program: Program) -> Bool {
  program.lines.has(@line) and every caller in @callers { program.lines.has(caller) }
}

// Two runs fail the same check if their Failures are equal. A check that runs out of steps has no
// line and no callers, since it's chance where in a loop that happens.
pub type Failure =
  | fault(Fault)
  | out_of_steps
  | exited(code: Int, label: List<u8>)
  | killed(signal: Int, label: List<u8>)
  | timed_out

pub type Outcome =
  | passed
  | failed(Failure)
  | discarded   // An `assume` was false, or the command exited with 77.
  | unfinished  // The generator ran out of steps.
  | generator_fault(Fault)
  | not_a_byte      // A bug in the generator: its text can't be sent to the command.
  | awaits_command  // The example is ready, and `command_check.ask` will give its real outcome.

pub data Run {
  tape: List<Choice>,
  example: List<Int>,
  outcome: Outcome,
  reply: Reply? = none,  // What the command said, once it has been run.
}

pub fn Property.new_generator(self) -> Machine { Machine(@generator, @step_limit, @space) }

// A full replay. The result's tape has the choices that were really made, so it equals `tape` only
// if that fits the generator. It doesn't run a command, so the same tape always has the same
// result.
pub fn Property.replay(self, tape: [Choice]) -> Run {
  // No generator, check or tape crashes a run or hangs it.
  claim never panics
  claim terminates
  claim @makes(result) and @fits(tape, result.tape) and result.reply is none

  var generation = Generation(self)
  while generation.stop is :draw(limit) {
    invariant generation.property == self and @fits(tape, generation.tape)
    decreases generation.machine.steps_left

    generation.choose(fitted_choice(tape, generation.tape.size, limit))
  }

  generation.finish()
}

// After an edit, a choice may be read by a draw that it wasn't made for. So one that's too large is
// lowered to the draw's limit, and a tape that ends early goes on with zeros.
pub fn fitted_choice(tape: [Choice], position: Size, limit: Choice) -> Choice {
  // A generator is never given a choice that a random draw couldn't have given it.
  claim result <= limit
  claim if position < tape.size and tape[position] <= limit { result == tape[position] }

  if position < tape.size { min(tape[position], limit) } else { 0 }
}

// Runs a bytecode check, if the generator finished its example. A check can't emit, so it leaves
// the example as it is.
pub fn Property.judge(
  self,
  generator: Machine,
  generator_ending: Ending,
  edit example: List<Int>,
) -> Outcome {
  proved require if generator_ending is :fault(_, _) { generator.is_running(@generator) }
  claim example == old example

  // An example passes only if the generator finished it, and the check then ran to its return.
  claim if generator_ending is :returned and @check is :bytecode(program) {
    checked = Machine(program, @step_limit, @space).after_run(program, old example)
    checked is some(state) and state.stop is :ended(ending) and match ending {
      :returned => result is :passed
      :discarded => result is :discarded
      :out_of_steps => result is :failed(:out_of_steps)
      :fault(problem, line) =>
        result == :failed(:fault(Fault { problem, line, callers: state.machine.callers(program) }))
    }
  } else {
    result is not :passed | :failed(_)
  }

  // The command gets each example that's finished, unless it's text that has more than bytes.
  spec is_for_command = generator_ending is :returned and @check is :command(_)
  spec can_be_sent = not @generator.shows_text or are_bytes(old example)
  claim (result is :awaits_command) == (is_for_command and can_be_sent)
  claim (result is :not_a_byte) == (is_for_command and not can_be_sent)

  // A bug in the generator is never passed over as a discarded example.
  claim if generator_ending is :fault(problem, line) {
    result == :generator_fault(Fault { problem, line, callers: generator.callers(@generator) })
  }

  match generator_ending {
    :returned => {}
    :discarded => return :discarded
    :out_of_steps => return :unfinished
    :fault(problem, line) =>
      return :generator_fault(Fault { problem, line, callers: generator.callers(@generator) })
  }

  :bytecode(program) = @check else {
    is_unsendable = @generator.shows_text and example.any(item => u8.of(item) is none)
    return if is_unsendable { :not_a_byte } else { :awaits_command }
  }

  var check = Machine(program, @step_limit, @space)
  :ended(ending) = check.run(program, edit example) else panic("a check can't draw")
  match ending {
    :returned => :passed
    :discarded => :discarded
    :out_of_steps => :failed(:out_of_steps)
    :fault(problem, line) =>
      :failed(:fault(Fault { problem, line, callers: check.callers(program) }))
  }
}

// This is `judge` on a copy, for claims to call.
pub fn Property.verdict(
  self,
  generator: Machine,
  generator_ending: Ending,
  take example: List<Int>,
) -> Outcome? {
  proved require if generator_ending is :fault(_, _) { generator.is_running(@generator) }

  @judge(generator, generator_ending, edit example)
}

// Only code that can't wait can be proved to end. So a search and a shrink are each built for 0
// commands, which leaves out the code that runs one, and for 1.
pub spec fn Property.needs_at_most(self, commands: Int) -> Bool {
  commands > 0 or @check is :bytecode(_)
}

// Only an exit with 0 is a pass, and only one with 77 is a discard. Anything else is a failure.
pub spec fn is_meant(outcome: Outcome, reply: Reply) -> Bool {
  match outcome {
    :passed => reply.status is :exited(0)
    :discarded => reply.status is :exited(77)
    :failed(:exited(code, its_label)) =>
      reply.status == :exited(code) and code is not 0 | 77 and its_label == label(reply.message)
    :failed(:killed(signal, its_label)) =>
      reply.status == :killed(signal) and its_label == label(reply.message)
    :failed(:timed_out) => reply.status is :timed_out
    else => false
  }
}
