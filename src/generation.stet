// One run of a generator, taken a draw at a time.
import ./machine { Ending, Machine, Paused, Stop }
import ./property { Fault, Generated, Outcome, Property }
import ./tapes { Choice }

// It's always waiting at a draw, or at its end.
pub type Generation {
  pub readonly property: read Property,
  pub readonly machine: Machine,
  pub readonly tape: List<Choice>,  // The choices that it has been given.
  pub readonly example: List<Int>,
  pub readonly stop: Stop,
}
  claim @property.state_after(@tape) == Paused { machine: @machine, example: @example, stop: @stop }

pub fn Generation.new(property: read Property) -> Generation {
  Generation.resume(property, property.new_generator(), [], [])
}

// Goes on from a machine that had been given `tape`, and had emitted `example`.
pub fn Generation.resume(
  property: read Property,
  take machine: Machine,
  take tape: List<Choice>,
  take example: List<Int>,
) -> Generation {
  proved require machine == property.new_generator() and tape.is_empty() and example.is_empty()
    or property.state_after(tape) is some(state)
      and state.stop is :draw(_)
      and state.machine == machine
      and state.example == example

  stop = machine.run(property.generator, edit example)
  Generation { property, machine, tape, example, stop }
}

// Answers the draw, and runs on to the next one.
pub fn Generation.choose(edit self, choice: Choice) {
  // A generator is never given a choice that's over its draw's limit.
  proved require @stop is :draw(limit) and choice <= limit
  claim @tape == old @tape + [choice] and @property == old @property

  @tape.push(choice)
  @machine.choose(@property.generator, choice)
  @stop = @machine.run(@property.generator, edit @example)
}

pub fn Generation.finish(take self) -> Generated {
  proved require @stop is :ended(_)
  claim @property.generates(result) and result.tape == @tape

  :ended(ending) = @stop else panic("the generator has ended")
  outcome = early_outcome(@property, @machine, ending, @example)
  Generated { tape: take @tape, example: take @example, early_outcome: outcome }
}

// The outcome of an example that doesn't get as far as the check.
pub fn early_outcome(
  property: Property,
  generator: Machine,
  ending: Ending,
  example: [Int],
) -> Outcome? {
  proved require if ending is :fault(_, _) { generator.is_running(property.generator) }
  claim never panics
  claim terminates

  // Only the check can pass an example or fail it.
  claim result is not some(:passed | :failed(_))
  claim (result is none) == property.reaches_check(ending, example)
  claim (result is some(:not_a_byte)) == (ending is :returned and result is not none)

  // A bug in the generator is never passed over as a discarded example.
  claim if ending is :fault(problem, line) {
    result
      == :generator_fault(Fault { problem, line, callers: generator.callers(property.generator) })
  }

  match ending {
    :returned => {
      needs_bytes = property.check is :command(_) and property.generator.shows_text
      if needs_bytes and example.any(item => u8.of(item) is none) { :not_a_byte } else { none }
    }
    :discarded => :discarded
    :out_of_steps => :unfinished
    :fault(problem, line) =>
      :generator_fault(Fault { problem, line, callers: generator.callers(property.generator) })
  }
}

// Runs the generator from its start. The result's tape has the choices that were really made, so it
// equals `tape` only if that fits the generator.
pub fn generate(property: Property, tape: [Choice]) -> Generated {
  // No generator or tape crashes it or hangs it.
  claim never panics
  claim terminates
  claim property.generates(result) and property.fits(tape, result.tape)

  var generation = Generation(property)
  while generation.stop is :draw(limit) {
    invariant generation.property == property and property.fits(tape, generation.tape)
    decreases generation.machine.steps_left

    generation.choose(fitted_choice(tape, generation.tape.size, limit))
  }

  generation.finish()
}

// After an edit, a choice may be read by a draw that it wasn't made for. So one that's too large is
// lowered to the draw's limit, and a tape that ends early goes on with zeros.
pub fn fitted_choice(tape: [Choice], position: Size, limit: Choice) -> Choice {
  // A generator is never given a choice that a random draw couldn't have given it.
  claim result <= limit
  claim if position < tape.size and tape[position] <= limit { result == tape[position] }

  if position < tape.size { min(tape[position], limit) } else { 0 }
}
