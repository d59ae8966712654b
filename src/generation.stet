// One run of a generator, taken a draw at a time.
import ./machine { Machine, Paused, Stop }
import ./property { Property, Run }
import ./tapes { Choice }

// It's always waiting at a draw, or at its end.
pub type Generation {
  pub readonly property: read Property,
  pub readonly machine: Machine,
  pub readonly tape: List<Choice>,  // The choices that it has been given.
  pub readonly example: List<Int>,
  pub readonly stop: Stop,
}
  claim @property.state_after(@tape) == Paused { machine: @machine, example: @example, stop: @stop }

pub fn Generation.new(property: read Property) -> Generation {
  Generation.resume(property, property.new_generator(), [], [])
}

// Goes on from a machine that had been given `tape`, and had emitted `example`.
pub fn Generation.resume(
  property: read Property,
  take machine: Machine,
  take tape: List<Choice>,
  take example: List<Int>,
) -> Generation {
  proved require machine == property.new_generator() and tape.is_empty() and example.is_empty()
    or property.state_after(tape) is some(state)
      and state.stop is :draw(_)
      and state.machine == machine
      and state.example == example

  stop = machine.run(property.generator, edit example)
  Generation { property, machine, tape, example, stop }
}

// Answers the draw, and runs on to the next one.
pub fn Generation.choose(edit self, choice: Choice) {
  // A generator is never given a choice that's over its draw's limit.
  proved require @stop is :draw(limit) and choice <= limit
  claim @tape == old @tape + [choice] and @property == old @property

  @tape.push(choice)
  @machine.choose(@property.generator, choice)
  @stop = @machine.run(@property.generator, edit @example)
}

// Gives the example to the check, unless that's a command.
pub fn Generation.finish(take self) -> Run {
  proved require @stop is :ended(_)
  claim @property.makes(result) and result.tape == @tape and result.reply is none

  :ended(ending) = @stop else panic("the generator has ended")
  var example = take @example
  outcome = @property.judge(@machine, ending, edit example)
  Run { tape: take @tape, example, outcome }
}
