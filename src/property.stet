// A generator and a check, and what happens when one's example is given to the other.
import ./bytecode { Program }
import ./machine { Ending, Machine, Problem, Space, max_space }
import ./tapes { Choice }

pub data Property {
  generator: Program,
  check: Program,
  step_limit: Int,           // The generator and the check each get this many steps in each run.
  space: Space = max_space,  // They each get this much too. Only tests make it smaller.
}

// Two runs fail the same check if their Failures are equal. A check that runs out of steps has no
// line, since it's chance where in a loop that happens.
pub type Failure = fault(Problem, line: Int) | out_of_steps

pub type Outcome =
  | passed
  | failed(Failure)
  | discarded   // An `assume` was false.
  | unfinished  // The generator ran out of steps.
  | generator_fault(Problem, line: Int)

pub data Run { tape: List<Choice>, example: List<Int>, outcome: Outcome }

// Runs a generator on from where it is to its end. `choose` is given the machine that's waiting at
// each draw, the example's size so far, and the draw's limit.
pub fn Property.generate<E>(
  self,
  edit generator: Machine,
  edit example: List<Int>,
  choose: fn(Machine, Size, Choice) -> Choice fails E,
) -> Ending {
  loop {
    match generator.run(@generator, edit example) {
      :draw(limit) => {
        choice = choose(generator, example.size, limit)
        generator.choose(@generator, choice)
      }
      :ended(ending) => return ending
    }
  }
}

// Runs the generator from the start and then the check. `choose` is given each draw's position on
// the tape and its limit.
pub fn Property.run(self, choose: fn(Size, Choice) -> Choice) -> Run {
  var generator = Machine(@generator, @step_limit, @space)
  var tape = List<Choice>(), example = List<Int>()
  ending = @generate(edit generator, edit example, (_, _, limit) => {
    choice = choose(tape.size, limit)
    tape.push(choice)
    choice
  })

  outcome = @judge(ending, edit example)
  Run { tape, example, outcome }
}

// A full replay. The result's tape has the choices that were really made, so it equals `tape` only
// if that fits the generator.
pub fn Property.replay(self, tape: [Choice]) -> Run {
  @run((position, limit) => fitted_choice(tape, position, limit))
}

// After an edit, a choice may be read by a draw that it wasn't made for. So one that's too large is
// lowered to the draw's limit, and a tape that ends early goes on with zeros.
pub fn fitted_choice(tape: [Choice], position: Size, limit: Choice) -> Choice {
  // A generator is never given a choice that a random draw couldn't have given it.
  claim result <= limit
  claim if position < tape.size and tape[position] <= limit { result == tape[position] }

  if position < tape.size { min(tape[position], limit) } else { 0 }
}

// Runs the check, if the generator finished its example. A check can't emit, so it leaves the
// example as it is.
pub fn Property.judge(self, generator_ending: Ending, edit example: List<Int>) -> Outcome {
  match generator_ending {
    :returned => {}
    :discarded => return :discarded
    :out_of_steps => return :unfinished
    :fault(problem, line) => return :generator_fault(problem, line)
  }

  var check = Machine(@check, @step_limit, @space)
  :ended(ending) = check.run(@check, edit example) else panic("a check can't draw")
  match ending {
    :returned => :passed
    :discarded => :discarded
    :out_of_steps => :failed(:out_of_steps)
    :fault(problem, line) => :failed(:fault(problem, line))
  }
}
