// Judges an example by running a bytecode check on it.
import ./machine { Machine }
import ./property { Fault, Generated, Outcome, Property, Run }

pub fn judge(property: Property, take generated: Generated) -> Run {
  proved require property.check is :bytecode(_) and property.generates(generated)

  // No check or example crashes it or hangs it.
  claim never panics
  claim terminates
  claim property.makes(result) and result.is_of(old generated) and result.reply is none

  if generated.early_outcome.take() is some(outcome) { return generated.into_run(outcome) }
  :bytecode(program) = property.check else panic("the check is bytecode")

  // A check can't emit, so it leaves the example as it is.
  var check = Machine(program, property.step_limit, property.space)
  :ended(ending) = check.run(program, edit generated.example) else panic("a check can't draw")
  outcome: Outcome = match ending {
    :returned => :passed
    :discarded => :discarded
    :out_of_steps => :failed(:out_of_steps)
    :fault(problem, line) =>
      :failed(:fault(Fault { problem, line, callers: check.callers(program) }))
  }

  generated.into_run(outcome)
}
