// Judges an example by running the user's command on it.
import ./messages { label }
import ./property { Generated, Outcome, Property, Run, is_meant }
import ./shell { CommandLine, NotRun, Reply }

pub fn ask(property: Property, take generated: Generated) -> Run fails NotRun {
  proved require property.check is :command(_) and property.generates(generated)
  claim never panics
  claim if succeeds { property.makes(result) and result.is_of(old generated) }

  // An example that already has an outcome keeps it, and isn't sent.
  claim if old generated.early_outcome is some(outcome) {
    succeeds and result.outcome == outcome and result.reply is none and CommandLine.run never called
  }

  // Any other gets the reply from a run that's made just for this call.
  claim if old generated.early_outcome is none { CommandLine.run.calls.size == 1 }
  claim if succeeds and old generated.early_outcome is none {
    any CommandLine.run returned reply { result.reply == reply }
  }

  if generated.early_outcome.take() is some(outcome) { return generated.into_run(outcome) }
  :command(command) = property.check else panic("the check is a command")
  reply = command.run(generated.example, property.generator.shows_text)
  with_reply(generated, reply)
}

pub fn with_reply(take generated: Generated, take reply: Reply) -> Run {
  proved require reply.example == generated.example

  generated.into_run(outcome_of(reply), reply)
}

// Runs the command once more, and returns whether it gives this example the same outcome. A
// remembered answer won't do here, since it would always agree.
pub fn confirms(property: Property, run: Run) -> Bool {
  proved require property.makes(run) and run.reply is not none
  claim property.check is :command(_) and CommandLine.run.calls.size == 1
  claim result
    == any CommandLine.run(_, example, _) returned again {
      example == run.example and is_meant(run.outcome, again)
    }

  :command(command) = property.check else panic("only a command replies")
  again = command.run(run.example, property.generator.shows_text) catch _ { return false }
  outcome_of(again) == run.outcome
}

fn outcome_of(reply: Reply) -> Outcome {
  claim is_meant(result, reply)

  match reply.status {
    :exited(0) => :passed
    :exited(77) => :discarded
    :exited(code) => :failed(:exited(code, label(reply.message)))
    :killed(signal) => :failed(:killed(signal, label(reply.message)))
    :timed_out => :failed(:timed_out)
  }
}
