// Judges an example by running the user's command on it.
import ./messages { label }
import ./property { Outcome, Property, Run, is_meant }
import ./shell { CommandLine, NotRun, Reply }

// Runs the command, if the example awaits it. Any other run is left as it is.
pub fn ask(property: Property, take run: Run) -> Run fails NotRun {
  proved require property.makes(run)
  claim never panics
  claim if old run.outcome is not :awaits_command { succeeds and result == old run }
  claim if succeeds {
    property.makes(result)
      and result.tape == old run.tape
      and result.example == old run.example
      and result.outcome is not :awaits_command
  }

  claim if property.check is :bytecode(_) { CommandLine.run never called }

  // The reply is from a run that's made just for this call.
  claim if old run.outcome is :awaits_command {
    CommandLine.run.calls.size == 1
  } else {
    CommandLine.run never called
  }

  claim if succeeds and old run.outcome is :awaits_command {
    any CommandLine.run returned reply { result.reply == reply }
  }

  if run.outcome is not :awaits_command { return run }
  :command(command) = property.check else panic("only a command is awaited")
  reply = command.run(run.example, property.generator.shows_text)
  with_reply(run, reply)
}

pub fn with_reply(take run: Run, take reply: Reply) -> Run {
  proved require reply.example == run.example

  Run { ..run, outcome: outcome_of(reply), reply }
}

// Runs the command once more, and returns whether it gives this example the same outcome. A
// remembered answer won't do here, since it would always agree.
pub fn confirms(property: Property, run: Run) -> Bool {
  proved require property.makes(run) and run.reply is not none
  claim property.check is :command(_) and CommandLine.run.calls.size == 1
  claim result
    == any CommandLine.run(_, example, _) returned again {
      example == run.example and is_meant(run.outcome, again)
    }

  :command(command) = property.check else panic("only a command replies")
  again = command.run(run.example, property.generator.shows_text) catch _ { return false }
  outcome_of(again) == run.outcome
}

fn outcome_of(reply: Reply) -> Outcome {
  claim is_meant(result, reply)

  match reply.status {
    :exited(0) => :passed
    :exited(77) => :discarded
    :exited(code) => :failed(:exited(code, label(reply.message)))
    :killed(signal) => :failed(:killed(signal, label(reply.message)))
    :timed_out => :failed(:timed_out)
  }
}
