// Simplifies a failure, by trying each kind of edit until none of them helps.
import ./command_check
import ./editor { Editor }
import ./property { Property, Run, bytecode_kind, command_kind }
import ./replaying { tape_replays }
import ./shrinker { Effort, Shrinker }
import ./tapes { precedes }

pub data Shrunk {
  run: Run,
  effort: Effort,
  is_complete: Bool,       // False if it reached the limit on edits.
  is_flaky: Bool = false,  // The command didn't fail the same check when it was run again.
}

pub fn shrink(property: Property, failure: Run, edit_limit: Size) -> Shrunk {
  proved require property.makes(failure)

  // No failure crashes it.
  claim never panics

  claim property.makes(result.run)
  claim result.run.outcome == failure.outcome
  claim result.run.tape == failure.tape or precedes(result.run.tape, failure.tape)
  claim property.replays(result.run)

  // Unless it's flaky, the command gave this outcome in the run that the result's reply is from,
  // and then in another.
  claim if property.check is :command(_)
      and result.run.outcome is :failed(_)
      and not result.is_flaky {
    result.run.reply is not none
      and last command_check.confirms(_, confirmed) returned true
      and confirmed == result.run
  }

  claim if property.check is :bytecode(_) { not result.is_flaky }

  if property.check is :bytecode(_) { return shrink_with_bytecode(property, failure, edit_limit) }
  shrunk = shrink_with<command_kind>(property, failure, edit_limit)
  is_flaky = shrunk.run.reply is not none and not command_check.confirms(property, shrunk.run)
  Shrunk { ..shrunk, is_flaky }
}

fn shrink_with_bytecode(property: Property, failure: Run, edit_limit: Size) -> Shrunk {
  proved require property.check is :bytecode(_) and property.makes(failure)
  claim terminates

  shrink_with<bytecode_kind>(property, failure, edit_limit)
}

fn shrink_with<check_kind>(property: Property, failure: Run, edit_limit: Size) -> Shrunk {
  proved require property.check.kind() == check_kind and property.makes(failure)

  var editor = Editor { shrinker: Shrinker.new<check_kind>(property, failure, edit_limit) }
  var is_complete = true
  editor.edit_until_stuck() catch _ { is_complete = false }

  shrinker = editor.shrinker
  proof tape_replays(property, shrinker.best.run)
  Shrunk { run: shrinker.best.run, effort: shrinker.effort, is_complete }
}
