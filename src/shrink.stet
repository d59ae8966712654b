// Simplifies a failure, by trying each kind of edit until none of them helps.
import ./command_check
import ./deleting
import ./lowering
import ./property { Property, Run, bytecode_kind, command_kind }
import ./replaying { tape_replays }
import ./shrinker { Effort, Shrinker }
import ./tapes { precedes }

pub data Shrunk {
  run: Run,
  effort: Effort,
  is_complete: Bool,       // False if it reached the limit on edits.
  is_flaky: Bool = false,  // The command didn't fail the same check when it was run again.
}

pub fn shrink(property: Property, failure: Run, edit_limit: Size) -> Shrunk {
  proved require property.makes(failure)

  // No failure crashes it.
  claim never panics

  claim property.makes(result.run)
  claim result.run.outcome == failure.outcome
  claim result.run.tape == failure.tape or precedes(result.run.tape, failure.tape)
  claim property.replays(result.run)

  // Unless it's flaky, the command gave this outcome in the run that the result's reply is from,
  // and then in another.
  claim if property.check is :command(_)
      and result.run.outcome is :failed(_)
      and not result.is_flaky {
    result.run.reply is not none
      and last command_check.confirms(_, confirmed) returned true
      and confirmed == result.run
  }

  claim if property.check is :bytecode(_) { not result.is_flaky }

  if property.check is :bytecode(_) { return shrink_with_bytecode(property, failure, edit_limit) }
  shrunk = shrink_with<command_kind>(property, failure, edit_limit)
  is_flaky = shrunk.run.reply is not none and not command_check.confirms(property, shrunk.run)
  Shrunk { ..shrunk, is_flaky }
}

fn shrink_with_bytecode(property: Property, failure: Run, edit_limit: Size) -> Shrunk {
  proved require property.check is :bytecode(_) and property.makes(failure)
  claim terminates

  shrink_with<bytecode_kind>(property, failure, edit_limit)
}

fn shrink_with<check_kind>(property: Property, failure: Run, edit_limit: Size) -> Shrunk {
  proved require property.check.kind() == check_kind and property.makes(failure)

  var shrinker = Shrinker.new<check_kind>(property, failure, edit_limit), is_complete = true
  edit_until_stuck(edit shrinker) catch _ { is_complete = false }

  proof tape_replays(property, shrinker.best.run)
  Shrunk { run: shrinker.best.run, effort: shrinker.effort, is_complete }
}

fn edit_until_stuck<check_kind>(edit shrinker: Shrinker<check_kind>) {
  claim shrinker.follows(old shrinker)

  // A long tape gets these twice before the slower edits, since one line may free an earlier one,
  // as lists' items do their lengths.
  if shrinker.tape().size >= lowering.many_choices { edit_in_bulk(edit shrinker) }

  // Small changes may come in a cycle of any number of rounds, so the tape that they're measured
  // from is held for twice as many each time.
  var earlier = copy shrinker.tape(), rounds = Size(0)
  while edit_once(edit shrinker) {
    invariant rounds <= shrinker.effort.kept
    decreases shrinker.edits_left()

    rounds += 1
    if lowering.repeat_change(edit shrinker, earlier) { rounds = 0 }
    if rounds == 0 or rounds.is_power_of_two() { earlier = copy shrinker.tape() }
  }
}

// One round of edits. It returns whether any was kept.
fn edit_once<check_kind>(edit shrinker: Shrinker<check_kind>) -> Bool {
  claim shrinker.follows(old shrinker)
  claim if succeeds { result == (shrinker.effort.kept > old shrinker.effort.kept) }

  kept = shrinker.effort.kept
  edit_in_bulk(edit shrinker)
  deleting.delete_calls(edit shrinker)
  deleting.delete_choices(edit shrinker)
  lowering.lower_duplicates(edit shrinker)
  lowering.lower_choices(edit shrinker)
  lowering.lower_pairs(edit shrinker)
  if shrinker.effort.kept > kept { return true }

  // These seldom help, so they wait until nothing else does.
  deleting.empty_calls(edit shrinker)
  lowering.nudge_choices(edit shrinker)
  shrinker.effort.kept > kept
}

// These take the fewest tries, so even a tape that uses up the limit on edits gets their benefit.
fn edit_in_bulk<check_kind>(edit shrinker: Shrinker<check_kind>) {
  claim shrinker.follows(old shrinker)

  // A list is shortened first, since a large sum needs nearly all of its items once they're small.
  deleting.shorten_loops(edit shrinker)
  lowering.lower_lines(edit shrinker)
  lowering.gather_lines(edit shrinker)
}
