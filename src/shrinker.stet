// Holds the simplest failure so far, and decides which edits are kept.
//
// `attempt` is the only way to change it, so the code that proposes edits can't break its rules.
import ./property { Property, Run }
import ./recording { Recording }
import ./tapes { Choice, is_simpler, precedes }

pub data Effort { tried: Size = 0, kept: Size = 0 }

pub data OutOfEdits {}

pub type Shrinker {
  property: Property,
  edit_limit: Size,
  pub readonly original: Run,
  pub readonly best: Run,
  pub readonly recording: Recording,  // Of the best run.
  pub readonly effort: Effort = Effort {},
}
  claim @best.outcome == @original.outcome
  claim @best.tape == @original.tape or precedes(@best.tape, @original.tape)

pub fn Shrinker.new(property: Property, failure: Run, edit_limit: Size) -> Shrinker {
  recording = Recording(property, failure.tape)
  Shrinker { property, edit_limit, original: failure, best: failure, recording }
}

// Runs an edited tape, and returns whether it was kept. What's compared and kept is the choices
// that the generator really made, which differ from the edit's if that doesn't quite fit.
pub fn Shrinker.attempt(edit self, edited: [Choice]) -> Bool fails OutOfEdits {
  claim if succeeds and result { precedes(@best.tape, old @best.tape) } else { @best == old @best }

  if not is_simpler(edited, @best.tape) { return false }
  if @effort.tried >= @edit_limit { fail OutOfEdits {} }
  @effort.tried += 1

  run = @property.replay(edited)
  if run.outcome != @best.outcome or not is_simpler(run.tape, @best.tape) { return false }
  @effort.kept += 1
  @recording = Recording(@property, run.tape)
  @best = run
  true
}
