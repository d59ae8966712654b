// Holds the simplest failure so far, and decides which edits are kept.
//
// `attempt` is the only way to change it, so the code that proposes edits can't break its rules.
import ./answers { Answers }
import ./bytecode_check
import ./generation { generate }
import ./property { Property, Run, command_kind }
import ./recording { Recording }
import ./shell { NotRun, StoredReply }
import ./tapes { Choice, is_simpler, precedes }

pub data Effort {
  tried: Size = 0,
  kept: Size = 0,
  resumed: Size = 0,  // The tries that didn't have to start from the beginning.
  steps_skipped: Int = 0,
}

// `left_over` is how many of the edit's choices the generator didn't take, or 0 if it wasn't run.
pub type Decision = kept | dropped(left_over: Size)

pub data OutOfEdits {}

// `check_kind` is `bytecode_kind` or `command_kind`, and picks how `attempt` has an edit judged.
pub type Shrinker<check_kind> {
  edit_limit: Size,
  answers: Answers,
  pub readonly original: Run,
  pub readonly best: Recording,
  pub readonly effort: Effort = Effort {},
}
  claim @best.property.check.kind() == check_kind
  claim @answers.are_for(@best.property)
  claim if @original.reply is some(reply) {
    @answers.known(@original.example) == StoredReply(reply)
  }
  claim @best.draws.size == @best.run.tape.size
  claim @best.run.outcome == @original.outcome
  claim @best.run.tape == @original.tape or precedes(@best.run.tape, @original.tape)
  claim @effort.kept <= @effort.tried <= @edit_limit and @effort.resumed <= @effort.tried

pub fn Shrinker.new<check_kind>(
  property: Property,
  failure: Run,
  edit_limit: Size,
) -> Shrinker<check_kind> {
  proved require property.check.kind() == check_kind and property.makes(failure)

  Shrinker {
    edit_limit,
    answers: Answers(property, failure),
    original: failure,
    best: Recording(property, failure),
  }
}

pub fn Shrinker.tape(self) -> [Choice] { @best.run.tape }

// Each kept edit uses one of these up, which is why the loops that propose edits end.
pub spec fn Shrinker.edits_left(self) -> Int { @edit_limit - @effort.kept }

// It's a later state of the same shrinker. Its tape is no longer, and only a kept edit changes it.
pub spec fn Shrinker.follows(self, earlier: Shrinker<check_kind>) -> Bool {
  identical(@best.property, earlier.best.property)
    and identical(@original, earlier.original)
    and @edit_limit == earlier.edit_limit
    and @effort.kept >= earlier.effort.kept
    and @best.run.tape.size <= earlier.best.run.tape.size
    and (@effort.kept > earlier.effort.kept or identical(@best, earlier.best))
}

// Runs an edited tape, and decides whether to keep it. What's compared and kept is the choices
// that the generator really made, which differ from the edit's if that doesn't quite fit.
pub fn Shrinker.attempt(edit self, edited: [Choice]) -> Decision fails OutOfEdits {
  claim if succeeds and result is :kept {
    precedes(@best.run.tape, old @best.run.tape)
  } else {
    @best.run == old @best.run
  }

  // No good edit is dropped: it's judged just as its full replay would be.
  claim if generate(old @best.property, edited) returns full {
    is_better = precedes(edited, old @best.run.tape) and precedes(full.tape, old @best.run.tape)
    if succeeds {
      is_kept = result is :kept
      match @best.property.check {
        :bytecode(_) => if bytecode_check.judge(old @best.property, full) returns run {
          is_kept == (is_better and run.outcome == @original.outcome)
            and (not is_kept or @best.run == run)
        }

        // The answer for that replay's example decides, whether it's new or remembered.
        :command(_) => (not is_better or Answers.ask called)
          and (every Answers.ask(_, _, _, asked) returned _ { asked == full })
          and is_kept
            == (is_better and any Answers.ask returned run { run.outcome == @original.outcome })
          and (not is_kept or @best.run.is_of(full))
      }
    }
  }

  // No answer is forgotten or changed, and the command is only run through the memory of them.
  claim every example: List<Int> {
    if (old @answers).known(example) is some(stored) { @answers.known(example) == stored }
  }

  claim every Answers.ask returned run {
    if run.reply is some(reply) { @answers.known(run.example) == StoredReply(reply) }
  }

  claim never uses programs except [Answers.ask]

  // It only gives up at the limit on edits.
  claim if fails { @effort.tried == @edit_limit }

  claim @follows(old self)
    and if succeeds { (result is :kept) == (@effort.kept > old @effort.kept) }

  if not is_simpler(edited, @tape()) { return :dropped(0) }
  if @effort.tried >= @edit_limit { fail OutOfEdits {} }

  resumed = @best.resume(edited)
  @effort.tried += 1
  @effort.resumed += Int(resumed.steps_skipped > 0)
  @effort.steps_skipped = @effort.steps_skipped.saturating_add(resumed.steps_skipped)

  generated = take resumed.generated else return :dropped(0)
  left_over = max(edited.size - generated.tape.size, 0)
  run = if check_kind == command_kind {
    @answers.ask(@best.property, edited, generated) catch NotRun(_) { return :dropped(left_over) }
  } else {
    bytecode_check.judge(@best.property, generated)
  }

  if run.outcome != @best.run.outcome or not is_simpler(run.tape, @tape()) {
    return :dropped(left_over)
  }

  @effort.kept += 1
  if check_kind == command_kind { @answers.follow_edit(edited, run.tape) }
  @best.switch_to(run)
  :kept
}
