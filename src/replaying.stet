// Lemmas about replays. Nothing here is compiled.
import ./generation { generate }
import ./property { Property, Run }
import ./tapes { Choice }

// On the way to any state, the generator waited for each choice, with the start of that example.
pub proof fn passes_through(property: Property, choices: [Choice], count: Int) {
  require property.state_after(choices) is not none, 0 <= count <= choices.size
  claim property.state_after(choices) is some(last)
    and property.state_after(choices[..count]) is some(earlier)
    and earlier.example.is_prefix_of(last.example)
    and (count == choices.size or earlier.stop is :draw(limit) and choices[count] <= limit)

  if count < choices.size { passes_through(property, choices[..choices.size - 1], count) }
}

// An offered tape decides each choice, so two runs of it agree for as long as they both go on.
proof fn choices_agree(
  property: Property,
  offered: [Choice],
  a: [Choice],
  b: [Choice],
  count: Int,
) {
  require property.fits(offered, a), property.fits(offered, b), 0 <= count <= min(a.size, b.size)
  claim a[..count] == b[..count]

  if count > 0 { choices_agree(property, offered, a, b, count - 1) }
}

// Whoever gives the generator an offered tape's choices is partway through that tape's replay.
pub proof fn is_partway(property: Property, offered: [Choice], made: [Choice]) {
  require property.state_after(made) is not none, property.fits(offered, made)
  claim if generate(property, offered) returns full {
    made.is_prefix_of(full.tape)
      and property.state_after(made) is some(state)
      and (state.stop is :ended(_)) == (made.size == full.tape.size)
  }

  full = generate(property, offered)
  choices_agree(property, offered, made, full.tape, min(made.size, full.tape.size))
}

pub proof fn faults_have_lines(property: Property, run: Run) {
  require property.makes(run)
  claim if run.outcome is :failed(:fault(fault)) {
    property.check is :bytecode(check) and fault.is_in(check)
  }

  claim if run.outcome is :generator_fault(fault) { fault.is_in(property.generator) }
}

// The tape of a run that the generator makes replays that very run, but for what a command said.
pub proof fn tape_replays(property: Property, run: Run) {
  require property.makes(run)
  claim property.replays(run)

  tape_fits(property, run)
  is_partway(property, run.tape, run.tape)
}

pub proof fn tape_fits(property: Property, run: Run) {
  require property.makes(run)
  claim property.fits(run.tape, run.tape)

  prove every at in 0..run.tape.size { property.is_fitted(run.tape, run.tape, at) } by {
    passes_through(property, run.tape, at)
  }
}

// Offered choices lead to just one example, which is the one that their replay has.
pub proof fn replay_gives(property: Property, offered: [Choice], example: [Int]) {
  require property.leads_to(offered, example), offered.size <= Size.max_items()
  claim generate(property, offered).example == example

  prove every made: List<Choice> {
    if property.emits(made, example) and property.fits(offered, made) {
      generate(property, offered).example == example
    }
  } by {
    if property.emits(made, example) and property.fits(offered, made) {
      is_partway(property, offered, made)
    }
  }
}
