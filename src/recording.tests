import random
import ./helpers { property_of, random_sources, random_tape, sample }
import ./machine { max_space }
import ./property { Outcome }

test "each choice is recorded with its call, and calls without choices are left out" {
  generator = """
    fn main
      call wrapper
      call silent
      x = draw 7
      call leaf
      call leaf
    fn wrapper
      call leaf
    fn leaf
      x = draw 5
    fn silent
    """
  property = property_of(generator, "fn main")
  recording = Recording(property, property.replay([1, 2, 3, 4]))
  expect recording.draws == [
    Draw { line: 10, limit: 5, call: 2 },
    Draw { line: 4, limit: 7, call: 0 },
    Draw { line: 10, limit: 5, call: 3 },
    Draw { line: 10, limit: 5, call: 4 },
  ]
  expect recording.calls == [
    Call { function: 0, site: 0, caller: none, depth: 0, start: 0, end: 4 },
    Call { function: 1, site: 1, caller: 0, depth: 1, start: 0, end: 1 },
    Call { function: 2, site: 7, caller: 1, depth: 2, start: 0, end: 1 },
    Call { function: 2, site: 4, caller: 0, depth: 1, start: 2, end: 3 },
    Call { function: 2, site: 5, caller: 0, depth: 1, start: 3, end: 4 },
  ]
}

// Puts up to three random choices in place of up to three others.
fn random_edit(edit rng: random.Rng, tape: [Choice]) -> List<Choice> {
  start = rng.below(tape.size + 1)
  end = min(start + rng.below(4), tape.size)
  middle = random_tape(edit rng)
  tape[..start] + middle.first_items(rng.below(4)) + tape[end..]
}

// Makes a series of edits to a random program's tape, and returns how many were resumed. It
// switches to some of them, so that later ones use a mix of old saves and new ones.
fn compare_resumed_edits(edit rng: random.Rng) -> Int {
  sources = random_sources(edit rng)
  space: Space = if rng.below(4) == 0 { rng.below(300) } else { max_space }
  property = property_of(sources.generator, sources.check, 100 + rng.below(2000), space)
  var recording = Recording(property, property.replay(random_tape(edit rng))), resumed_count = 0
  for _ in 0..30 {
    edited = random_edit(edit rng, recording.run.tape)
    full = generate(property, edited)
    resumed = recording.resume(edited)
    expect resumed.generated
      == if full.tape.size <= recording.run.tape.size { some(full) } else { none }
    resumed_count += Int(resumed.steps_skipped > 0)
    if rng.below(4) == 0 {
      run = property.replay(edited)
      recording.switch_to(run)
      expect recording == Recording(property, run)
    }
  }

  resumed_count
}

test "resuming gives exactly the result of a full replay" (seed: Int) {
  var rng = random.new(seed)
  for _ in 0..10 { _ = compare_resumed_edits(edit rng) }
}

test "many of those edits really are resumed" {
  var rng = random.new(1), resumed_count = 0
  for _ in 0..200 { resumed_count += compare_resumed_edits(edit rng) }
  expect resumed_count > 1000
}

test "a resumed.generated runs out of steps just where a full replay does" {
  tape = [Choice(1), Choice(5)].repeat(20) + [Choice(0)]
  edited = tape[..39] + [Choice(4), Choice(0)]
  var outcomes = List<Outcome>()
  for step_limit in 250..330 {
    property = property_of(sample("list.gen"), "fn main", step_limit)
    resumed = Recording(property, property.replay(tape)).resume(edited)
    expect resumed.generated == generate(property, edited) and resumed.steps_skipped > 0
    outcomes.push_unique(property.replay(edited).outcome)
  }

  expect outcomes == [:unfinished, :passed]
}

test "slow work before a draw is skipped when that draw is edited" {
  generator = "fn main\nagain:\ni = i + 1\nif i < 1000 goto again\nx = draw 9\nemit x"
  property = property_of(generator, "fn main")
  expect Recording(property, property.replay([5])).resume([2])
    == Resumed { generated: generate(property, [2]), steps_skipped: 2000 }
}

test "the saves of a deep recursion take no more room than its steps" {
  generator = "fn main\nmore = draw 1\nif more == 0 goto done\ncall main\ndone:"
  property = property_of(generator, "fn main", 50_000)
  recording = Recording(property, property.replay(List.filled(5000, Choice(1))))
  expect recording.calls.size == 5001
  expect recording.saves.sum(save => save.generator.footprint()) <= 50_000
}

test "the saves fit in a run's space, however many steps it takes" {
  wait = "i = 0\nwait:\ni = i + 1\nif i < 200 goto wait"
  generator = "fn main\nx = alloc 100\nagain:\n{wait}\nx = draw 9\nemit x\nif x > 0 goto again"
  property = property_of(generator, "fn main", space: 1000)
  tape = List.filled(100, Choice(5))
  recording = Recording(property, property.replay(tape))
  expect 500 < recording.saves.sum(save => save.generator.footprint()) <= 1000

  // An edit that's far past the last save is resumed from that one.
  resumed = recording.resume(tape[..90])
  expect resumed.generated == generate(property, tape[..90]) and resumed.steps_skipped > 0
}
