// Looks for a failure by giving the generator random choices.
import random
import ./bytecode_check
import ./command_check
import ./generation { Generation }
import ./property { Generated, Property, Run, bytecode_kind, command_kind }
import ./replaying { tape_replays }
import ./shell { CommandLine }
import ./tapes { Choice }

pub data Search {
  passed: Int = 0,
  discarded: Int = 0,
  unfinished: Int = 0,
  found: Run? = none,  // The first run that failed the check, or showed a bug in the generator.
}

pub fn search(property: Property, seed: Int, run_count: Int) -> Search {
  require run_count >= 0
  claim never panics

  // It only gives up if a command couldn't be run.
  claim if property.check is :bytecode(_) { succeeds }

  // What it finds comes from the generator, and its tape replays it.
  claim if succeeds and result.found is some(run) {
    property.makes(run)
      and property.replays(run)
      and run.outcome is :failed(_) | :generator_fault(_) | :not_a_byte
  }

  // It only comes back with nothing once it has made every run.
  claim if succeeds and result.found is none { result.total() == run_count }

  // Each count is of the runs that had that outcome, and it stops at the first with any other.
  claim if succeeds and property.check is :bytecode(_) {
    result.counts(property, seed, result.total())
      and if result.found is some(run) {
        result.total() < run_count and run == random_run(property, seed, result.total())
      } else {
        true
      }
  }

  // It never says that anything passed when nothing was tested.
  claim if succeeds and result.passed > 0 {
    any run: Run { property.is_pass(run) }
  }

  // A command's passes are the runs in which it exited with 0, and it could be run every time.
  claim if succeeds and property.check is :command(_) {
    result.passed == commands_that_passed() and CommandLine.run never failed
  }

  match property.check {
    :bytecode(_) => search_with_bytecode(property, seed, run_count)
    :command(_) => search_with<command_kind>(property, seed, run_count)
  }
}

fn search_with_bytecode(property: Property, seed: Int, run_count: Int) -> Search {
  require run_count >= 0
  proved require property.check is :bytecode(_)
  claim terminates

  search_with<bytecode_kind>(property, seed, run_count)
}

fn search_with<check_kind>(property: Property, seed: Int, run_count: Int) -> Search {
  proved require property.check.kind() == check_kind
  require run_count >= 0

  var tally = Search {}
  for number in 0..run_count {
    invariant tally.found is none and tally.total() == number
    invariant if property.check is :bytecode(_) { tally.counts(property, seed, number) }
    invariant if property.check is :command(_) {
      tally.passed == commands_that_passed() and CommandLine.run never failed
    }

    invariant if tally.passed > 0 {
      any run: Run { property.is_pass(run) }
    }

    generated = generate_at_random(property, seed, number)
    run = if check_kind == command_kind {
      command_check.ask(property, generated)
    } else {
      bytecode_check.judge(property, generated)
    }

    proof tape_replays(property, run)
    match run.outcome {
      :passed => tally.passed += 1
      :discarded => tally.discarded += 1
      :unfinished => tally.unfinished += 1
      :failed(_) | :generator_fault(_) | :not_a_byte => return Search { ..tally, found: run }
    }
  }

  tally
}

spec fn Search.total(self) -> Int { @passed + @discarded + @unfinished }

spec fn commands_that_passed() -> Int {
  CommandLine.run.calls.count(call => call.result is some(reply) and reply.status is :exited(0))
}

// The counts are those of the seed's first runs.
spec fn Search.counts(self, property: Property, seed: Int, run_count: Int) -> Bool {
  require property.check is :bytecode(_)

  numbers = range_list(0, run_count)
  @passed == numbers.count(number => random_run(property, seed, number)?.outcome is some(:passed))
    and @discarded
      == numbers.count(number => random_run(property, seed, number)?.outcome is some(:discarded))
    and @unfinished
      == numbers.count(number => random_run(property, seed, number)?.outcome is some(:unfinished))
}

// This is for claims. To a proof, it's none if the run doesn't return.
fn random_run(property: Property, seed: Int, number: Int) -> Run? {
  proved require property.check is :bytecode(_)

  bytecode_check.judge(property, generate_at_random(property, seed, number))
}

// A draw with a lower limit than this is always even, since generators use those as weighted coins.
const wide_limit = 256

// Even choices from a wide range hardly ever hit an edge or repeat each other, which is where bugs
// are. So every second run makes a quarter of its wide choices that way.
fn generate_at_random(property: Property, seed: Int, number: Int) -> Generated {
  claim property.generates(result)

  var rng = random.stream(seed, number), earlier = List<Choice>(), generation = Generation(property)
  while generation.stop is :draw(limit) {
    invariant generation.property == property
    decreases generation.machine.steps_left

    may_be_awkward = number % 2 == 1 and limit >= wide_limit
    choice = if may_be_awkward and rng.below(4) == 0 {
      awkward_choice(edit rng, limit, earlier)
    } else {
      even_choice(edit rng, limit)
    }

    if may_be_awkward { earlier.push(choice) }
    generation.choose(choice)
  }

  generation.finish()
}

fn even_choice(edit rng: random.Rng, limit: Choice) -> Choice {
  claim result <= limit

  if limit == Int.max_value() { Int(rng.next() >> 1) } else { rng.below(limit + 1) }
}

// Returns a small choice, one at or just under the limit, or one at or just under an earlier one.
fn awkward_choice(edit rng: random.Rng, limit: Choice, earlier: [Choice]) -> Choice {
  require limit >= wide_limit
  claim result <= limit

  anchor = match rng.below(3) {
    0 => return rng.below(4)
    1 => limit
    else => min(rng.choice(earlier) else limit, limit)
  }

  anchor - rng.below(min(anchor, 1) + 1)
}
