// Looks for a failure by giving the generator random choices.
import random
import ./generation { Generation }
import ./property { Property, Run }
import ./replaying { tape_replays }
import ./tapes { Choice }

pub data Search {
  passed: Int = 0,
  discarded: Int = 0,
  unfinished: Int = 0,
  found: Run? = none,  // The first run that failed the check, or showed a bug in the generator.
}

pub fn search(property: Property, seed: Int, run_count: Int) -> Search {
  require run_count >= 0

  // What it finds comes from the generator, and its tape replays it.
  claim if result.found is some(run) { property.makes(run) and property.replay(run.tape) == run }

  // It only comes back with nothing once it has made every run.
  claim if result.found is none {
    result.passed + result.discarded + result.unfinished == run_count
  }

  var tally = Search {}
  for number in 0..run_count {
    run = random_run(property, seed, number)
    proof tape_replays(property, run)
    match run.outcome {
      :passed => tally.passed += 1
      :discarded => tally.discarded += 1
      :unfinished => tally.unfinished += 1
      :failed(_) | :generator_fault(_, _) => return Search { ..tally, found: run }
    }
  }

  tally
}

// A draw with a lower limit than this is always even, since generators use those as weighted coins.
const wide_limit = 256

// Even choices from a wide range hardly ever hit an edge or repeat each other, which is where bugs
// are. So every second run makes a quarter of its wide choices that way.
fn random_run(property: Property, seed: Int, number: Int) -> Run {
  var rng = random.stream(seed, number), earlier = List<Choice>(), generation = Generation(property)
  while generation.stop is :draw(limit) {
    may_be_awkward = number % 2 == 1 and limit >= wide_limit
    choice = if may_be_awkward and rng.below(4) == 0 {
      awkward_choice(edit rng, limit, earlier)
    } else {
      even_choice(edit rng, limit)
    }

    if may_be_awkward { earlier.push(choice) }
    generation.choose(choice)
  }

  generation.finish()
}

fn even_choice(edit rng: random.Rng, limit: Choice) -> Choice {
  claim result <= limit

  if limit == Int.max_value() { Int(rng.next() >> 1) } else { rng.below(limit + 1) }
}

// Returns a small choice, one at or just under the limit, or one at or just under an earlier one.
fn awkward_choice(edit rng: random.Rng, limit: Choice, earlier: [Choice]) -> Choice {
  require limit >= wide_limit
  claim result <= limit

  anchor = match rng.below(3) {
    0 => return rng.below(4)
    1 => limit
    else => min(rng.choice(earlier) else limit, limit)
  }

  anchor - rng.below(min(anchor, 1) + 1)
}
