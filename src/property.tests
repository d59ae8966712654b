import random
import ./helpers {
  property_of, random_calls, random_nested_check, random_sources, random_tape, sample,
}
import ./model { Span }
import ./recording { Recording }

// Compares the run and its recorded calls with the model's, and returns the outcome.
fn compare(
  generator: Str,
  check: Str,
  step_limit: Int,
  tape: [Choice],
  space: Space = max_space,
) -> Outcome {
  property = property_of(generator, check, step_limit, space)
  (expected, spans) = model.replay(generator, check, step_limit, tape, space)
  expect property.replay(tape) == expected

  recorded = Recording(property, expected).calls.map(call => Span {
    name: property.generator.functions[call.function].name,
    start: call.start,
    end: call.end,
  })

  expect recorded == spans
  expected.outcome
}

fn compare_random_programs(edit rng: random.Rng) -> Outcome {
  sources = random_sources(edit rng)
  step_limit = if rng.below(3) == 0 { rng.below(200) } else { 1000 }
  compare(sources.generator, sources.check, step_limit, random_tape(edit rng))
}

test "random programs run as they do in the plain interpreter" (seed: Int) {
  var rng = random.new(seed)
  for _ in 0..5 { _ = compare_random_programs(edit rng) }
}

test "they run out of space where they do in the plain interpreter" (seed: Int) {
  var rng = random.new(seed)
  for _ in 0..5 {
    sources = random_sources(edit rng)
    _ = compare(sources.generator, sources.check, 1000, random_tape(edit rng), rng.below(80))
  }
}

test "those programs reach every kind of outcome" {
  var rng = random.new(1)
  outcomes = List.filled_by(500, _ => compare_random_programs(edit rng))
  expect outcomes.count(outcome => outcome is :passed) >= 20
  expect outcomes.count(outcome => outcome is :failed(_)) >= 100
  expect outcomes.has(:discarded) and outcomes.has(:unfinished)
  expect outcomes.any(outcome => outcome is :generator_fault(_))
}

// Compares a check whose functions call each other at random, and a generator whose functions do.
fn compare_random_calls(edit rng: random.Rng) -> [Outcome; 2] {
  sources = random_nested_check(edit rng)
  generator = random_calls(edit rng, "x = draw 9")
  space: Space = if rng.below(4) == 0 { rng.below(200) } else { max_space }
  [
    compare(sources.generator, sources.check, 1000, random_tape(edit rng), space),
    compare(generator, "fn main", 1000, random_tape(edit rng), space),
  ]
}

test "a fault has the callers that it has in the plain interpreter" (seed: Int) {
  var rng = random.new(seed)
  for _ in 0..5 { _ = compare_random_calls(edit rng) }
}

test "those faults have from no callers to three" {
  var rng = random.new(1), in_checks = Set<Int>(), in_generators = Set<Int>()
  for _ in 0..300 {
    [checked, generated] = compare_random_calls(edit rng)
    if checked is :failed(:fault(fault)) { in_checks.add(fault.callers.size) }
    if generated is :generator_fault(fault) { in_generators.add(fault.callers.size) }
  }

  expect in_checks.keys().sorted() == [0, 1, 2, 3]
  expect in_generators.keys().sorted() == [0, 1, 2, 3]
}

test "the samples run as they do in the plain interpreter" (seed: Int) {
  var rng = random.new(seed)
  (generator, check) = each(
    ("list.gen", "sort.check"),
    ("counted.gen", "total.check"),
    ("counted.gen", "zigzag.check"),
    ("expression.gen", "calculator.check"),
  )
  _ = compare(sample(generator), sample(check), 5000, random_tape(edit rng))
}

fn with_variable_renamed(source: Str, from: Str, to: Str) -> Text {
  source.lines()
    .map(line => line.words().map(word => if word == from { to } else { word }).join(" "))
    .join("\n")
}

// These are odd names, and words that also mean something else in those programs.
test "what a variable is called makes no difference to a run" (seed: Int) {
  var rng = random.new(seed)
  sources = random_sources(edit rng)
  tape = random_tape(edit rng)
  expected = property_of(sources.generator, sources.check, 1000).replay(tape)
  for name in "_ __ _0 B main f again out show text result unused".words() {
    generator = with_variable_renamed(sources.generator, "a", name)
    check = with_variable_renamed(sources.check, "a", name)
    expect property_of(generator, check, 1000).replay(tape) == expected
  }
}
