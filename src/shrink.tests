// The rules that every shrink has to keep, however far it gets. simplest.tests has how far that is.
import random
import ./assembler
import ./helpers {
  Sources, pair_gen, property_of, random_nested_check, random_sources, random_tape, shrunk_tape,
}
import ./model
import ./search

// The model judges both tapes, so this relies on nothing that the shrinker does.
test "on random programs, what's reported is real, the same failure, and no worse" (seed: Int) {
  var rng = random.new(seed)
  loop {
    sources = random_sources(edit rng)
    (failure, _) = model.replay(sources.generator, sources.check, 1000, random_tape(edit rng))
    if failure.outcome is not :failed(_) { continue }

    property = property_of(sources.generator, sources.check, 1000)
    simplest = shrink(property, failure, 300).run
    expect model.replay(sources.generator, sources.check, 1000, simplest.tape).0 == simplest
    expect simplest.outcome == failure.outcome
    expect (simplest.tape.size, simplest.tape) <= (failure.tape.size, failure.tape)
    return
  }
}

test "however a check's functions call each other, a failure keeps its callers" (seed: Int) {
  var rng = random.new(seed)
  loop {
    Sources { generator, check } = random_nested_check(edit rng)
    (failure, _) = model.replay(generator, check, 1000, random_tape(edit rng))
    if failure.outcome is not :failed(:fault(_)) { continue }

    simplest = shrink(property_of(generator, check, 1000), failure, 300).run
    expect model.replay(generator, check, 1000, simplest.tape).0.outcome == failure.outcome
    return
  }
}

test "a failure in a helper isn't swapped for another caller's" {
  check = "fn main\na = item 0\nb = item 1\ncall at_least a 1\ncall at_least 499 b\n"
    + "fn at_least x y\nassert x >= y"
  expect shrunk_tape(pair_gen, check, [800, 900]) == [1, 500]
}

test "a generator's bug that an edit runs into isn't reported as the failure" {
  generator = "fn main\nx = draw 1000000\ny = 1 / x\nemit x"
  property = property_of(generator, "fn main\nassert 0 == 1")
  expect shrink(property, property.replay([500]), 100).run.example == [1]
}

// Replaces one word by another from the same text, or by nothing.
fn damaged(edit rng: random.Rng, source: Str) -> Text {
  var words = source.split(' ').list()
  replacement = if rng.below(8) == 0 { "" } else { words[rng.below(words.size)] }
  at = rng.below(words.size)
  words[at] = replacement
  words.join(" ")
}

test "a damaged program is refused, or else runs and shrinks as the model says" (seed: Int) {
  var rng = random.new(seed)
  for _ in 0..20 {
    sources = random_sources(edit rng)
    generator = damaged(edit rng, sources.generator)
    check = if rng.below(2) == 0 { damaged(edit rng, sources.check) } else { sources.check }
    property = property_of(generator, check, 500) catch assembler.SyntaxError(_) { continue }
    found = search.search(property, seed, 5).found else continue
    run = if found.outcome is :failed(_) { shrink(property, found, 100).run } else { found }
    expect model.replay(generator, check, 500, run.tape).0 == run
  }
}
