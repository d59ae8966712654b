import ./helpers { property_of, sample }
import ./property { bytecode_kind }

// Fails one check if the first item is over 9, and another if it's 5.
const two_checks = "fn main\nx = item 0\nassert x <= 9\nassert x != 5"

fn shrinker_of(generator: Str, tape: [Choice], edit_limit: Size = 100) -> Shrinker<bytecode_kind> {
  property = property_of(generator, two_checks)
  Shrinker.new<bytecode_kind>(property, property.replay(tape), edit_limit)
}

test "an edit is kept only if it's simpler and fails the same check" {
  var shrinker = shrinker_of(sample("list.gen"), [1, 50, 1, 7, 0])
  expect shrinker.attempt([1, 50, 1, 7, 0]) is :dropped(_)
    and shrinker.attempt([1, 51, 1, 0, 0]) is :dropped(_)
  expect shrinker.attempt([1, 3, 0]) is :dropped(_)  // This passes.
  expect shrinker.attempt([1, 5, 0]) is :dropped(_)  // This fails the other assertion.
  expect shrinker.attempt([0]) is :dropped(_)        // This has no item 0.
  expect shrinker.attempt([1, 49, 9, 900, 0]) is :kept
  expect shrinker.best.run.example == [49, 900] and shrinker.effort.tried == 4
}

test "the tape that's kept is the one that was used" {
  var shrinker = shrinker_of(sample("list.gen"), [1, 50, 1, 7, 0])

  // This is shorter, but needs two more choices.
  expect shrinker.attempt([1, 50, 2]) is :dropped(_)
  expect shrinker.attempt([20, 5000, 0, 4]) is :kept
  expect shrinker.tape() == [19, 1000, 0] and shrinker.best.draws.size == 3
}

test "a dropped edit says how many of its choices the generator didn't take" {
  var shrinker = shrinker_of(sample("list.gen"), [1, 50, 1, 7, 0])
  expect shrinker.attempt([1, 3, 0, 7, 0]) == :dropped(2)
  expect shrinker.attempt([1, 3]) == :dropped(0)
  expect shrinker.attempt([2, 3, 0, 7, 0]) == :dropped(0)  // This isn't simpler, so it isn't run.
}

test "it stops at the limit on edits" {
  var shrinker = shrinker_of(sample("list.gen"), [1, 50, 0], edit_limit: 1)
  expect shrinker.attempt([1, 40, 0]) is :kept
  expect shrinker.attempt([1, 30, 0]) fails OutOfEdits {}
  expect shrinker.best.run.example == [40]
}

test "the edits that are tried, kept and resumed are counted" {
  wait = "again:\ni = i + 1\nif i < 30 goto again"
  var shrinker = shrinker_of("fn main\nx = draw 9\n{wait}\nx = draw 99\nemit x", [4, 50])
  expect shrinker.attempt([3, 50]) is :kept
    and shrinker.attempt([3, 1]) is :dropped(_)
    and shrinker.attempt([3, 2]) is :dropped(_)
  expect shrinker.effort == Effort { tried: 3, kept: 1, resumed: 2, steps_skipped: 2 * 61 }
}
