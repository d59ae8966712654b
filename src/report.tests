import ./helpers { property_of }
import ./shrinker { Effort }

fn subject_of(generator: Str, check: Str) -> Subject {
  Subject(
    property_of(generator, check, step_limit: 50),
    Source { name: "a.gen", text: generator },
    Source { name: "a.check", text: check },
  )
}

test "a source line can't send control characters to the terminal" {
  subject = subject_of("fn main", "fn main\r\n\tassert\t0 == 1 # \u{1b}[2J\u{7}\r\n")
  expect subject.describe(subject.property.replay([])).lines()[1]
    == "  a.check:2: assert 0 == 1 # \u{fffd}[2J\u{fffd}"
}

test "nor can a caller's line" {
  subject = subject_of("fn main", "fn main\r\n\tcall\tf # \u{1b}[2J\r\nfn f\r\nassert 0 == 1")
  expect subject.describe(subject.property.replay([])).lines()[2]
    == "  called from a.check:2: call f # \u{fffd}[2J"
}

test "a call that runs out of space is the failing line, and isn't its own caller" {
  check = "fn main\ncall f\nfn f\ncall g\nfn g"
  subject = Subject(
    property_of("fn main", check, space: 2),
    Source { name: "a.gen", text: "fn main" },
    Source { name: "a.check", text: check },
  )
  expect subject.describe(subject.property.replay([])).lines()[1..4]
    == ["  a.check:4: call g", "  called from a.check:2: call f", "example: []"]
}

test "a fault in the last line, or in a file with a byte order mark, shows that line" {
  subject = subject_of("\u{feff}fn main\n\nx = 1 / 0", "fn main")
  expect subject.describe(subject.property.replay([])).lines()[1] == "  a.gen:3: x = 1 / 0"
}

test "a choice is listed under its own call, after an inner one has returned" {
  subject = subject_of("fn main\ncall f\nx = draw 0\ncall f\nfn f\nx = draw 4", "fn main")
  expect subject.describe_calls(subject.property.replay([3, 0, 2])).lines() == [
    "calls:",
    "  main",
    "    f",
    "      3 of 4 (line 6)",
    "    0 of 0 (line 3)",
    "    f",
    "      2 of 4 (line 6)",
  ]
}

test "a very long name is cut short in the list of calls" {
  name = "f".repeat(20_000)
  subject = subject_of("fn main\ncall {name}\nfn {name}\nx = draw 0", "fn main")
  expect subject.describe_calls(subject.property.replay([0])).lines()[2] == "    {name[..100]}..."
}

// A run's space limits its calls and choices, so this limits the memory that --calls takes.
test "each call and each choice takes one short line, whatever the generator is" {
  name = "f".repeat(each(1, 100, 101, 5000))
  depth = each(1, 30, 2000)
  limit = tapes.Choice(each(0, Int.max_value()))
  generator = "fn main\ncall {name} {depth}\nfn {name} left\nx = draw {limit} # {name}\n"
    + "left = left - 1\nif left == 0 goto done\ncall {name} left\ndone:"
  source = Source { name, text: generator }
  subject = Subject(property_of(generator, "fn main"), source, Source { name, text: "fn main" })
  listing = subject.describe_calls(subject.property.replay(List.filled(depth, limit)))
  expect listing.lines().size == 2 + 2 * depth
  expect listing.lines().count(line => line.size > 200) == 0
}

test "a search's summary has each count, and says if nothing was tested" {
  subject = subject_of("fn main", "fn main\nassert 0 == 1")
  expect subject.describe_search(Search { passed: 1, discarded: 2, unfinished: 3 }, 9)
    == "seed 9: 1 example passed, 2 broke an assumption, 3 took over 50 steps to generate\n"
  expect subject.describe_search(Search { discarded: 2 }, 9)
    == "seed 9: 0 examples passed, 2 broke an assumption, so nothing was tested\n"
  expect subject.describe_search(Search { found: subject.property.replay([]) }, 9)
    == "seed 9: 0 examples passed\n"
}

test "a shrink's summary has each count" {
  original = Run { tape: [1, 2, 3], example: [], outcome: :failed(:out_of_steps) }
  effort = Effort { tried: 7000, kept: 5, resumed: 6, steps_skipped: 8000 }
  shrunk = Shrunk { run: Run { ..original, tape: [1] }, effort, is_complete: true }
  expect describe_shrinking(original, shrunk).lines() == [
    "shrunk from 3 choices to 1, keeping 5 of 7,000 edits",
    "resumed 6 of them from saved states, skipping 8,000 steps",
  ]
}
