import ./helpers { property_of, sample }
import ./property { Fault }

test "what a search finds is replayed by its tape, and found again from its seed" (seed: Int) {
  property = property_of(sample("counted.gen"), sample("sort.check"))
  found = try search(property, seed, 100).found
  expect found.outcome == :failed(:fault(Fault { problem: :assertion, line: 18, callers: [] }))
  expect property.replay(found.tape) == found
  expect search(property, seed, 100).found == found
}

test "edges and repeats are found in the widest range" (seed: Int) {
  widest = "9223372036854775807"
  generator = "fn main\nx = draw {widest}\nemit x\nx = draw {widest}\nemit x"
  rule = each("assert a != 0", "assert a != {widest}", "assume a > 9\nassert a != b")
  property = property_of(generator, "fn main\na = item 0\nb = item 1\n{rule}")
  expect search(property, seed, 5000).found is not none
}

test "a narrow draw is even, and each kind of run is counted" {
  generator = "fn main\nx = draw 3\nassume x != 0\nagain:\nif x == 3 goto again"
  tally = search(property_of(generator, "fn main", step_limit: 10), 1, 4000)
  expect 1850 < tally.passed < 2150 and 850 < tally.discarded < 1150
  expect 850 < tally.unfinished < 1150 and tally.found is none
}
