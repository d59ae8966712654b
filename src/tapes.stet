// A tape is the list of choices that a generator's draws were given, in order.

pub type Choice = Int where it >= 0

// A tape with no choices needs a word, so that it can be passed as an argument.
const no_choices = "empty"

pub fn format(tape: [Choice]) -> Text {
  if tape.is_empty() { no_choices } else { tape.map(choice => "{choice}").join(",") }
}

pub fn parse(text: Str) -> List<Choice>? {
  var tape = List<Choice>()
  if text.trim() == no_choices { return tape }
  for digits in text.split(',') { tape.push(try Choice.of(try digits.trim().parse_digits(10))) }
  tape
}

// The spec's order on tapes: shorter, or equally long and smaller where they first differ.
pub spec fn precedes(a: [Choice], b: [Choice]) -> Bool {
  a.size < b.size
    or a.size == b.size and any at in 0..a.size {
      a[at] < b[at] and every earlier in 0..at { a[earlier] == b[earlier] }
    }
}

pub fn is_simpler(a: [Choice], b: [Choice]) -> Bool {
  claim result == precedes(a, b)

  if a.size != b.size { return a.size < b.size }
  at = a.common_prefix(b).size
  at < a.size and a[at] < b[at]
}

// Together, these say that a series of kept edits can't come back to a tape that it has left.
pub proof fn never_precedes_itself(tape: [Choice]) { claim not precedes(tape, tape) }

pub proof fn precedes_is_transitive(a: [Choice], b: [Choice], c: [Choice]) {
  require precedes(a, b), precedes(b, c)
  claim precedes(a, c)
}
