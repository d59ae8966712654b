// A tape is the list of choices that a generator's draws were given, in order.

pub type Choice = Int where it >= 0

// A tape with no choices needs a word, so that it can be passed as an argument.
const no_choices = "empty"

pub fn format(tape: [Choice]) -> Text {
  if tape.is_empty() { no_choices } else { tape.map(choice => "{choice}").join(",") }
}

pub fn parse(text: Str) -> List<Choice>? {
  spec numbers = text.bytes.parts(',').map(digits => digits.trim().parse_digits(10))
  claim if text.trim() != no_choices and (every number in numbers { number is not none }) {
    result is some(found)
      and found.size == numbers.size
      and every at, choice in found { numbers[at] == choice }
  }

  claim if text.trim() == no_choices { result is some([]) }

  var tape = List<Choice>()
  if text.trim() == no_choices { return tape }
  for digits in text.split(',') {
    invariant tape.size <= numbers.size and _rest.remaining() == text.bytes.parts(',')[tape.size..]
    invariant every at, choice in tape { numbers[at] == choice }

    tape.push(try Choice.of(try digits.trim().parse_digits(10)))
  }

  tape
}

// The tape that's printed is the tape that's read.
pub proof fn reads_back(tape: [Choice]) {
  claim parse(format(tape)) is some(read_back) and read_back == tape

  if not tape.is_empty() {
    splits_back(tape)
    text = format(tape)
    prove every at, choice in tape {
      text.bytes.parts(',')[at].trim().parse_digits(10) == choice
    } by {
      number_reads_back(choice, 0)
    }

    number_reads_back(tape[0], 0)
    prove '0' <= text[0] <= '9'
    prove text.trim() != no_choices
  }
}

proof fn splits_back(tape: [Choice]) {
  require not tape.is_empty()
  claim tape.map(choice => "{choice}").join(",").bytes.parts(',')
    == tape.map(choice => decimal(choice))

  last = tape[tape.size - 1]
  number_reads_back(last, 0)
  earlier = tape[..tape.size - 1]
  parts_join(earlier.map(choice => "{choice}").join(","), ',', decimal(last))
  if tape.size > 1 { splits_back(earlier) }
}

// The spec's order on tapes: shorter, or equally long and smaller where they first differ.
pub spec fn precedes(a: [Choice], b: [Choice]) -> Bool {
  a.size < b.size
    or a.size == b.size and any at in 0..a.size {
      a[at] < b[at] and every earlier in 0..at { a[earlier] == b[earlier] }
    }
}

pub fn is_simpler(a: [Choice], b: [Choice]) -> Bool {
  claim result == precedes(a, b)

  if a.size != b.size { return a.size < b.size }
  at = a.common_prefix(b).size
  at < a.size and a[at] < b[at]
}

// Together, these say that a series of kept edits can't come back to a tape that it has left.
pub proof fn never_precedes_itself(tape: [Choice]) { claim not precedes(tape, tape) }

pub proof fn precedes_is_transitive(a: [Choice], b: [Choice], c: [Choice]) {
  require precedes(a, b), precedes(b, c)
  claim precedes(a, c)
}
