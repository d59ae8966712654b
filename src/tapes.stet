// A tape is the list of choices that a generator's draws were given, in order.

pub type Choice = Int where it >= 0

// A tape with no choices needs a word, so that it can be passed as an argument.
const no_choices = "empty"

pub fn format(tape: [Choice]) -> Text {
  if tape.is_empty() { no_choices } else { tape.map(choice => "{choice}").join(",") }
}

pub fn parse(text: Str) -> List<Choice>? {
  var tape = List<Choice>()
  if text.trim() == no_choices { return tape }
  for digits in text.split(',') { tape.push(try Choice.of(try digits.trim().parse_digits(10))) }
  tape
}
