// What several modules' tests share.
import random
import ./assembler
import ./machine { Space, max_space }
import ./property { Property }
import ./shrink
import ./tapes { Choice }

pub const samples = embed "../samples/"

pub fn sample(name: Str) -> Text {
  (_, bytes) = samples.first_where(file => file.0 == name) else panic("there's no such sample")
  bytes.utf8_lossy()
}

pub const pair_gen = """
  fn main
    a = draw 1000
    emit a
    b = draw 1000
    emit b
  """

pub fn property_of(
  generator: Str,
  check: Str,
  step_limit: Int = 100_000,
  space: Space = max_space,
) -> Property {
  Property(
    assembler.assemble(generator, :generator),
    :bytecode(assembler.assemble(check, :check)),
    step_limit,
    space,
  )
}

// Shrinks a tape that fits its generator and fails the check.
pub fn shrunk_tape(generator: Str, check: Str, tape: [Choice]) -> List<Choice> {
  property = property_of(generator, check)
  failure = property.replay(tape)
  expect failure.tape == tape and failure.outcome is :failed(_)
  shrink.shrink(property, failure, 5000).run.tape
}

// A generator and a check that were made up at random, as source text.
pub data Sources { generator: Text, check: Text }

// Each # in a line is replaced by a variable, $ by any operand, ? by a comparison and @ by an
// operator. Lines that seldom stop a run are listed most often, so that runs get somewhere.
const shared_lines: List<Text> = [
  "# = $",
  "# = $ + $",
  "# = $ - $",
  "# = $ ^ $",
  "# = $ @ $",
  "# = size",
  "if $ ? $ goto out",
  "# = alloc 2\nstore # $",
  "# = alloc 3\n# = load 1",
  "# = alloc 2\nstore 1 $",
]

const generator_lines: List<Text> = [
  "# = draw 1",
  "# = draw 9",
  "# = draw 1000",
  "a = draw 50\nemit a",
  "b = draw 1000\nemit b",
  "emit $",
  "emit $\n# = item 0",
  "a = draw 6\n# = draw a",
  "a = draw 30\nassume a != 7",
  "c = draw 3\nif c == 0 goto out\n# = call f $",
  "c = draw 2\nif c == 0 goto out\ncall g $ $",
]

const check_lines: List<Text> = ["assert # ? $", "assert a < 900", "assert b != 3", "assume $ != 8"]

fn random_lines(edit rng: random.Rng, choices: [Text], count: Int) -> Text {
  var text = ""
  for _ in 0..count {
    for symbol in choices[rng.below(choices.size)].bytes {
      words: Str = match symbol {
        '#' => "a b c"
        '$' => "a b c a b c 0 1 2 -1 63 'x' 9223372036854775807"
        '?' => "== != < <= > >="
        '@' => "+ - * / % & | ^ << >>"
        else => {
          text.push_char(Char(symbol))
          continue
        }
      }

      text.add(rng.choice(words.words().list()) else panic("there are words"))
    }

    text.add("\n")
  }

  text
}

pub fn random_sources(edit rng: random.Rng) -> Sources {
  lines = shared_lines + generator_lines + generator_lines
  var generator = "fn main\nagain:\n{random_lines(edit rng, lines, 2)}call f a\nout:\n"
  generator.add("c = draw 7\nif c > 0 goto again\na = 0\nb = 0\n")
  for heading in ["fn f a\nb = 0\nc = 0", "fn g b c\na = 0"] {
    count = 1 + rng.below(5)
    generator.add("{heading}\n{random_lines(edit rng, lines, count)}out:\nreturn a\n")
  }

  body = random_lines(edit rng, shared_lines + check_lines + check_lines, 4)
  check = "fn main\nb = 0\nc = 0\nn = size\nagain:\nif i == n goto done\na = item i\n{body}"
    + "out:\ni = i + 1\ngoto again\ndone:\nassert n < 12"
  Sources { generator, check }
}

// Functions that call each other and main from several lines, and may divide by zero. `read` is the
// line that puts a digit in x, to decide each of those. A 0 never makes a call.
pub fn random_calls(edit rng: random.Rng, read: Str) -> Text {
  names = ["main", "f", "g", "h"]
  var text = ""
  for name in names {
    text.add("fn {name}\nx = alloc 1\n")
    for part in 0..2 + rng.below(3) {
      text.add("{read}\n")
      if name != "main" and rng.below(3) == 0 {
        text.add("x = x - {rng.below(4)}\nx = 1 / x\n")
      } else {
        callee = names[rng.below(names.size)]
        text.add("if x <= {rng.below(4)} goto skip{part}\ncall {callee}\nskip{part}:\n")
      }
    }
  }

  text
}

// A list of digits, and a check whose calls are decided by one digit after another.
pub fn random_nested_check(edit rng: random.Rng) -> Sources {
  generator = "fn main\nagain:\nx = draw 9\nemit x\nx = draw 9\nif x > 0 goto again"
  check = random_calls(edit rng, "x = call next")
    + "fn next\nat = load 0\nn = size\nif at == n goto done\n"
    + "x = item at\nat = at + 1\nstore 0 at\ndone:\nreturn x"
  Sources { generator, check }
}

// Mostly small choices, since a large one is lowered to its draw's limit.
pub fn random_tape(edit rng: random.Rng) -> List<Choice> {
  size = rng.below(80)
  List.filled_by(size, _ => Choice(if rng.below(4) == 0 { rng.below(1200) } else { rng.below(8) }))
}
