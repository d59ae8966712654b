import exec { Exec, FakeExec, FakeStreams, Script, Scripts }
import net { Net }
import ./assembler
import ./shell { CommandLine }

with Exec, Scripts = FakeExec.new(), Net = FakeStreams.new()

fn with_command(generator: Str) -> Property {
  command = CommandLine { text: "check", timeout_ms: 1000 }
  Property(assembler.assemble(generator, :generator), :command(command), 1000)
}

// The command's next run exits with a code and a message that no other run has.
fn prepare_next_run() {
  number = Exec.calls.size + 1
  Exec.register("sh", Script { code: number, steps: [:read_to_end, :stderr("run {number}")] })
}

fn ask(edit answers: Answers, property: Property, edited: [Choice]) -> Run {
  prepare_next_run()
  answers.ask(property, edited, generate(property, edited))
}

fn first_failure(property: Property, tape: [Choice]) -> Run {
  prepare_next_run()
  command_check.ask(property, generate(property, tape))
}

type Small = Choice where it <= 4
type ShortTape = List<Small> where it.size <= 6
data Edit { tape: ShortTape, is_kept: Bool }
type Edits = List<Edit> where it.size <= 30

// Many tapes make the same list, since some choices are lowered, halved, or left unread.
const halves_gen =
  "fn main\nagain:\nx = draw 3\nif x == 0 goto done\nx = x / 2\nemit x\ngoto again\ndone:"

test "answers agree with a plain list of the examples that were asked about" (edits: Edits) {
  property = with_command(halves_gen)
  failure = first_failure(property, [2, 1, 0])
  var answers = Answers(property, failure), model: List<List<Int>> = [failure.example]
  for change in edits {
    edited = change.tape.map(choice => Choice(choice))
    (run, made) = (ask(edit answers, property, edited), generate(property, edited))
    model.push_unique(made.example)
    number = (model.find(made.example) else panic("it was just added")) + 1
    expect run.tape == made.tape and run.example == made.example
    expect run.outcome == :failed(:exited(number, copy "run ".bytes))
    expect run.reply is some(reply) and reply.message == "run {number}"
    expect Exec.calls.size == model.size
    if change.is_kept { answers.follow_edit(edited, run.tape) }
  }
}

test "examples with the same fingerprint each keep their own answer" {
  draw = "x = draw {Int.max_value()}\nemit x"
  property = with_command("fn main\n{draw}\n{draw}")

  // Each second item undoes what the first did to XXH64's state.
  tapes: List<List<Choice>> = [
    [0, 0],
    [1, 5874564573833467732],
    [3, 1068203345237497522],
    [5, 3952338709418774390],
  ]
  expect tapes.all(tape => fingerprint(generate(property, tape).example) == fingerprint([0, 0]))

  var answers = Answers(property, first_failure(property, tapes[0]))
  for _ in 0..2 {
    for index, tape in tapes {
      expect ask(edit answers, property, tape).reply?.status == :exited(index + 1)
    }
  }

  expect Exec.calls.size == tapes.size
}

// A lookup replays each example that has the same fingerprint, so a crowd of them takes minutes.
test "the examples that a shrink makes, of few numbers and long runs, have different fingerprints" (
  first: Int,
  filler: Int,
) {
  var examples = Set<List<Int>>()
  for size in 0..12 {
    plain = [first] + List.filled(size, filler)
    examples.add(plain)
    for position in 0..=size {
      for item in [0, 1, 2, first] {
        var edited = copy plain
        edited[position] = item
        examples.add(edited)
      }
    }
  }

  expect Set.of(examples.map(example => fingerprint(example))).size == examples.size
}
