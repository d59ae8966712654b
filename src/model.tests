// A slow, plain interpreter that works straight from the source text, as README.md describes it. It
// shares only types with the real code, and it assumes that the text is valid.
import ./machine { Ending, Problem }
import ./property { Fault, Outcome, Run }
import ./tapes { Choice }

// A call that made the choices `start..end`.
pub data Span { name: Text, start: Int, end: Int }

// A call that hasn't returned, and the line that it has reached.
data Running { name: Text, line: Int }

data Stopped { ending: Ending }

type Model {
  lines: List<List<Text>> = [],
  steps_left: Int = 0,
  space: Int,
  held: Int = 0,
  memory: List<Int> = [],
  offered: List<Choice>,
  tape: List<Choice> = [],
  example: List<Int> = [],
  spans: List<Span> = [],
  running: List<Running> = [],
}

// Returns a tape's run, and the generator's calls that made choices, in the order that they began.
pub fn replay(
  generator: Str,
  check: Str,
  step_limit: Int,
  tape: [Choice],
  space: Int = 20_000_000,
) -> (Run, List<Span>) {
  var model = Model { space, offered: tape }
  generator_ending = model.run(generator, step_limit)
  spans = model.spans.filter(span => span.end > span.start)
  outcome: Outcome = match generator_ending {
    :discarded => :discarded
    :out_of_steps => :unfinished
    :fault(problem, line) => :generator_fault(Fault { problem, line, callers: model.callers() })
    :returned => match model.run(check, step_limit) {
      :returned => :passed
      :discarded => :discarded
      :out_of_steps => :failed(:out_of_steps)
      :fault(problem, line) => :failed(:fault(Fault { problem, line, callers: model.callers() }))
    }
  }

  (Run { tape: model.tape, example: model.example, outcome }, spans)
}

// Starts at main, notes the line that the function's innermost running call has reached, and goes
// on with the function that's called there, until it comes to the failing line.
fn Model.callers(self) -> List<Int> {
  var noted = List<Int>(), name: Text = "main"
  loop {
    innermost = @running.last_where(call => call.name == name) else panic("it's running")
    if @running.last() == innermost { return noted.reversed() }
    noted.push(innermost.line)
    words = @lines[innermost.line - 1]
    name = words[if words[0] == "call" { 1 } else { 3 }]
  }
}

fn Model.run(edit self, source: Str, step_limit: Int) -> Ending {
  @lines = source.lines().map(line => line.cut('#').0.words().map(word => "{word}"))
  @steps_left = step_limit
  @held = 0
  @memory = []
  _ = @call("main", []) catch e { return e.ending }
  :returned
}

fn Model.pay(edit self, steps: Int) {
  if steps > @steps_left { fail Stopped { ending: :out_of_steps } }
  @steps_left -= steps
}

fn Model.hold(edit self, values: Int, line: Int) {
  @held += values
  if @held > @space { fail fault(:out_of_space, line) }
}

// The indexes of a function's lines, starting with its `fn` line.
fn Model.extent(self, name: Str) -> (Int, Int) {
  first = @lines.find_where(words => words is ["fn", found, ..] and found == name)
    else panic("the function exists")
  var end = first + 1
  while end < @lines.size and @lines[end] is not ["fn", ..] { end += 1 }
  (first, end)
}

// Its variables, its different constants with 0 always among them, and one for unused results.
fn Model.register_count(self, name: Str) -> Int {
  (first, end) = @extent(name)
  var seen = Set.of(@lines[first][2..])
  seen.add("0")
  for words in @lines[first + 1..end] {
    if words is [variable, "=", ..] { seen.add(variable) }
    if words is ["call", ..] { seen.add("a place for results") }
    for number in words.filter_map(word => literal(word)) { seen.add("{number}") }
  }

  seen.size
}

fn literal(word: Str) -> Int? {
  if word.starts_with("'") { Int(word[1]) } else { word.to_int() }
}

fn value(variables: Map<Text, Int>, word: Str) -> Int {
  literal(word) else variables.get(word) else 0
}

fn Model.call(edit self, name: Str, arguments: [Int]) -> Int fails Stopped {
  span = @spans.size
  @spans.push(Span { name, start: @tape.size, end: @tape.size })
  @running.push(Running { name, line: 0 })
  result = @run_body(name, arguments) catch e {
    @spans[span].end = @tape.size
    fail e
  }

  @spans[span].end = @tape.size
  _ = @running.pop()
  result
}

fn Model.run_body(edit self, name: Str, arguments: [Int]) -> Int fails Stopped {
  (first, end) = @extent(name)
  var variables = Map<Text, Int>(), line = first + 1
  for i, argument in arguments { variables[@lines[first][2 + i]] = argument }
  while line < end {
    words = copy @lines[line]
    line += 1
    if words.is_empty() or words[0].ends_with(":") { continue }
    @running[@running.size - 1].line = line
    @pay(1)
    values = words.map(word => value(variables, word))
    match words[0] {
      "return" => return values.get(1) else 0
      "goto" | "if" => if words.size == 2 or holds(values[1], words[2], values[3]) {
        label = "{words[words.size - 1]}:"
        line = first + (@lines[first..end].find([label]) else panic("the label exists"))
      }
      "assert" | "assume" => if not holds(values[1], words[2], values[3]) {
        @pay(1)
        fail if words[0] == "assume" {
          Stopped { ending: :discarded }
        } else {
          fault(:assertion, line)
        }
      }
      "emit" => {
        @hold(1, line)
        @example.push(values[1])
      }
      "store" => {
        if not 0 <= values[1] < @memory.size { fail fault(:missing_cell, line) }
        @memory[values[1]] = values[2]
      }
      "call" => _ = @evaluate(words, values, line)
      else => variables[words[0]] = @evaluate(words[2..], values[2..], line)
    }
  }

  @pay(1)
  0
}

fn Model.evaluate(edit self, words: [Text], values: [Int], line: Int) -> Int fails Stopped {
  match words[0] {
    "size" => @example.size
    "item" => @example.get(values[1]) else fail fault(:missing_item, line)
    "load" => @memory.get(values[1]) else fail fault(:missing_cell, line)
    "alloc" => {
      if values[1] < 0 { fail fault(:negative_size, line) }
      @pay(values[1])
      @hold(values[1], line)
      for _ in 0..values[1] { @memory.push(0) }
      @memory.size - values[1]
    }
    "draw" => {
      if values[1] < 0 { fail fault(:negative_limit, line) }
      @hold(1, line)
      choice = Choice(min(@offered.get(@tape.size) else 0, values[1]))
      @tape.push(choice)
      choice
    }
    "call" => {
      (registers, choices_before) = (@register_count(words[1]), @tape.size)
      @pay(registers)
      @hold(registers, line)
      result = @call(words[1], values[2..])
      if @tape.size == choices_before { @held -= registers }
      result
    }
    else => if words.size == 1 {
      values[0]
    } else {
      calculate(values[0], words[1], values[2], line)
    }
  }
}

fn calculate(a: Int, operator: Str, b: Int, line: Int) -> Int {
  if operator is "/" | "%" and b == 0 { fail fault(:division_by_zero, line) }
  if operator is "<<" | ">>" and not 0 <= b <= 63 { fail fault(:bad_shift, line) }
  exact: i128 = match operator {
    "+" => i128(a) + b
    "-" => i128(a) - b
    "*" => i128(a) * b
    "/" => i128(a) / b
    "%" => i128(a) % b
    "<<" => i128(a) << b
    ">>" => i128(a) >> b
    "&" => i128(a & b)
    "|" => i128(a | b)
    else => i128(a ^ b)
  }

  Int.of(exact) else fail fault(:overflow, line)
}

fn holds(a: Int, comparison: Str, b: Int) -> Bool {
  if comparison == "!=" { return a != b }
  comparison.has(if a < b { '<' } else if a > b { '>' } else { '=' })
}

fn fault(problem: Problem, line: Int) -> Stopped { Stopped { ending: :fault(problem, line) } }
