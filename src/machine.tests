import ./assembler

// Runs a generator, answers each draw with its limit, and returns the ending and the example.
fn run_source(
  source: Str,
  step_limit: Int = 1000,
  space: Space = max_space,
) -> (Ending, List<Int>) {
  program = assembler.assemble(source, :generator)
  var machine = Machine(program, step_limit, space), example = List<Int>()
  loop {
    match machine.run(program, edit example) {
      :draw(limit) => machine.choose(program, limit)
      :ended(ending) => return (ending, example)
    }
  }
}

fn evaluate(expression: Str) -> Text {
  match run_source("fn main\nx = {expression}\nemit x") {
    (:returned, [value]) => "{value}"
    (:fault(problem, 2), []) => problem.name
    else => "something else"
  }
}

test evaluate {
  "-7 / 2"                    => "-3"
  "-7 % 2"                    => "-1"
  "1 / 0"                     => "division_by_zero"
  "1 % 0"                     => "division_by_zero"
  "-9223372036854775808 / -1" => "overflow"
  "-9223372036854775808 % -1" => "0"
  "9223372036854775807 + 1"   => "overflow"
  "-9223372036854775808 - 1"  => "overflow"
  "4294967296 * 2147483648"   => "overflow"
  "-4294967296 * 2147483648"  => "-9223372036854775808"
  "-1 & 12"                   => "12"
  "10 | 12"                   => "14"
  "10 ^ 12"                   => "6"
  "-1 << 63"                  => "-9223372036854775808"
  "1 << 63"                   => "overflow"
  "0 << 64"                   => "bad_shift"
  "-7 >> 1"                   => "-4"
  "1 >> -1"                   => "bad_shift"
  "draw 'a'"                  => "97"
  "draw -1"                   => "negative_limit"
  "size"                      => "0"
  "item 0"                    => "missing_item"
  "load 0"                    => "missing_cell"
  "alloc -1"                  => "negative_size"
}

test "each call has its own variables" {
  source = """
    fn main
      x = call fibonacci 10
      emit x
    fn fibonacci n
      if n < 2 goto done
      n = n - 1
      a = call fibonacci n
      n = n - 1
      b = call fibonacci n
      n = a + b
    done:
      return n
    """
  expect run_source(source, 10_000) == (:returned, [55])
}

test "a call whose result isn't used leaves a variable named _ alone" {
  expect run_source("fn main\n_ = draw 5\ncall f\nemit _\nfn f\nreturn 77") == (:returned, [5])
}

test "allocated cells start at zero, and don't overlap" {
  source = """
    fn main
      a = alloc 2
      b = alloc 1
      store b 7
      x = load 1
      emit x
      x = load b
      emit x
      store 3 0
    """
  expect run_source(source) == (:fault(:missing_cell, 9), [0, 7])
}

test "the limit on steps is exact" {
  // Four instructions in main, with its return. Then two registers and a return in f, and 5 cells.
  source = "fn main\nx = draw 1\ncall f x\nx = alloc 5\nfn f a"
  expect run_source(source, 12).0 == :returned
  expect run_source(source, each(0..12)).0 == :out_of_steps
}

test "a runaway program runs out of steps" {
  body = each("a:\ngoto a", "call main", "x = alloc 9223372036854775807", "a:\nx = draw 0\ngoto a")
  expect run_source("fn main\n{body}").0 == :out_of_steps
}

test "the limit on space is exact" {
  // A choice, an item, three registers in f and 5 cells.
  source = "fn main\nx = draw 1\nemit x\ncall f\nfn f\nx = alloc 5"
  expect run_source(source, space: 10).0 == :returned
  (space, line) = each((0, 2), (1, 3), (2, 4), (4, 4), (5, 6), (9, 6))
  expect run_source(source, space: space).0 == :fault(:out_of_space, line)
}

test "a call gives its space back, unless it made a choice" {
  source = "fn main\nagain:\ncall f\ngoto again\nfn f\n"
  expect run_source(source + "x = 0", space: 2).0 == :out_of_steps
  expect run_source(source + "x = draw 0", space: 3).0 == :fault(:out_of_space, 3)
}

test "a greedy program runs out of space, however many steps it has" {
  line = each("x = alloc 900000000000", "x = alloc 1", "call main", "emit 0", "x = draw 0")
  expect run_source("fn main\nagain:\n{line}\ngoto again", Int.max_value(), 100).0
    == :fault(:out_of_space, 3)
}

expect Problem.out_of_space.text.contains(" {max_space.with_commas()} ")

test "a false assumption discards the example" {
  expect run_source("fn main\nassume 1 < 2\nemit 1\nassume 2 < 2\nemit 2") == (:discarded, [1])
}
