// Turns the text of a generator or a check into bytecode. README.md describes the instructions.
import ./bytecode { Address, Function, Instruction, Program, Register, Role }
import ./bytecode { has_arguments, jumps_within, stays_in_frame }

// Assembling takes up to about 60 bytes of memory for each of these.
pub const max_source_bytes = 16_000_000

pub data SyntaxError { line: Int, message: Text }

data Line { number: Int, words: List<Str> }

// A function's source, with the `fn` line taken apart.
data Definition { line: Int, name: Str, parameters: List<Str>, body: List<Line> }

spec fn Definition.is_from(self, line_count: Int) -> Bool {
  1 <= @line <= line_count and every line in @body { 1 <= line.number <= line_count }
}

pub fn assemble(source: Str, role: Role) -> Program {
  require source.size <= max_source_bytes

  // Every register is in its frame, every jump stays in its function, every call has the right
  // number of arguments, and every function ends with a return.
  claim if succeeds { result.is_valid() and result.suits(role) }
  claim if succeeds { result.is_from(source.lines().size) }

  // No text crashes it or hangs it.
  claim never panics except [as_index]
  claim terminates

  var definitions = List<Definition>(), numbers = Map<Text, u32>(), shows_text = false
  for index, text in source.lines() {
    invariant every _, number in numbers { number < definitions.size }
    invariant every definition in definitions { definition.is_from(index) }

    line = index + 1
    if text.has('\r') {
      refuse(line, "a line has to end with LF or CR LF, and not CR alone")
    }

    words = split_words(text)
    match words {
      [] => {}
      ["show", "text"] if role is :generator => shows_text = true
      ["fn", name, ..] => {
        check_name(name, line)
        if numbers.has(name) { refuse(line, "there's already a function named {name}") }
        numbers[name] = as_index(definitions.size)
        definitions.push(Definition { line, name, parameters: words[2..], body: [] })
      }
      else => {
        edit current = definitions.last() else refuse(line, "expected a line such as: fn main")
        current.body.push(Line { number: line, words })
      }
    }
  }

  main = numbers.get("main") else refuse(1, "there's no function named main")
  if not definitions[main].parameters.is_empty() {
    refuse(definitions[main].line, "main can't have parameters")
  }

  var assembler = Assembler {
    role,
    line_count: proof_only(source.lines().size),
    function_numbers: numbers,
    parameter_counts: definitions.map(definition => definition.parameters.size),
    program: Program { code: [], lines: [], arguments: [], functions: [], main, shows_text },
  }

  for number, definition in definitions {
    invariant assembler.program.functions.map(each => each.parameter_count)
      == assembler.parameter_counts[..number]

    assembler.add_function(definition)
  }

  assembler.program
}

fn refuse(line: Int, message: Str) -> never { fail SyntaxError { line, message } }

// Every instruction, register and argument takes at least a byte of the source.
fn as_index(count: Int) -> u32 {
  u32.of(count) else panic("a source within the limit has fewer than 2^32 of anything")
}

const blank = ascii_set(" \t")
const word_end = ascii_set(" \t#")

// Splits a line at its blanks, and drops its comment. A quoted blank or # is a word.
fn split_words(text: Str) -> List<Str> {
  var words = List<Str>(), start = text.skip(0, blank)
  while start < text.size and text[start] != '#' {
    from = if character_at(text, start) is not none { start + 3 } else { start }
    end = from + (text.bytes[from..].find_in(word_end) else text.size - from)
    words.push(text[start..end])
    start = text.skip(end, blank)
  }

  words
}

// Reads an ASCII character in single quotes.
fn character_at(text: [u8], at: Int) -> Int? {
  if text.slice(at, at + 3) is some(['\'', character, '\'']) { Int(character) } else { none }
}

fn constant_value(word: Str) -> Int? {
  if word.size == 3 and character_at(word, 0) is some(code) { code } else { word.to_int() }
}

fn check_name(word: Str, line: Int) {
  is_name = word.bytes.first() is some(first)
    and not first.is_digit()
    and word.bytes.all(byte => byte.is_letter() or byte.is_digit() or byte == '_')
  if not is_name { refuse(line, "{word} isn't a name") }
}

const keywords: List<Text> = [
  "alloc", "assert", "assume", "call", "draw", "emit", "fn", "goto", "if", "item", "load", "return",
  "size", "store",
]

// The registers and labels of one function.
type Scope {
  registers: List<Int> = [],
  variables: Map<Text, Register> = Map(),
  constants: Map<Int, Register> = Map(),
  labels: Map<Text, Address> = Map(),
  entry: Address,
  last: Address,  // The address of the return that ends the function.
  line: Int,      // The line that's being assembled.
}
  claim every _, register in @variables { register < @registers.size }
  claim every _, register in @constants { register < @registers.size }
  claim every _, address in @labels { @entry <= address <= @last }

// It's a later state of the same scope.
spec fn Scope.extends(self, earlier: Scope) -> Bool {
  @registers.size >= earlier.registers.size
    and @entry == earlier.entry
    and @last == earlier.last
    and @line == earlier.line
}

fn Scope.add_register(edit self, value: Int) -> Register {
  @registers.push(value)
  as_index(@registers.size - 1)
}

fn Scope.declare(edit self, name: Str) {
  claim @extends(old self)
  claim if succeeds and not (old @variables).has(name) { @registers.size > old @registers.size }

  check_name(name, @line)
  if keywords.has(name) {
    refuse(@line, "{name} is an instruction, so it can't be a variable")
  }

  @add_variable(name)
}

fn Scope.add_variable(edit self, name: Str) {
  if not @variables.has(name) { @variables[name] = @add_register(0) }
}

fn Scope.operand(edit self, word: Str) -> Register {
  claim @extends(old self)
  claim if succeeds { result < @registers.size }

  if constant_value(word) is some(value) {
    if not @constants.has(value) { @constants[value] = @add_register(value) }
    return @constants[value]
  }

  @variables.get(word)
    else refuse(@line, "{word} isn't a 64-bit number, or a variable that this function sets")
}

fn Scope.label(self, name: Str) -> Address {
  @labels.get(name) else refuse(@line, "this function has no label named {name}")
}

// Finds a function's variables and labels, so that a line can use one from further down.
fn Scope.new(definition: Definition, entry: Address) -> Scope {
  claim if succeeds {
    result.entry == entry
      and result.last == entry + code_size(definition.body)
      and (result.line == definition.line
        or any line in definition.body { line.number == result.line })
      and result.registers.size >= definition.parameters.size
  }

  var scope = Scope { entry, last: entry, line: definition.line }
  for count, name in definition.parameters {
    invariant scope.entry == entry and scope.last == entry and scope.registers.size >= count

    if scope.variables.has(name) { refuse(scope.line, "there are two parameters named {name}") }
    scope.declare(name)
  }

  for done, line in definition.body {
    invariant scope.entry == entry and scope.last == entry + code_size(definition.body[..done])

    scope.line = line.number
    if label_name(line) is some(name) {
      check_name(name, line.number)
      if scope.labels.has(name) { refuse(line.number, "there's already a label named {name}") }
      scope.labels[name] = scope.last
      continue
    }

    match line.words {
      [name, "=", ..] => scope.declare(name)
      ["call", ..] => scope.add_variable(unused_result)
      else => {}
    }

    scope.last = as_index(Int(scope.last) + instruction_count(line.words))
  }

  scope
}

fn instruction_count(words: [Str]) -> u32 {
  if words is ["assert" | "assume", _, _, _] { 2 } else { 1 }
}

spec fn code_size(lines: [Line]) -> Int {
  lines.sum(line => if label_name(line) is none { Int(instruction_count(line.words)) } else { 0 })
}

// The variable that gets the result of a call whose line doesn't name one. It has a blank, so no
// word of the source can name it.
const unused_result = "unused result"

fn label_name(line: Line) -> Str? {
  if line.words is [word] { word.strip_suffix(":") } else { none }
}

type Assembler {
  role: Role,
  line_count: ProofOnly<Int>,
  function_numbers: Map<Text, u32>,
  parameter_counts: List<Size>,
  program: Program,
}

// All that has been assembled so far is valid.
spec fn Assembler.is_valid(self) -> Bool {
  Program { code, lines, arguments, functions, .. } = @program
  lines.size == code.size
    and @program.is_from(@line_count)
    and (every _, number in @function_numbers { number < @parameter_counts.size })
    and (every function in functions { function.is_valid(code, arguments, @parameter_counts) })
    and every instruction in code { @role.allows(instruction) }
}

// It has only added instructions and arguments.
spec fn Assembler.extends(self, earlier: Assembler) -> Bool {
  @role == earlier.role
    and @line_count == earlier.line_count
    and @parameter_counts == earlier.parameter_counts
    and @program.main == earlier.program.main
    and earlier.program.code.is_prefix_of(@program.code)
    and earlier.program.arguments.is_prefix_of(@program.arguments)
}

// An instruction can go in the function that's being assembled.
spec fn Assembler.accepts(self, instruction: Instruction, scope: Scope) -> Bool {
  @role.allows(instruction)
    and stays_in_frame(instruction, scope.registers.size)
    and jumps_within(instruction, scope.entry, scope.last + 1)
    and has_arguments(instruction, scope.registers.size, @program.arguments, @parameter_counts)
}

fn Assembler.add_function(edit self, definition: Definition) {
  proved require @is_valid() and definition.is_from(@line_count)
  claim if succeeds { @is_valid() and @extends(old self) }
  claim if succeeds {
    @program.functions.map(each => each.parameter_count)
      == (old @program.functions).map(each => each.parameter_count) + [definition.parameters.size]
  }

  entry = as_index(@program.code.size)
  var scope = Scope(definition, entry)
  for done, line in definition.body {
    invariant @is_valid() and @extends(old self) and @program.functions == old @program.functions
    invariant scope.entry == entry and scope.last == entry + code_size(definition.body)
    invariant scope.registers.size >= definition.parameters.size
    invariant 1 <= scope.line <= @line_count
    invariant @program.code.size == entry + code_size(definition.body[..done])
    invariant every at in Int(entry)..@program.code.size { @accepts(@program.code[at], scope) }

    scope.line = line.number
    if label_name(line) is none { @add_line(line.words, edit scope) }
  }

  @add(:leave(scope.operand("0")), scope.line)
  @program.functions.push(Function {
    name: definition.name,
    entry,
    end: as_index(@program.code.size),
    parameter_count: definition.parameters.size,
    registers: scope.registers,
  })
}

fn Assembler.add_line(edit self, words: [Str], edit scope: Scope) {
  proved require @is_valid() and 1 <= scope.line <= @line_count
  proved require scope.entry <= @program.code.size <= scope.last - instruction_count(words)
  claim if succeeds {
    @is_valid() and @extends(old self) and scope.extends(old scope)
  }

  claim if succeeds {
    @program.code.size == old @program.code.size + instruction_count(words)
  }

  claim if succeeds {
    every at in old @program.code.size..@program.code.size { @accepts(@program.code[at], scope) }
  }

  if words is [keyword, left, comparison, right] and keyword is "assert" | "assume" {
    // If the comparison holds, this jumps over the instruction that stops the run.
    after = as_index(@program.code.size + 2)
    @add(conditional_jump(left, comparison, right, after, edit scope), scope.line)
    if keyword == "assert" { @require_role(:check, keyword, scope.line) }
    @add(if keyword == "assert" { :fail_assertion } else { :discard }, scope.line)
    return
  }

  instruction: Instruction = match words {
    [name, "=", ..] => @assignment(scope.operand(name), words[2..], edit scope)
    ["call", name, ..] => @call(scope.operand(unused_result), name, words[2..], edit scope)
    ["return"] => :leave(scope.operand("0"))
    ["return", value] => :leave(scope.operand(value))
    ["goto", label] => :jump(scope.label(label))
    ["if", left, comparison, right, "goto", label] =>
      conditional_jump(left, comparison, right, scope.label(label), edit scope)
    ["store", cell, value] => :store(scope.operand(cell), scope.operand(value))
    ["emit", value] => {
      @require_role(:generator, "emit", scope.line)
      :emit(scope.operand(value))
    }
    else => refuse(scope.line, "this isn't an instruction")
  }

  @add(instruction, scope.line)
}

fn Assembler.add(edit self, instruction: Instruction, line: Int) {
  @program.code.push(instruction)
  @program.lines.push(line)
}

fn Assembler.require_role(self, role: Role, keyword: Str, line: Int) {
  if @role != role { refuse(line, "only a {role.name} can {keyword}") }
}

// Assembles the words that follow an equals sign.
fn Assembler.assignment(edit self, to: Register, words: [Str], edit scope: Scope) -> Instruction {
  proved require to < scope.registers.size
  proved require every _, number in @function_numbers { number < @parameter_counts.size }
  claim if succeeds {
    @accepts(result, scope) and @extends(old self) and scope.extends(old scope)
  }

  match words {
    ["size"] => :example_size(to)
    [value] => :move(to, scope.operand(value))
    ["call", name, ..] => @call(to, name, words[2..], edit scope)
    ["item", index] => :example_item(to, scope.operand(index))
    ["alloc", size] => :allocate(to, scope.operand(size))
    ["load", cell] => :load(to, scope.operand(cell))
    ["draw", limit] => {
      @require_role(:generator, "draw", scope.line)
      :draw(to, scope.operand(limit))
    }
    [left, operator, right] => arithmetic(to, scope.operand(left), operator, scope.operand(right))
      else refuse(scope.line, "{operator} isn't one of + - * / % & | ^ << >>")
    else => refuse(scope.line, "this isn't an instruction")
  }
}

fn Assembler.call(
  edit self,
  to: Register,
  name: Str,
  arguments: [Str],
  edit scope: Scope,
) -> Instruction {
  proved require to < scope.registers.size
  proved require every _, number in @function_numbers { number < @parameter_counts.size }
  claim if succeeds {
    @accepts(result, scope) and @extends(old self) and scope.extends(old scope)
  }

  function = @function_numbers.get(name) else refuse(scope.line, "there's no function named {name}")
  expected = @parameter_counts[function]
  if arguments.size != expected {
    refuse(scope.line, "{name} takes {expected.with_noun("argument")}")
  }

  first_argument = as_index(@program.arguments.size)
  for argument in arguments {
    invariant every register in @program.arguments[first_argument..] {
      register < scope.registers.size
    }

    @program.arguments.push(scope.operand(argument))
  }

  :call(to, function, first_argument)
}

fn arithmetic(to: Register, left: Register, operator: Str, right: Register) -> Instruction? {
  match operator {
    "+" => :add(to, left, right)
    "-" => :subtract(to, left, right)
    "*" => :multiply(to, left, right)
    "/" => :divide(to, left, right)
    "%" => :remainder(to, left, right)
    "&" => :bit_and(to, left, right)
    "|" => :bit_or(to, left, right)
    "^" => :bit_xor(to, left, right)
    "<<" => :shift_left(to, left, right)
    ">>" => :shift_right(to, left, right)
    else => none
  }
}

fn conditional_jump(
  left_word: Str,
  comparison: Str,
  right_word: Str,
  target: Address,
  edit scope: Scope,
) -> Instruction {
  left = scope.operand(left_word)
  right = scope.operand(right_word)
  match comparison {
    "==" => :jump_if_equal(left, right, target)
    "!=" => :jump_if_unequal(left, right, target)
    "<" => :jump_if_less(left, right, target)
    "<=" => :jump_if_at_most(left, right, target)
    ">" => :jump_if_less(right, left, target)
    ">=" => :jump_if_at_most(right, left, target)
    else => refuse(scope.line, "{comparison} isn't one of == != < <= > >=")
  }
}
