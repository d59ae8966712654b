// The instructions of a register machine, which runs both generators and checks.
//
// Each call has a frame of registers, and every operand is a register in it. A function's constants
// are registers too, filled in when the call begins, so an instruction never has to ask what kind
// of operand it has.

pub type Register = u32
pub type Address = u32

// Only a generator may draw and emit, and only a check may assert.
pub type Role = generator | check

// An instruction's first register is where its result goes, if it has one.
pub type Instruction =
  | move(Register, Register)
  | add(Register, Register, Register)
  | subtract(Register, Register, Register)
  | multiply(Register, Register, Register)
  | divide(Register, Register, Register)
  | remainder(Register, Register, Register)
  | bit_and(Register, Register, Register)
  | bit_or(Register, Register, Register)
  | bit_xor(Register, Register, Register)
  | shift_left(Register, Register, Register)
  | shift_right(Register, Register, Register)
  | jump(Address)
  | jump_if_equal(Register, Register, Address)
  | jump_if_unequal(Register, Register, Address)
  | jump_if_less(Register, Register, Address)
  | jump_if_at_most(Register, Register, Address)
  | call(Register, function: u32, first_argument: u32)
  | leave(Register)
  | draw(Register, limit: Register)
  | emit(Register)
  | example_size(Register)
  | example_item(Register, index: Register)
  | allocate(Register, size: Register)
  | load(Register, cell: Register)
  | store(cell: Register, value: Register)
  | discard
  | fail_assertion

pub data Function {
  name: Text,
  entry: Address,
  end: Address,  // Just past its last instruction.
  parameter_count: Size,
  registers: List<Int>,  // A new frame's contents. The parameters come first.
}

pub data Program {
  code: List<Instruction>,
  lines: List<Int>,           // The source line of each instruction, counted from 1.
  arguments: List<Register>,  // The arguments of all the calls, one call's after another's.
  functions: List<Function>,
  main: u32,
  shows_text: Bool,  // Whether a generator's examples are printed as characters.
}

// What the assembler guarantees, and the machine relies on.
pub spec fn Program.is_valid(self) -> Bool {
  opaque
  counts = @functions.map(function => function.parameter_count)
  @main < @functions.size
    and @lines.size == @code.size
    and every function in @functions { function.is_valid(@code, @arguments, counts) }
}

// Each of its instructions names a line that the source has.
pub spec fn Program.is_from(self, line_count: Int) -> Bool {
  every line in @lines { 1 <= line <= line_count }
}

pub spec fn Program.suits(self, role: Role) -> Bool {
  every instruction in @code { role.allows(instruction) }
}

pub spec fn Role.allows(self, instruction: Instruction) -> Bool {
  match self {
    :generator => instruction is not :fail_assertion
    :check => instruction is not :draw(_, _) | :emit(_)
  }
}

// It ends with a return, and none of its instructions reaches outside it.
pub spec fn Function.is_valid(
  self,
  code: [Instruction],
  arguments: [Register],
  parameter_counts: [Size],
) -> Bool {
  @parameter_count <= @registers.size
    and @entry < @end <= code.size
    and code[@end - 1] is :leave(_)
    and every at in Int(@entry)..@end {
      stays_in_frame(code[at], @registers.size)
        and jumps_within(code[at], @entry, @end)
        and has_arguments(code[at], @registers.size, arguments, parameter_counts)
    }
}

pub spec fn stays_in_frame(instruction: Instruction, frame_size: Int) -> Bool {
  match instruction {
    :add(to, a, b)
      | :subtract(to, a, b)
      | :multiply(to, a, b)
      | :divide(to, a, b)
      | :remainder(to, a, b)
      | :bit_and(to, a, b)
      | :bit_or(to, a, b)
      | :bit_xor(to, a, b)
      | :shift_left(to, a, b)
      | :shift_right(to, a, b) => to < frame_size and a < frame_size and b < frame_size
    :move(a, b)
      | :draw(a, b)
      | :example_item(a, b)
      | :allocate(a, b)
      | :load(a, b)
      | :store(a, b)
      | :jump_if_equal(a, b, _)
      | :jump_if_unequal(a, b, _)
      | :jump_if_less(a, b, _)
      | :jump_if_at_most(a, b, _) => a < frame_size and b < frame_size
    :call(a, _, _) | :leave(a) | :emit(a) | :example_size(a) => a < frame_size
    :jump(_) | :discard | :fail_assertion => true
  }
}

pub spec fn jumps_within(instruction: Instruction, entry: Int, end: Int) -> Bool {
  match instruction {
    :jump(target)
      | :jump_if_equal(_, _, target)
      | :jump_if_unequal(_, _, target)
      | :jump_if_less(_, _, target)
      | :jump_if_at_most(_, _, target) => entry <= target < end
    else => true
  }
}

// A call is of a function that exists, with one of the caller's registers for each parameter.
pub spec fn has_arguments(
  instruction: Instruction,
  frame_size: Int,
  arguments: [Register],
  parameter_counts: [Size],
) -> Bool {
  :call(_, function, first) = instruction else return true
  count = parameter_counts.get(function) else return false
  first + count <= arguments.size
    and every at in Int(first)..first + count { arguments[at] < frame_size }
}
