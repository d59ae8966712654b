// The instructions of a register machine, which runs both generators and checks.
//
// Each call has a frame of registers, and every operand is a register in it. A function's constants
// are registers too, filled in when the call begins, so an instruction never has to ask what kind
// of operand it has.

pub type Register = u32
pub type Address = u32

// An instruction's first register is where its result goes, if it has one.
pub type Instruction =
  | move(Register, Register)
  | add(Register, Register, Register)
  | subtract(Register, Register, Register)
  | multiply(Register, Register, Register)
  | divide(Register, Register, Register)
  | remainder(Register, Register, Register)
  | bit_and(Register, Register, Register)
  | bit_or(Register, Register, Register)
  | bit_xor(Register, Register, Register)
  | shift_left(Register, Register, Register)
  | shift_right(Register, Register, Register)
  | jump(Address)
  | jump_if_equal(Register, Register, Address)
  | jump_if_unequal(Register, Register, Address)
  | jump_if_less(Register, Register, Address)
  | jump_if_at_most(Register, Register, Address)
  | call(Register, function: u32, first_argument: u32)
  | leave(Register)
  | draw(Register, limit: Register)
  | emit(Register)
  | example_size(Register)
  | example_item(Register, index: Register)
  | allocate(Register, size: Register)
  | load(Register, cell: Register)
  | store(cell: Register, value: Register)
  | discard
  | fail_assertion

pub data Function {
  name: Text,
  entry: Address,
  parameter_count: Size,
  registers: List<Int>,  // A new frame's contents. The parameters come first.
}

pub data Program {
  code: List<Instruction>,
  lines: List<Int>,           // The source line of each instruction, counted from 1.
  arguments: List<Register>,  // The arguments of all the calls, one call's after another's.
  functions: List<Function>,
  main: Size,
  shows_text: Bool,  // Whether a generator's examples are printed as characters.
}
