// Runs bytecode.
//
// A machine never sees a tape or a random number. It stops at each draw and waits to be given a
// choice, so its state depends only on the choices that it has been given so far.
import ./bytecode { Address, Program }
import ./tapes { Choice }

// How many values a run may hold, however many steps it has. Each cell, item and choice takes one,
// and so does each register of a call. They all cost steps too, so the default limit on those comes
// first.
pub const max_space = 20_000_000

pub type Steps = Int where it >= 0
pub type Space = Int where 0 <= it <= max_space

pub table Problem  | text: Str {
  assertion        | "an assertion failed"
  overflow         | "a result didn't fit in 64 bits"
  division_by_zero | "a number was divided by zero"
  bad_shift        | "a shift wasn't from 0 to 63"
  missing_item     | "the example has no such item"
  missing_cell     | "a cell was used that hasn't been allocated"
  negative_size    | "a negative number of cells was allocated"
  negative_limit   | "a draw's limit was negative"
  out_of_space     | "a run can't hold more than 20,000,000 values"
}

// How a program ended.
pub type Ending = returned | discarded | out_of_steps | fault(Problem, line: Int)

// Why `run` came back. A draw waits for a choice from 0 to its limit.
pub type Stop = draw(limit: Choice) | ended(Ending)

pub data Frame {
  function: u32,
  base: Size,    // Where its registers begin.
  result: Size,  // The caller's register for its result.
  return_to: Address,
  first_choice: Size,  // How many choices had been made when it began.
}

pub type Machine {
  pub readonly frames: List<Frame>,
  pub readonly steps_left: Steps,
  pub readonly space_left: Space,
  pub readonly choice_count: Size = 0,
  registers: List<Int>,
  memory: List<Int> = [],
  next: Address,
}

// It's partway through this program: each frame has its function's registers, and a place in its
// function to go on from.
pub spec fn Machine.is_running(self, program: Program) -> Bool {
  opaque
  frames = @frames
  program.is_valid()
    and frames.size > 0
    and frames[0].base == 0
    and frames[0].function == program.main
    and @held(program) + @space_left <= max_space
    and (every frame in frames { frame.first_choice <= @choice_count })
    and frames[frames.size - 1].is_at(program, @next, @registers.size)
    and every depth in 1..frames.size {
      frame = frames[depth]
      frames[depth - 1].is_at(program, frame.return_to, frame.base)
        and frame.result < frame.base
        and frame.return_to > 0
        and frame.base >= program.functions[program.main].registers.size
    }
}

spec fn Frame.is_at(self, program: Program, address: Int, registers_end: Int) -> Bool {
  function = program.functions.get(@function) else return false
  function.entry <= address < function.end and @base + function.registers.size == registers_end
}

// How many values it holds or has drawn, apart from main's registers.
pub spec fn Machine.held(self, program: Program) -> Int {
  main_size = if program.functions.get(program.main) is some(main) {
    main.registers.size
  } else {
    0
  }

  @registers.size - main_size + @memory.size + @choice_count
}

// It has stopped at a draw with this limit, and can pay for it.
pub spec fn Machine.is_waiting(self, program: Program, limit: Int) -> Bool {
  some(:draw(_, register)) = program.code.get(@next) else return false
  frame = @frames.last() else return false
  @steps_left > 0 and @space_left > 0 and @registers.get(frame.base + register) == limit
}

// Each instruction costs a step, and so does each register of a call and each cell allocated.
pub fn Machine.new(program: Program, step_limit: Steps, space: Space) -> Machine {
  proved require program.is_valid()
  claim result.is_running(program) and result.held(program) == 0

  main = program.functions[program.main]
  Machine {
    frames: [Frame { function: program.main, base: 0, result: 0, return_to: 0, first_choice: 0 }],
    steps_left: step_limit,
    space_left: space,
    registers: main.registers,
    next: main.entry,
  }
}

// Runs until the program ends or comes to a draw. The draw isn't carried out, so until `choose` is
// called, running again stops at the same one. A machine that has ended mustn't be run again.
pub fn Machine.run(edit self, program: Program, edit example: List<Int>) -> Stop {
  proved require @is_running(program)

  // No program crashes it, and the limit on steps ends every run.
  claim never panics
  claim terminates
  claim @steps_left <= old @steps_left

  // All that it holds has been paid for.
  claim @held(program) + example.size + @space_left
    <= old (@held(program) + example.size + @space_left)
  claim @held(program) >= @choice_count

  claim @choice_count == old @choice_count and (old example).is_prefix_of(example)
  claim if result is :draw(limit) { @is_running(program) and @is_waiting(program, limit) }
  claim if result is :ended(:fault(_, line)) { program.lines.has(line) and @is_running(program) }
  claim if program.suits(:check) { result is :ended(_) and example == old example }

  // One that's waiting at a draw stays as it is, which is why a saved one can be run again.
  claim every limit: Choice {
    if (old self).is_waiting(program, limit) {
      result == :draw(limit) and self == old self and example == old example
    }
  }

  loop {
    // Each call and return leaves it with a valid frame on top.
    invariant @is_running(program)
    invariant @held(program) + example.size + @space_left
      <= old (@held(program) + example.size + @space_left)
    decreases @steps_left

    if @run_frame(program, edit example) is some(stop) { return stop }
    match program.code[@next] {
      :call(to, function, first_argument) => {
        if @enter(program, to, function, first_argument) is some(stop) { return stop }
      }
      :leave(value) => {
        frame = @frames.pop() else panic("a machine that's running has a frame")
        if @frames.is_empty() { return :ended(:returned) }
        @registers[frame.result] = @registers[frame.base + value]

        // A call that made a choice is recorded, so its space stays in use.
        if frame.first_choice == @choice_count { @space_left += @registers.size - frame.base }
        @registers.truncate(frame.base)
        @next = frame.return_to
      }
      else => panic("only a call or a return leaves a frame")
    }
  }
}

// A machine that has run as far as it can.
pub data Paused { machine: Machine, example: List<Int>, stop: Stop }

// These are `run` and `choose` on copies, since a claim can't call what edits a value. To a proof,
// the result is none if the call doesn't return.
pub fn Machine.after_run(take self, program: Program, take example: List<Int>) -> Paused? {
  proved require @is_running(program)

  stop = @run(program, edit example)
  Paused { machine: self, example, stop }
}

pub fn Paused.after_choice(take self, program: Program, choice: Choice) -> Paused? {
  proved require @is_ready(program) and @stop is :draw(_)

  @machine.choose(program, choice)
  @machine.after_run(program, @example)
}

pub spec fn Paused.is_ready(self, program: Program) -> Bool {
  :draw(limit) = @stop else return true
  @machine.is_running(program) and @machine.is_waiting(program, limit)
}

// Carries out the draw at which `run` stopped.
pub fn Machine.choose(edit self, program: Program, choice: Choice) {
  proved require @is_running(program) and any limit: Choice { @is_waiting(program, limit) }
  claim never panics
  claim @is_running(program)
  claim @choice_count == old @choice_count + 1 and @steps_left == old @steps_left - 1
  claim @held(program) + @space_left == old (@held(program) + @space_left)

  :draw(to, _) = program.code[@next] else panic("the machine is waiting at a draw")
  @registers[@base() + to] = choice
  @steps_left -= 1
  @space_left -= 1
  @choice_count += 1
  @next += 1
}

// The source line of the draw at which `run` stopped.
pub fn Machine.line(self, program: Program) -> Int { program.lines[@next] }

// The lines of the calls that led to where it is, innermost first. Recursion is folded: from main
// on, only each function's innermost call counts.
pub fn Machine.callers(self, program: Program) -> List<Int> {
  proved require @is_running(program)
  claim never panics
  claim terminates
  claim every line in result { program.lines.has(line) }
  claim result == callers_from(program, @frames, program.main)

  var innermost = Map<u32, Size>()
  for depth, frame in @frames {
    invariant every function: u32 {
      innermost.get(function) == innermost_call(@frames[..depth], function)
    }

    innermost[frame.function] = depth
  }

  var lines = List<Int>(), depth = innermost[program.main]
  while @frames.get(depth + 1) is some(callee) {
    invariant depth < @frames.size and innermost_call(@frames, @frames[depth].function) == depth
    invariant every line in lines { program.lines.has(line) }
    invariant callers_from(program, @frames, program.main)
      == callers_from(program, @frames, @frames[depth].function) + lines.reversed()
    decreases @frames.size - depth

    lines.push(program.lines[callee.return_to - 1])
    depth = innermost[callee.function]
  }

  lines.reverse()
  lines
}

// Notes the line that the function's innermost running call has reached, and goes on likewise with
// the function that's called there, until it comes to the call that's running now.
spec fn callers_from(program: Program, frames: [Frame], function: u32) -> [Int] {
  decreases frames.size - (innermost_call(frames, function) else 0)

  depth = innermost_call(frames, function) else return []
  callee = frames.get(depth + 1) else return []
  line = program.lines.get(Int(callee.return_to) - 1) else return []
  callers_from(program, frames, callee.function) + [line]
}

spec fn innermost_call(frames: [Frame], function: u32) -> Int? {
  frames.find_last_where(frame => frame.function == function)
}

// Roughly how many words a copy of it takes.
pub fn Machine.footprint(self) -> Int { @registers.size + @memory.size + 4 * @frames.size }

fn Machine.base(self) -> Size { @frames[@frames.size - 1].base }

// Begins a call, or ends the run if it can't pay for the call's registers.
inline fn Machine.enter(
  edit self,
  program: Program,
  to: u32,
  function: u32,
  first_argument: u32,
) -> Stop? {
  proved require @is_running(program) and program.code[@next] == :call(to, function, first_argument)
  claim never panics
  claim @is_running(program) and result is none | some(:ended(_))
  claim if result is some(:ended(:fault(_, line))) { program.lines.has(line) }
  claim @steps_left <= old @steps_left and @choice_count == old @choice_count
  claim @held(program) + @space_left == old (@held(program) + @space_left)

  callee = program.functions[function]
  if callee.registers.size > @steps_left { return :ended(:out_of_steps) }
  if callee.registers.size > @space_left { return fault(program, @next, :out_of_space) }
  @steps_left -= callee.registers.size
  @space_left -= callee.registers.size

  caller_base = @base()
  base = @registers.size
  @registers.extend(callee.registers)
  for i in 0..callee.parameter_count {
    @registers[base + i] = @registers[caller_base + program.arguments[first_argument + i]]
  }

  @frames.push(Frame {
    function,
    base,
    result: caller_base + to,
    return_to: @next + 1,
    first_choice: @choice_count,
  })

  @next = callee.entry
  none
}

// The inner loop. It returns none at a call or a return, with its step paid and `@next` still at
// it.
inline fn Machine.run_frame(edit self, program: Program, edit example: List<Int>) -> Stop? {
  proved require @is_running(program)
  claim never panics
  claim terminates
  claim @is_running(program) and @steps_left <= old @steps_left
  claim @held(program) + example.size + @space_left
    == old (@held(program) + example.size + @space_left)
  claim @choice_count == old @choice_count and (old example).is_prefix_of(example)
  claim if result is none {
    0 <= @steps_left < old @steps_left and program.code[@next] is :call(_, _, _) | :leave(_)
  }

  claim if result is some(:ended(:fault(_, line))) { program.lines.has(line) }
  claim if result is some(:draw(limit)) { @is_waiting(program, limit) }
  claim if program.suits(:check) { result is not some(:draw(_)) and example == old example }
  claim every limit: Choice {
    if (old self).is_waiting(program, limit) {
      result == :draw(limit) and self == old self and example == old example
    }
  }

  spec running = program.functions[@frames[@frames.size - 1].function]
  base = @base()
  code = program.code[..]
  edit r = @registers[base..]
  var next = Int(@next), steps_left = @steps_left, stop: Stop? = none
  loop {
    invariant running.entry <= next < running.end and steps_left <= old @steps_left and stop is none
    invariant every limit: Choice {
      if (old self).is_waiting(program, limit) {
        next == old @next
          and steps_left == old @steps_left
          and r == (old @registers)[base..]
          and @memory == old @memory
          and @space_left == old @space_left
          and example == old example
      }
    }

    decreases steps_left

    if steps_left <= 0 {
      stop = :ended(:out_of_steps)
      break
    }

    at = next
    next += 1
    steps_left -= 1
    match code[at] {
      :move(to, from) => r[to] = r[from]
      :add(to, a, b) => r[to] = r[a].checked_add(r[b]) else return fault(program, at, :overflow)
      :subtract(to, a, b) =>
        r[to] = r[a].checked_sub(r[b]) else return fault(program, at, :overflow)
      :multiply(to, a, b) =>
        r[to] = r[a].checked_mul(r[b]) else return fault(program, at, :overflow)
      :divide(to, a, b) => {
        if r[b] == 0 { return fault(program, at, :division_by_zero) }
        r[to] = r[a].checked_div(r[b]) else return fault(program, at, :overflow)
      }
      :remainder(to, a, b) => {
        if r[b] == 0 { return fault(program, at, :division_by_zero) }
        r[to] = if r[b] == -1 { 0 } else { r[a] % r[b] }
      }
      :bit_and(to, a, b) => r[to] = r[a] & r[b]
      :bit_or(to, a, b) => r[to] = r[a] | r[b]
      :bit_xor(to, a, b) => r[to] = r[a] ^ r[b]
      :shift_left(to, a, b) => {
        if not 0 <= r[b] < 64 { return fault(program, at, :bad_shift) }
        r[to] = Int.of(i128(r[a]) * (i128(1) << r[b])) else return fault(program, at, :overflow)
      }
      :shift_right(to, a, b) => {
        if not 0 <= r[b] < 64 { return fault(program, at, :bad_shift) }
        r[to] = r[a] >> r[b]
      }
      :jump(target) => next = target
      :jump_if_equal(a, b, target) => if r[a] == r[b] { next = target }
      :jump_if_unequal(a, b, target) => if r[a] != r[b] { next = target }
      :jump_if_less(a, b, target) => if r[a] < r[b] { next = target }
      :jump_if_at_most(a, b, target) => if r[a] <= r[b] { next = target }
      :call(_, _, _) | :leave(_) => {
        next = at
        break
      }
      :draw(_, limit) => {
        stop = :draw(Choice.of(r[limit]) else return fault(program, at, :negative_limit))
        if @space_left == 0 { return fault(program, at, :out_of_space) }
        next = at
        steps_left += 1
        break
      }
      :emit(value) => {
        if @space_left == 0 { return fault(program, at, :out_of_space) }
        @space_left -= 1
        example.push(r[value])
      }
      :example_size(to) => r[to] = example.size
      :example_item(to, index) =>
        r[to] = example.get(r[index]) else return fault(program, at, :missing_item)
      :allocate(to, size) => {
        cells = r[size]
        if cells < 0 { return fault(program, at, :negative_size) }
        if cells > steps_left { return :ended(:out_of_steps) }
        if cells > @space_left { return fault(program, at, :out_of_space) }
        steps_left -= cells
        @space_left -= cells
        r[to] = @memory.size
        @memory.grow_by(cells, 0)
      }
      :load(to, cell) => r[to] = @memory.get(r[cell]) else return fault(program, at, :missing_cell)
      :store(cell, value) => {
        edit stored = @memory.get(r[cell]) else return fault(program, at, :missing_cell)
        stored = r[value]
      }
      :discard => return :ended(:discarded)
      :fail_assertion => return fault(program, at, :assertion)
    }
  }

  @next = u32(next)
  @steps_left = steps_left
  stop
}

fn fault(program: Program, at: Int, problem: Problem) -> Stop {
  :ended(:fault(problem, program.lines[at]))
}
