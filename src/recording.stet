// A run, with the call that made each of its choices and saved states to resume it from.
import ./bytecode { Address }
import ./generation { Generation, fitted_choice, generate }
import ./machine { Machine, Space }
import ./property { Generated, Property, Run }
import ./replaying { is_partway, passes_through }
import ./tapes { Choice }

// A state is saved once the steps since the last one exceed its size by this much. So saving costs
// no more time than the steps did, however deep the generator's calls go. Under a high limit on
// steps that could still be any amount of memory, so the saves also have to fit in a run's space.
const save_spacing = 32

// The draw that took a choice, and the index of the innermost call at the time.
pub data Draw { line: Int, limit: Choice, call: Size }

// A call that made the choices `start..end`, itself or through other calls. Its site is the address
// that it returns to, which tells apart two lines that call the same function.
pub data Call { function: u32, site: Address, caller: Size?, depth: Size, start: Size, end: Size }

// A generator at its start or waiting at a draw. An example only grows, so what it had emitted by
// then is the start of the run's example, and isn't stored again.
data Save {
  generator: Machine,
  example_size: Size,
  space_left: Space,  // What's left for the saves after this one.
}

pub type Recording {
  pub readonly property: Property,
  pub readonly run: Run,
  pub readonly draws: List<Draw> = [],  // One for each choice.
  pub readonly calls: List<Call> = [],  // In the order that they began. Each made a choice.
  saves: List<Save>,                    // In order, beginning with the generator's start.
}
  claim @property.makes(@run)
  claim every save in @saves { save.is_on_the_way(@property, @run.tape) }
  claim is_linked(@draws, @calls) and @draws.size <= @run.tape.size
  claim every call in @calls { call.function < @property.generator.functions.size }
  claim every at, draw in @draws { @run.tape[at] <= draw.limit }
  claim @saves.size > 0 and @saves[0].generator.choice_count == 0
  claim every later in 0..@saves.size {
    every earlier in 0..later {
      @saves[earlier].generator.choice_count <= @saves[later].generator.choice_count
    }
  }

// Each draw names a call that had begun, each call but main names an earlier one as its caller, and
// the calls are in order and within the draws.
spec fn is_linked(draws: [Draw], calls: [Call]) -> Bool {
  (every at, draw in draws { draw.call < calls.size and calls[draw.call].start <= at })
    and (every later in 0..calls.size {
      every earlier in 0..later { calls[earlier].start <= calls[later].start }
    })
    and every index, call in calls {
      call.start < call.end <= draws.size
        and if call.caller is some(caller) { caller < index } else { call.depth == 0 }
    }
}

// It's the generator's start, or the very state that the tape's first choices lead to.
spec fn Save.is_on_the_way(self, property: Property, tape: [Choice]) -> Bool {
  opaque
  if @generator == property.new_generator() and @example_size == 0 { return true }
  @generator.choice_count <= tape.size
    and property.state_after(tape[..@generator.choice_count]) is some(state)
    and state.stop is :draw(_)
    and state.machine == @generator
    and state.example.size == @example_size
}

pub fn Recording.new(property: Property, run: Run) -> Recording {
  proved require property.makes(run)
  claim never panics
  claim terminates
  claim result.run == run and result.property == property and result.draws.size == run.tape.size

  start = Save { generator: property.new_generator(), example_size: 0, space_left: property.space }
  var recording = Recording { property, run, saves: [start] }
  recording.record_from_last_save()
  recording
}

// The last save that depends only on choices which this tape shares with the recorded one.
fn Recording.nearest_save(self, tape: [Choice]) -> Size {
  claim result < @saves.size
  claim @run.tape[..@saves[result].generator.choice_count].is_prefix_of(tape)

  unchanged = tape.common_prefix(@run.tape).size
  @saves.partition_point(save => save.generator.choice_count <= unchanged) - 1
}

pub data Resumed {
  generated: Generated?,  // It's none if the generator made more choices than the recorded run has.
  steps_skipped: Int,
}

// Gives the result of `generate(property, edited)`, but starts from the nearest save.
pub fn Recording.resume(self, edited: [Choice]) -> Resumed {
  claim never panics
  claim terminates
  claim if result.generated is some(generated) {
    @property.generates(generated) and @property.leads_to(edited, generated.example)
  }

  // Resuming gives exactly the result of a full replay, unless that has a longer tape.
  spec full = generate(@property, edited)
  claim if full.tape.size <= @run.tape.size {
    result.generated == full
  } else {
    result.generated is none
  }

  save = @saves[@nearest_save(edited)]
  steps_skipped = @property.step_limit - save.generator.steps_left
  var generation = save.restore(@property, @run)
  prove every at in 0..generation.tape.size {
    @property.is_fitted(edited, generation.tape, at)
  } by {
    passes_through(@property, generation.tape, at)
  }

  while generation.stop is :draw(limit) {
    invariant generation.property == @property and @property.fits(edited, generation.tape)
    invariant generation.tape.size <= @run.tape.size
    decreases generation.machine.steps_left

    proof is_partway(@property, edited, generation.tape)
    if generation.tape.size == @run.tape.size { return Resumed { generated: none, steps_skipped } }
    generation.choose(fitted_choice(edited, generation.tape.size, limit))
  }

  proof is_partway(@property, edited, generation.tape)
  Resumed { generated: generation.finish(), steps_skipped }
}

fn Save.restore(self, property: read Property, run: Run) -> Generation {
  from property
  proved require property.makes(run) and @is_on_the_way(property, run.tape)
  claim result.property == property and result.tape == run.tape[..@generator.choice_count]

  proof passes_through(property, run.tape, @generator.choice_count)
  tape = start_of(run.tape, @generator.choice_count)
  Generation.resume(property, @generator, tape, start_of(run.example, @example_size))
}

// Copies the first items, with room for as many as there were.
fn start_of<T: Copy>(items: [T], count: Size) -> List<T> {
  require count <= items.size

  var start = List<T>()
  start.reserve(items.size)
  start.extend(items[..count])
  start
}

// Makes this a recording of another run, keeping what came before their nearest save. Most edits
// are thrown away, so it's cheaper to run a kept one again than to record each as it's tried.
pub fn Recording.switch_to(edit self, take run: Run) {
  proved require @property.makes(run)
  proved require @draws.size == @run.tape.size
  claim never panics
  claim terminates
  claim @run == old run and @property == old @property and @draws.size == @run.tape.size

  nearest = @nearest_save(run.tape)
  position = @saves[nearest].generator.choice_count
  @saves.truncate(nearest + 1)
  @draws.truncate(position)
  @calls.truncate(@calls.partition_point(call => call.start < position))
  for edit call in @calls { call.end = min(call.end, position) }
  @run = run
  @record_from_last_save()
}

fn Recording.record_from_last_save(edit self) {
  proved require @draws.size == @saves[@saves.size - 1].generator.choice_count
  claim never panics
  claim terminates
  claim @draws.size == @run.tape.size

  save = @saves[@saves.size - 1]
  var generation = save.restore(@property, @run)
  var steps_at_save = save.generator.steps_left, space_left = save.space_left
  while generation.stop is :draw(limit) {
    invariant generation.property == @property
    invariant generation.tape.is_prefix_of(@run.tape)
    invariant is_linked(@draws, @calls) and @draws.size == generation.tape.size
    invariant every call in @calls { call.function < @property.generator.functions.size }
    invariant every at, draw in @draws { @run.tape[at] <= draw.limit }
    decreases generation.machine.steps_left
    invariant every each in @saves {
      each.is_on_the_way(@property, @run.tape)
        and each.generator.choice_count <= generation.tape.size
    }

    proof passes_through(@property, @run.tape, generation.tape.size)
    waiting = generation.machine
    cost = waiting.footprint() + save_spacing
    if cost <= steps_at_save - waiting.steps_left and cost <= space_left {
      space_left -= cost
      @saves.push(Save { generator: waiting, example_size: generation.example.size, space_left })
      prove @saves[@saves.size - 1].is_on_the_way(@property, @run.tape)
      steps_at_save = waiting.steps_left
    }

    add_draw(edit @draws, edit @calls, waiting, waiting.line(@property.generator), limit)
    generation.choose(@run.tape[generation.tape.size])
  }

  proof passes_through(@property, @run.tape, generation.tape.size)
  _ = end_calls(@draws, edit @calls, 0)
}

// The generator's lines that drew at least this many choices, in the order of their first.
pub fn Recording.lines_that_drew(self, fewest: Size) -> List<Int> {
  claim never panics

  var counts = Map<Int, Int>()
  for draw in @draws { counts.increment(draw.line) }

  counts.filter_map((line, count) => if count >= fewest { line } else { none })
}

// Where the choices that a line drew are on the tape.
pub fn Recording.positions_of(self, line: Int) -> List<Size> {
  claim never panics
  claim every position in result { position < @draws.size }

  var found = List<Size>()
  for position, draw in @draws {
    if draw.line == line { found.push(position) }
  }

  found
}

// The index just past a call and all the calls inside it.
pub fn Recording.after(self, index: Size) -> Size {
  proved require index < @calls.size
  claim index < result <= @calls.size

  end = @calls[index].end
  @calls.partition_point(call => call.start < end)
}

// The next call that the same caller made.
pub fn Recording.next_sibling(self, index: Size) -> Size? {
  proved require index < @calls.size

  next = @after(index)
  if (try @calls.get(next)).caller == @calls[index].caller { next } else { none }
}

// The next call that the same caller made from the same line, as a loop does.
pub fn Recording.next_iteration(self, index: Size) -> Size? {
  proved require index < @calls.size
  claim never panics
  claim terminates
  claim if result is some(next) { index < next < @calls.size }

  var next = index
  loop {
    invariant index <= next < @calls.size
    decreases @calls.size - next

    next = try @next_sibling(next)
    if @calls[next].site == @calls[index].site { return next }
  }
}

// Finds a call of the same function inside `outer`, from the index `from` on.
pub fn Recording.recursive_call(self, outer: Size, from: Size, skipping: Size = 0) -> Size? {
  claim if result is some(index) {
    outer < @calls.size and from + skipping <= index < @calls.size
  }

  function = (try @calls.get(outer)).function
  var left = skipping
  for index in from..@after(outer) {
    if @calls[index].function != function { continue }
    if left == 0 { return index }
    left -= 1
  }

  none
}

// The machine doesn't report calls, since most runs aren't recorded. They're worked out from its
// frames at each draw: a frame is new if it began after the last choice.
fn add_draw(
  edit draws: List<Draw>,
  edit calls: List<Call>,
  generator: Machine,
  line: Int,
  limit: Choice,
) {
  proved require is_linked(draws, calls) and generator.frames.size > 0
  proved require every frame in generator.frames { frame.first_choice <= draws.size }
  claim never panics
  claim is_linked(draws, calls)
  claim every index, call in calls {
    if index < old calls.size {
      call.function == (old calls)[index].function
    } else {
      any frame in generator.frames { frame.function == call.function }
    }
  }

  claim draws.size == old draws.size + 1
    and (old draws).is_prefix_of(draws)
    and draws[draws.size - 1].limit == limit

  position = draws.size
  frames = generator.frames[..]
  var old_frames = frames.size
  while old_frames > 0 and frames[old_frames - 1].first_choice == position { old_frames -= 1 }

  var innermost = end_calls(draws, edit calls, old_frames)
  for depth in old_frames..frames.size {
    (function, site) = (frames[depth].function, frames[depth].return_to)
    calls.push(Call {
      function,
      site,
      caller: innermost,
      depth,
      start: position,
      end: position + 1,
    })

    innermost = calls.size - 1
  }

  draws.push(Draw { line, limit, call: innermost else panic("a draw is made by a call") })
}

// Ends the calls around the last choice that are at this depth or deeper, and returns the innermost
// one that's left.
fn end_calls(draws: [Draw], edit calls: List<Call>, depth: Size) -> Size? {
  proved require is_linked(draws, calls)
  claim never panics
  claim terminates
  claim is_linked(draws, calls)
  claim calls.size == old calls.size
    and every index, call in calls { call.function == (old calls)[index].function }
  claim if result is some(index) { index < calls.size } else { depth == 0 or draws.is_empty() }

  var innermost = draws.last()?.call
  while innermost is some(index) and calls[index].depth >= depth {
    invariant is_linked(draws, calls)
    invariant if innermost is some(at) { at < calls.size } else { depth == 0 or draws.is_empty() }
    decreases if innermost is some(at) { at + 1 } else { 0 }

    calls[index].end = draws.size
    innermost = calls[index].caller
  }

  innermost
}
