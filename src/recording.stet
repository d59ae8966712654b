// A run, with the call that made each of its choices and saved states to resume it from.
import ./machine { Machine, Space }
import ./property { Property, Run, fitted_choice }
import ./tapes { Choice }

// A state is saved once the steps since the last one exceed its size by this much. So saving costs
// no more time than the steps did, however deep the generator's calls go. Under a high limit on
// steps that could still be any amount of memory, so the saves also have to fit in a run's space.
const save_spacing = 32

// The draw that took a choice, and the index of the innermost call at the time.
pub data Draw { line: Int, limit: Choice, call: Size }

// A call that made the choices `start..end`, itself or through other calls.
pub data Call { function: u32, caller: Size?, depth: Size, start: Size, end: Size }

// A generator at its start or waiting at a draw. An example only grows, so what it had emitted by
// then is the start of the run's example, and isn't stored again.
data Save {
  generator: Machine,
  example_size: Size,
  space_left: Space,  // What's left for the saves after this one.
}

pub type Recording {
  pub readonly run: Run,
  pub readonly draws: List<Draw> = [],  // One for each choice.
  pub readonly calls: List<Call> = [],  // In the order that they began. Each made a choice.
  saves: List<Save>,                    // In order, beginning with the generator's start.
}

pub fn Recording.new(property: Property, run: Run) -> Recording {
  claim result.run == run

  generator = Machine(property.generator, property.step_limit, property.space)
  start = Save { generator, example_size: 0, space_left: property.space }
  var recording = Recording { run, saves: [start] }
  recording.record_from_last_save(property)
  recording
}

// The last save that depends only on choices which this tape shares with the recorded one.
fn Recording.nearest_save(self, tape: [Choice]) -> Size {
  unchanged = tape.common_prefix(@run.tape).size
  @saves.partition_point(save => save.generator.choice_count <= unchanged) - 1
}

pub data Resumed {
  run: Run?,  // It's none if the generator made more choices than the recorded run has.
  steps_skipped: Int,
}

data TooLong {}

// Gives the result of `property.replay(edited)`, but starts from the nearest save.
pub fn Recording.resume(self, property: Property, edited: [Choice]) -> Resumed {
  save = @saves[@nearest_save(edited)]
  steps_skipped = property.step_limit - save.generator.steps_left
  var generator = copy save.generator
  var tape = start_of(@run.tape, generator.choice_count)
  var example = start_of(@run.example, save.example_size)
  ending = property.generate(edit generator, edit example, (_, _, limit) => {
    if tape.size == @run.tape.size { fail TooLong {} }
    choice = fitted_choice(edited, tape.size, limit)
    tape.push(choice)
    choice
  }) catch _ {
    return Resumed { run: none, steps_skipped }
  }

  outcome = property.judge(ending, edit example)
  Resumed { run: Run { tape, example, outcome }, steps_skipped }
}

// Copies the first items, with room for as many as there were.
fn start_of<T: Copy>(items: [T], count: Size) -> List<T> {
  var start = List<T>()
  start.reserve(items.size)
  start.extend(items[..count])
  start
}

// Makes this a recording of another run, keeping what came before their nearest save. Most edits
// are thrown away, so it's cheaper to run a kept one again than to record each as it's tried.
pub fn Recording.switch_to(edit self, property: Property, take run: Run) {
  claim @run == old run

  nearest = @nearest_save(run.tape)
  position = @saves[nearest].generator.choice_count
  @saves.truncate(nearest + 1)
  @draws.truncate(position)
  @calls.truncate(@calls.partition_point(call => call.start < position))
  @run = run
  @record_from_last_save(property)
}

fn Recording.record_from_last_save(edit self, property: Property) {
  save = @saves[@saves.size - 1]
  var generator = copy save.generator, example = start_of(@run.example, save.example_size)
  var steps_at_save = generator.steps_left, space_left = save.space_left
  _ = property.generate(edit generator, edit example, (waiting, example_size, limit) => {
    cost = waiting.footprint() + save_spacing
    if cost <= steps_at_save - waiting.steps_left and cost <= space_left {
      space_left -= cost
      @saves.push(Save { generator: waiting, example_size, space_left })
      steps_at_save = waiting.steps_left
    }

    @add_draw(waiting, waiting.line(property.generator), limit)
    @run.tape[waiting.choice_count]
  })

  _ = @end_calls(0)
}

// The index just past a call and all the calls inside it.
pub fn Recording.after(self, index: Size) -> Size {
  end = @calls[index].end
  @calls.partition_point(call => call.start < end)
}

// The next call that the same caller made.
pub fn Recording.next_sibling(self, index: Size) -> Size? {
  next = @after(index)
  if (try @calls.get(next)).caller == @calls[index].caller { next } else { none }
}

// Finds a call of the same function inside `outer`, from the index `from` on.
pub fn Recording.recursive_call(self, outer: Size, from: Size, skipping: Int = 0) -> Size? {
  function = (try @calls.get(outer)).function
  var left = skipping
  for index in from..@after(outer) {
    if @calls[index].function != function { continue }
    if left == 0 { return index }
    left -= 1
  }

  none
}

// The machine doesn't report calls, since most runs aren't recorded. They're worked out from its
// frames at each draw: a frame is new if it began after the last choice.
fn Recording.add_draw(edit self, generator: Machine, line: Int, limit: Choice) {
  position = @draws.size
  frames = generator.frames[..]
  var old_frames = frames.size
  while old_frames > 0 and frames[old_frames - 1].first_choice == position { old_frames -= 1 }

  var innermost = @end_calls(old_frames)
  for depth in old_frames..frames.size {
    function = frames[depth].function
    @calls.push(Call { function, caller: innermost, depth, start: position, end: position })
    innermost = @calls.size - 1
  }

  @draws.push(Draw { line, limit, call: innermost else panic("a draw is made by a call") })
}

// Ends the calls around the last choice that are at this depth or deeper, and returns the innermost
// one that's left.
fn Recording.end_calls(edit self, depth: Size) -> Size? {
  var innermost = @draws.last()?.call
  while innermost is some(index) and @calls[index].depth >= depth {
    @calls[index].end = @draws.size
    innermost = @calls[index].caller
  }

  innermost
}
