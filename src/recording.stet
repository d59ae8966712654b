// Records which call made each choice of a tape.
import ./machine { Machine }
import ./property { Property, fitted_choice }
import ./tapes { Choice }

// The draw that took a choice, and the index of the innermost call at the time.
pub data Draw { line: Int, limit: Choice, call: Size }

// A call that made the choices `start..end`, itself or through other calls.
pub data Call { function: u32, caller: Size?, depth: Size, start: Size, end: Size }

pub type Recording {
  pub readonly draws: List<Draw> = [],  // One for each choice.
  pub readonly calls: List<Call> = [],  // In the order that they began. Each made a choice.
}

pub fn Recording.new(property: Property, tape: [Choice]) -> Recording {
  var recording = Recording {}, example = List<Int>()
  var generator = Machine(property.generator, property.step_limit)
  _ = property.generate(edit generator, edit example, (waiting, limit) => {
    recording.add_draw(waiting, waiting.line(property.generator), limit)
    fitted_choice(tape, waiting.choice_count, limit)
  })

  _ = recording.end_calls(0)
  recording
}

// The index just past a call and all the calls inside it.
pub fn Recording.after(self, index: Size) -> Size {
  end = @calls[index].end
  @calls.partition_point(call => call.start < end)
}

// The next call that the same caller made.
pub fn Recording.next_sibling(self, index: Size) -> Size? {
  next = @after(index)
  if (try @calls.get(next)).caller == @calls[index].caller { next } else { none }
}

// Finds a call of the same function inside `outer`, from the index `from` on.
pub fn Recording.recursive_call(self, outer: Size, from: Size, skipping: Int = 0) -> Size? {
  function = (try @calls.get(outer)).function
  var left = skipping
  for index in from..@after(outer) {
    if @calls[index].function != function { continue }
    if left == 0 { return index }
    left -= 1
  }

  none
}

// The machine doesn't report calls, since most runs aren't recorded. They're worked out from its
// frames at each draw: a frame is new if it began after the last choice.
fn Recording.add_draw(edit self, generator: Machine, line: Int, limit: Choice) {
  position = @draws.size
  frames = generator.frames[..]
  var old_frames = frames.size
  while old_frames > 0 and frames[old_frames - 1].first_choice == position { old_frames -= 1 }

  var innermost = @end_calls(old_frames)
  for depth in old_frames..frames.size {
    function = frames[depth].function
    @calls.push(Call { function, caller: innermost, depth, start: position, end: position })
    innermost = @calls.size - 1
  }

  @draws.push(Draw { line, limit, call: innermost else panic("a draw is made by a call") })
}

// Ends the calls around the last choice that are at this depth or deeper, and returns the innermost
// one that's left.
fn Recording.end_calls(edit self, depth: Size) -> Size? {
  var innermost = @draws.last()?.call
  while innermost is some(index) and @calls[index].depth >= depth {
    @calls[index].end = @draws.size
    innermost = @calls[index].caller
  }

  innermost
}
