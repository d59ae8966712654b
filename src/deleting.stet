// Edits that make a tape shorter.
//
// A kept edit replaces the shrinker's tape and recording, so these hold on to indexes and look them
// up again after each attempt.
part of editor

// How many earlier choices are tried as the length of the list that's being shortened.
const length_guesses = 2

// The longest run of choices that's deleted at every position, without regard to calls. So it's
// also how far back `repeats_zeros` looks for such a run, and the most zeros that are put in place
// of a call.
const longest_run = 6

// Deletes as many iterations as can go from the start of each long loop or recursion.
fn Editor.shorten_loops(edit self) {
  claim never panics
  claim @follows(old self)

  for line in @shrinker.best.lines_that_drew(many_choices) {
    // These don't take turns, as in `delete_items`. If a list's length stays, the generator makes
    // up for a batch with zeros, and a large batch would flatten the list.
    for has_length in [true, false] {
      @in_batches((edit trying, count) => trying.delete_first_iterations(line, count, has_length))
    }
  }
}

// An iteration goes from one of the line's draws to the next. A length is just before the first.
fn Editor.delete_first_iterations(edit self, line: Int, count: Int, has_length: Bool) -> Bool {
  proved require count >= 1
  claim if succeeds and result { count <= old @tape().size }
  claim never panics
  claim @follows(old self)

  positions = @shrinker.best.positions_of(line)
  end = positions.get(count) else return false
  start = positions[0]
  var edited = spliced(@tape(), start, end)
  if has_length {
    length = edited.get(start - 1) else return false
    edited[start - 1] = Choice.of(length - count) else return false
  }

  @try_edit(edited)
}

// Deletes each call along with as many of its later siblings as can go, then whole iterations of
// the loop that made it, and then the calls between it and a recursive call inside it. All are
// tried on a call before any is on the next, or a kind that doesn't suit a long tape could use up
// the edits.
fn Editor.delete_calls(edit self) {
  claim never panics
  claim @follows(old self)

  var index = 0
  while @shrinker.best.calls.get(index) is some(call) {
    decreases (@shrinker.edits_left(), max(@shrinker.best.calls.size - index, 0))

    if repeats_zeros(@tape(), call.start, call.end, @shrinker.best.calls[..index]) {
      index += 1
      continue
    }

    @in_batches((edit trying, count) => trying.delete_siblings(index, count))
    @in_batches((edit trying, count) => trying.delete_iterations(index, count))

    // A recursive list is a chain of calls, of which many can go at once.
    @in_batches((edit trying, count) => {
      inner =
        trying.shrinker.best.recursive_call(index, index + 1, skipping: count - 1) else return false
      trying.hoist(index, inner)
    })

    if not @hoist_later_branch(index) { index += 1 }
  }
}

// Whether the choices `start..end` are in one stretch of zeros with earlier ones that have had the
// same edits, which would give the same tapes. A long example that can't get shorter is mostly
// zeros, and would use up the edits that way.
fn repeats_zeros(tape: [Choice], start: Size, end: Size, earlier_calls: [Call] = []) -> Bool {
  claim never panics

  from = start_of_twin(start, end, earlier_calls) else return false
  tape.slice(from, end) is some(choices) and choices.all(choice => choice == 0)
}

// An earlier position at which just as many choices have had their edits. A short run has had them
// at every position, but a longer one only if a call made it.
fn start_of_twin(start: Size, end: Size, earlier_calls: [Call]) -> Int? {
  size = end - start
  if size <= longest_run { return start - longest_run }
  earlier_calls.last_where(call => call.end <= start and call.end - call.start == size)?.start
}

// Doubles the batch when it works and halves it when it doesn't, so that n things in a row are
// deleted in about log n tries.
fn Editor.in_batches(
  edit self,
  attempt: fn(edit Editor<check_kind>, Int) -> Bool fails OutOfEdits,
) {
  var count = 1
  while count > 0 {
    invariant @follows(old self)

    // It's the tape's length that ends this, so it can't creep on until the edits run out.
    decreases (@tape().size, count)

    // An edit can be kept and delete nothing, if the generator fills the gap with zeros.
    size = @tape().size
    is_shorter = attempt(edit self, count) and @tape().size < size
    count = if is_shorter { count * 2 } else { count / 2 }
  }
}

fn Editor.delete_siblings(edit self, index: Size, count: Int) -> Bool {
  proved require count >= 1
  claim if succeeds and result { count <= old @shrinker.best.calls.size }
  claim never panics
  claim @follows(old self)
  claim if succeeds {
    result == (@shrinker.effort.kept > old @shrinker.effort.kept)
  }

  first = @shrinker.best.calls.get(index) else return false
  var last = index
  for found in 1..count {
    invariant index + found - 1 <= last < @shrinker.best.calls.size

    last = @shrinker.best.next_sibling(last) else return false
  }

  end = @shrinker.best.calls[last].end

  // The caller may make choices between its calls, such as whether to go on.
  next_start = @shrinker.best.next_sibling(last).map(next => @shrinker.best.calls[next].start)
  if next_start is some(start) and start > end and @try_edit(spliced(@tape(), first.start, start)) {
    return true
  }

  lengths = lengths_before_siblings(@shrinker.best.calls[..=index], call => call.site == first.site)
  @delete_items(first.start, end, count, lengths)
}

// A loop may make each item by several calls, such as one for whether to go on, and none of them
// can go without the others.
fn Editor.delete_iterations(edit self, index: Size, count: Int) -> Bool {
  proved require count >= 1
  claim if succeeds and result { count <= old @shrinker.best.calls.size }
  claim never panics
  claim @follows(old self)
  claim if succeeds {
    result == (@shrinker.effort.kept > old @shrinker.effort.kept)
  }

  calls = @shrinker.best.calls[..]
  first = calls.get(index) else return false
  second = @shrinker.best.next_iteration(index) else return false
  if calls[second].start == first.end { return false }  // `delete_siblings` has tried this.

  var next = second
  for found in 1..count {
    invariant index + found <= next < calls.size

    next = @shrinker.best.next_iteration(next) else return false
  }

  sites = Set.of(calls[index..second].map(call => call.site))
  lengths = lengths_before_siblings(calls[..=index], call => sites.has(call.site))
  @delete_items(first.start, calls[next].start, count, lengths)
}

// The positions that may hold the length of the list that the last of these calls is an item of.
// They're the nearest earlier choices that weren't made for another item.
fn lengths_before_siblings(calls: [Call], is_for_item: fn(Call) -> Bool) -> List<Int> {
  proved require calls.size > 0
    and every call in calls { call.start <= calls[calls.size - 1].start }
  claim never panics
  claim every position in result { 0 <= position < calls[calls.size - 1].start }

  item = calls[calls.size - 1]
  var positions = List<Int>(), end = item.start
  for earlier in reverse calls[..calls.size - 1] {
    invariant 0 <= end <= item.start and every position in positions { 0 <= position < item.start }

    if positions.size >= length_guesses or earlier.depth < item.depth { break }
    if earlier.depth > item.depth or not is_for_item(earlier) { continue }
    for position in reverse max(earlier.end, end - length_guesses)..end { positions.push(position) }
    end = earlier.start
  }

  for position in reverse max(0, end - length_guesses)..end { positions.push(position) }
  positions.first_items(length_guesses)
}

// Deletes the choices `start..end`, which made `count` items of a list. If the list's length was
// drawn first, that has to go down too, so each of the positions in `lengths` is tried as it.
fn Editor.delete_items(edit self, start: Int, end: Int, count: Int, lengths: [Int]) -> Bool {
  proved require 0 <= start <= @tape().size and 0 <= end <= @tape().size and count >= 1
  proved require every position in lengths { 0 <= position < start }
  claim never panics
  claim @follows(old self)
  claim if succeeds {
    result == (@shrinker.effort.kept > old @shrinker.effort.kept)
  }

  size = @tape().size
  var edited = spliced(@tape(), start, end)
  var is_kept = @try_edit(edited)
  for position in lengths {
    if @tape().size < size { break }
    length = edited[position]
    if length < count { continue }
    edited[position] = length - count
    if @try_edit(edited) { is_kept = true }
    edited[position] = length
  }

  is_kept
}

fn Editor.hoist_later_branch(edit self, index: Size) -> Bool {
  proved require index < 1 << 56  // So `index + 1` is a Size too.
  claim never panics
  claim @follows(old self)
  claim if succeeds {
    result == (@shrinker.effort.kept > old @shrinker.effort.kept)
  }

  var inner = @shrinker.best.recursive_call(index, index + 1) else return false
  loop {
    decreases @shrinker.best.calls.size - inner

    inner = @shrinker.best.recursive_call(index, @shrinker.best.after(inner)) else return false
    if @hoist(index, inner) { return true }
  }
}

// Replaces a call by one inside it, as a tree is replaced by a subtree.
fn Editor.hoist(edit self, outer_index: Size, inner_index: Size) -> Bool {
  outer = @shrinker.best.calls[outer_index]
  inner = @shrinker.best.calls[inner_index]
  tape = @tape()
  edited = spliced(tape, outer.start, outer.end, tape[inner.start..inner.end])
  @try_edit(edited)
}

// Replaces a call's choices by a few zeros, which make the simplest thing that it can.
fn Editor.empty_calls(edit self) {
  claim never panics
  claim @follows(old self)

  zeros = [Choice(0); longest_run]
  var index = 0
  while @shrinker.best.calls.get(index) is some(call) {
    invariant @follows(old self)
    decreases (@shrinker.edits_left(), max(@shrinker.best.calls.size - index, 0))

    (start, end) = (call.start, call.end)
    is_repeat = repeats_zeros(@tape(), start, end, @shrinker.best.calls[..index])
    index += 1
    if is_repeat { continue }
    for size in 1..=min(end - start, longest_run) {
      if @try_edit(spliced(@tape(), start, end, zeros[..size])) { break }
    }
  }
}

// Deletes short runs of choices wherever they are. That shortens a list whose items aren't made by
// calls, and joins two lists by deleting the end of one and the start of the next.
fn Editor.delete_choices(edit self) {
  claim never panics
  claim @follows(old self)

  var start = 0
  while start < @tape().size {
    decreases max(@tape().size - start, 0)

    for size in 1..=longest_run {
      if repeats_zeros(@tape(), start, start + size) { continue }
      @in_batches((edit trying, count) => {
        end = start + size * count
        if end > trying.tape().size { return false }
        trying.delete_items(start, end, count, trying.length_before_run(start, size))
      })
    }

    start += 1
  }
}

// A loop draws each item on the same lines, so its length is the last choice from any other line.
fn Editor.length_before_run(self, start: Int, size: Int) -> List<Int> {
  draws = @shrinker.best.draws[..]
  item = draws[start..start + size]
  found = draws[..start].find_last_where(earlier => item.all(draw => draw.line != earlier.line))
  if found is some(position) { [position] } else { [] }
}

// The generator stopped `count` choices short of this tape's end, where the other edits leave what
// matters. So this deletes that many further up, somewhere past the position `after`.
fn Editor.keep_the_end(edit self, take edited: List<Choice>, after: Size, count: Size) -> Bool {
  claim never panics
  claim @follows(old self)
  claim if succeeds {
    result == (@shrinker.effort.kept > old @shrinker.effort.kept)
  }

  next = after + 1
  if count == 0 or next + count >= edited.size { return false }

  // Choices that are all alike are the least likely to matter.
  start = next + (first_equal_run(edited[next..], count) else 0)
  edited.remove_range(start, start + count)
  @try_edit(edited)
}

// Where there are first this many equal choices in a row.
fn first_equal_run(choices: [Choice], count: Size) -> Size? {
  claim if result is some(start) { start + count <= choices.size }

  var start = 0
  for position, choice in choices {
    if choice != choices[start] { start = position }
    if position + 1 - start == count { return start }
  }

  none
}

expect first_equal_run([0, 0, 5, 1, 1, 1], 3) == 3 and first_equal_run([0, 0, 5, 0], 3) is none

fn spliced(tape: [Choice], start: Int, end: Int, middle: [Choice] = []) -> List<Choice> {
  var edited = List<Choice>()
  edited.reserve(tape.size)
  edited.extend(tape[..start])
  edited.extend(middle)
  edited.extend(tape[end..])
  edited
}
