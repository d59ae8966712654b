// Keeps many tapes in little memory. A shrink's tapes may be long, but each is much like the best
// one at the time, so only the difference is stored.
import ./tapes { Choice }

// To apply one, take out its two gaps, fill up to its size with zeros, and then make its changes.
// Replacing a call by one inside it leaves two gaps, and any other edit leaves one or none.
data Patch { gaps: Gaps, size: Size, changes: List<Change> }

data Gaps { first_start: Size, first_end: Size, second_start: Size, second_end: Size }

data Change { position: Size, choice: Choice }

fn Patch.between(before: [Choice], after: [Choice]) -> Patch {
  gaps = Gaps.between(before, after)
  var rest = copy before, changes = List<Change>()
  gaps.cut(edit rest, after.size)
  for position, choice in after {
    if rest[position] != choice { changes.push(Change { position, choice }) }
  }

  Patch { gaps, size: after.size, changes }
}

fn Patch.apply(self, edit tape: List<Choice>) {
  @gaps.cut(edit tape, @size)
  for change in @changes { tape[change.position] = change.choice }
}

// Any gaps of the right total size would do. These leave the fewest changes after a shrink's edits.
fn Gaps.between(before: [Choice], after: [Choice]) -> Gaps {
  head = before.common_prefix(after).size
  tail = before[head..].common_suffix(after[head..]).size
  outer = before[head..before.size - tail]
  inner = after[head..min(before.size, after.size) - tail]
  start = head + (likely_position(outer, inner) else 0)
  Gaps {
    first_start: head,
    first_end: start,
    second_start: start + inner.size,
    second_end: before.size - tail,
  }
}

fn Gaps.cut(self, edit tape: List<Choice>, size: Size) {
  tape.remove_range(@second_start, @second_end)
  tape.remove_range(@first_start, @first_end)
  tape.grow_to(size, 0)
}

const hash_base: u64 = 0x9e37_79b9_7f4a_7c15

// Looks for `inner` in `outer` by a rolling hash, which takes linear time even if they repeat.
fn likely_position(outer: [Choice], inner: [Choice]) -> Size? {
  var wanted = u64(0), window = u64(0), weight = u64(1)
  for at, choice in inner {
    wanted = wanted *% hash_base +% u64(choice)
    window = window *% hash_base +% u64(outer[at])
    weight = weight *% hash_base
  }

  for start in 0..outer.size - inner.size {
    if window == wanted { return start }
    window = window *% hash_base +% u64(outer[start + inner.size]) -% weight *% u64(outer[start])
  }

  if window == wanted { outer.size - inner.size } else { none }
}

// An earlier tape and the patches since then, most of which other StoredTapes share.
pub type StoredTape { whole: Frozen<List<Choice>>, patches: List<Frozen<Patch>> = [] }

pub fn StoredTape.unpack(self) -> List<Choice> {
  var tape = copy @whole.value
  for patch in @patches { patch.apply(edit tape) }
  tape
}

// The tape that others are stored as differences from.
pub type Baseline { tape: List<Choice>, stored: StoredTape }

pub fn Baseline.new(tape: [Choice]) -> Baseline {
  Baseline { tape, stored: StoredTape { whole: Frozen.of(copy tape) } }
}

pub fn Baseline.store(self, tape: [Choice]) -> StoredTape {
  var stored = copy @stored
  stored.patches.push(Frozen.of(Patch.between(@tape, tape)))
  stored
}

pub fn Baseline.move_to(edit self, tape: [Choice]) {
  if tape == @tape { return }

  // Each StoredTape lists its patches, so a long chain would cost more than a new whole tape does.
  if @stored.patches.size >= tape.size.isqrt() {
    self = Baseline(tape)
  } else {
    self = Baseline { tape, stored: @store(tape) }
  }
}
