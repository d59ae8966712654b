// Proposes edits to a Shrinker, which decides whether each is kept. This file has their order, and
// its parts have the edits.
part deleting, lowering

import ./recording { Call }
import ./shrinker { OutOfEdits, Shrinker }
import ./tapes { Choice }

// A tape with this many choices can't afford a round of the slower edits that it doesn't need.
const long_tape_size = 128

// The edits are the same for either kind of check.
pub data Editor<check_kind> { shrinker: Shrinker<check_kind> }

fn Editor.tape(self) -> [Choice] { @shrinker.tape() }

// Returns whether it was kept.
fn Editor.try_edit(edit self, edited: [Choice]) -> Bool {
  claim @follows(old self)
  claim if succeeds {
    result == (@shrinker.effort.kept > old @shrinker.effort.kept)
  }

  @shrinker.attempt(edited) is :kept
}

pub spec fn Editor.follows(self, earlier: Editor<check_kind>) -> Bool {
  @shrinker.follows(earlier.shrinker)
}

pub fn Editor.edit_until_stuck(edit self) {
  claim @follows(old self)

  // One line's bulk edits may free an earlier line's, as lists' items do their lengths. So a long
  // tape gets an extra pass of them, ahead of the one that the first round begins with.
  if @tape().size >= long_tape_size { @edit_in_bulk() }

  // Small changes may come in a cycle of any number of rounds, so the tape that they're measured
  // from is held for twice as many each time.
  var earlier = copy @tape(), rounds = Size(0)
  while @edit_once() {
    invariant rounds <= @shrinker.effort.kept
    decreases @shrinker.edits_left()

    rounds += 1
    if @repeat_change(earlier) { rounds = 0 }
    if rounds == 0 or rounds.is_power_of_two() { earlier = copy @tape() }
  }
}

// One round of edits. It returns whether any was kept.
fn Editor.edit_once(edit self) -> Bool {
  claim @follows(old self)
  claim if succeeds {
    result == (@shrinker.effort.kept > old @shrinker.effort.kept)
  }

  kept = @shrinker.effort.kept
  @edit_in_bulk()
  @delete_calls()
  @delete_choices()
  @lower_duplicates()
  @lower_choices()
  @lower_pairs()
  if @shrinker.effort.kept > kept { return true }

  // These seldom help, so they wait until nothing else does.
  @empty_calls()
  @nudge_choices()
  @shrinker.effort.kept > kept
}

// These take the fewest tries, so even a tape that uses up the limit on edits gets their benefit.
fn Editor.edit_in_bulk(edit self) {
  claim @follows(old self)

  // A list is shortened first, since a large sum needs nearly all of its items once they're small.
  @shorten_loops()
  @lower_lines()
  @gather_lines()
}
