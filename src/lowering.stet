// Edits that make a tape's numbers smaller.
//
// Lowering a choice can change what the generator does next, so the tape may get shorter, and its
// choices may move, whenever an edit is kept.
part of editor

// How many of the choices after one are tried as its partner, of each kind.
const partner_count = 3

// How far a choice is nudged, and how many of the smallest values are tried one by one.
const nudge_reach = 8

// A change that can't be repeated this often is probably not a whole cycle of small changes. Making
// it would upset the cycle before that was found.
const fewest_repeats = 16

// A line that drew fewer choices than this can afford a try for each of them.
const many_choices = 128

// How many of a line's choices may turn out to matter, before the rest are left for other edits.
const most_that_matter = 16

// If a line drew fewer choices than this, its total is soon moved by pairs of them.
const fewest_to_gather = 32

// Lowers everything that a line of the generator drew to 0, or else to 1. On a long tape, that does
// in one try what would take thousands.
fn Editor.lower_lines(edit self) {
  claim never panics
  claim @follows(old self)

  var done = Set<Int>(), position = 0
  while @tape().get(position) is some(choice) {
    decreases max(@tape().size - position, 0)

    // An edit that changes nothing isn't counted, so the limit on edits wouldn't limit its time.
    line = @shrinker.best.draws[position].line
    if choice > 0 and done.add(line) {
      @lower_line(line, position)
      @clear_line(line)
    }

    position += 1
  }
}

fn Editor.lower_line(edit self, line: Int, first: Size) {
  claim never panics
  claim @follows(old self)

  positions = @shrinker.best.positions_of(line)
  for ceiling in [Choice(0), Choice(1)] {
    var edited = copy @tape()
    for position in positions { edited[position] = min(edited[position], ceiling) }

    if @try_lowered_size(edited, first) { return }
  }
}

// Sets a line's choices to 0 in bulk, around the few that matter, which a binary search finds.
fn Editor.clear_line(edit self, line: Int) {
  claim never panics
  claim @follows(old self)

  var positions = @nonzero_positions(line, 0)
  if positions.size < many_choices { return }
  for _ in 0..most_that_matter {
    first = positions.first() else return
    before = copy @tape()
    find_largest_amount(positions.size, count => {
      var edited = copy before
      for position in positions[..count] { edited[position] = 0 }
      @try_edit(edited)
    })

    // The first one that's left is the one that matters.
    positions = @nonzero_positions(line, first)
    if not positions.is_empty() { _ = positions.remove(0) }
  }
}

fn Editor.nonzero_positions(self, line: Int, from: Size) -> List<Size> {
  claim never panics
  claim every position in result { position < @tape().size }

  @shrinker.best.positions_of(line).filter(position => position >= from and @tape()[position] > 0)
}

// Moves each line's total into its last choices, so that the rest are zeros, which can be deleted
// in bulk. `lower_pairs` would get there too, but with a try or more for each choice on the way.
fn Editor.gather_lines(edit self) {
  claim never panics
  claim @follows(old self)

  for line in @shrinker.best.lines_that_drew(fewest_to_gather) {
    positions = @shrinker.best.positions_of(line)
    var edited = copy @tape()
    var left = positions.sum(position => i128(edited[position]))
    for position in reverse positions {
      edited[position] = Int(min(left, i128(@shrinker.best.draws[position].limit)))
      left -= edited[position]
    }

    _ = @try_edit(edited)
  }
}

fn Editor.lower_choices(edit self) {
  claim never panics
  claim @follows(old self)

  var position = 0
  while position < @tape().size {
    decreases max(@tape().size - position, 0)

    @lower_together([position])
    position += 1
  }
}

// Lowers equal choices together, for a failure that needs them to stay equal.
fn Editor.lower_duplicates(edit self) {
  claim never panics
  claim @follows(old self)

  var groups = Map<(Choice, Choice), List<Int>>()
  for position, choice in @tape() {
    invariant every _, positions in groups {
      every each in positions { 0 <= each < position }
    }

    groups.get_or_insert((choice, @shrinker.best.draws[position].limit), []).push(position)
  }

  size = @tape().size
  for _, positions in groups {
    invariant @follows(old self)

    if @tape().size != size { return }
    if positions.size > 1 { @lower_together(positions) }
  }
}

// Lowers two choices by the same amount, for a failure that depends on their difference. Then moves
// an amount from the first to the second, for one that depends on their sum.
fn Editor.lower_pairs(edit self) {
  claim never panics
  claim @follows(old self)

  size = @tape().size
  for first in 0..size {
    if @tape()[first] == 0 { continue }
    for second in @partners(first) {
      @lower_together([first, second])
      if @tape().size == size { @move_amount(first, second) }
      if @tape().size != size { return }
    }
  }
}

// The next few choices that aren't 0, and the next few that have the same limit.
fn Editor.partners(self, first: Int) -> List<Int> {
  proved require 0 <= first < @tape().size
  claim never panics
  claim every position in result { first < position < @tape().size }

  draws = @shrinker.best.draws[..]
  var found = List<Int>(), nonzero = 0, alike = 0
  for position in first + 1..draws.size {
    if nonzero == partner_count and alike == partner_count { break }
    is_nonzero = nonzero < partner_count and @tape()[position] > 0
    is_alike = alike < partner_count and draws[position].limit == draws[first].limit
    nonzero += Int(is_nonzero)
    alike += Int(is_alike)
    if is_nonzero or is_alike { found.push(position) }
  }

  found
}

// Tries values that a binary search passes over, for a failure that comes and goes as a number
// falls, such as one that needs it to be odd.
fn Editor.nudge_choices(edit self) {
  claim never panics
  claim @follows(old self)

  var position = 0
  while @tape().get(position) is some(choice) {
    decreases max(@tape().size - position, 0)

    spec size = @tape().size
    for value in guesses_below(choice) {
      invariant @tape().size == size

      var edited = copy @tape()
      edited[position] = value
      if @try_lowered_size(edited, position) { break }
    }

    position += 1
  }
}

// Tries an edit whose first lowered choice may be a size, such as a square's side. If it is, the
// generator leaves some choices over.
fn Editor.try_lowered_size(edit self, take edited: List<Choice>, lowered: Size) -> Bool {
  claim never panics
  claim @follows(old self)
  claim if succeeds {
    result == (@shrinker.effort.kept > old @shrinker.effort.kept)
  }

  :dropped(left_over) = @shrinker.attempt(edited) else return true
  @keep_the_end(edited, lowered, left_over)
}

// The smallest values, the choice with each of its bits cleared, and the values just under it. They
// come lowest first.
fn guesses_below(choice: Choice) -> List<Choice> {
  var guesses = List<Choice>()
  for small in 1..min(choice, nudge_reach + 1) { guesses.extend([Choice(small), choice - small]) }
  for bit in 0..choice.bit_width() {
    if (choice >> bit) & 1 == 1 { guesses.push(choice - (1 << bit)) }
  }

  guesses.sort()
  guesses.dedup()
  guesses
}

// Repeats the change from an earlier tape to this one, as often as works, and returns whether it
// did. Numbers that are tied together, or have to stay a multiple of 3, may fall by little in each
// round.
fn Editor.repeat_change(edit self, earlier: [Choice]) -> Bool {
  claim never panics
  claim @follows(old self)

  if earlier.size != @tape().size { return false }
  tape = copy @tape()
  var most = Int.max_value()
  for position, choice in tape {
    if choice < earlier[position] { most = min(most, choice / (earlier[position] - choice)) }
  }

  if most < fewest_repeats { return false }
  kept = @shrinker.effort.kept
  find_largest_amount(most - fewest_repeats + 1, amount => {
    edited = extrapolated(earlier, tape, fewest_repeats - 1 + amount) else return false
    @try_edit(edited)
  })

  @shrinker.effort.kept > kept
}

// It's none if a choice would be negative, or too large for any draw.
fn extrapolated(earlier: [Choice], tape: [Choice], times: Int) -> List<Choice>? {
  proved require earlier.size == tape.size

  var edited = List<Choice>()
  for position, choice in tape {
    change = try times.checked_mul(choice - earlier[position])
    edited.push(try Choice.of(try choice.checked_add(change)))
  }

  edited
}

// Subtracts the same amount from the choices at these positions.
fn Editor.lower_together(edit self, positions: [Int]) {
  proved require every position in positions { 0 <= position < @tape().size }
  claim never panics
  claim @follows(old self)

  most = positions.map(position => @tape()[position]).min() else return
  if most == 0 { return }
  before = copy @tape()
  var edited = copy before
  find_largest_amount(most, amount => {
    for position in positions { edited[position] = before[position] - amount }
    @try_edit(edited)
  })
}

fn Editor.move_amount(edit self, first: Int, second: Int) {
  proved require 0 <= first < second < @tape().size
  claim never panics
  claim @follows(old self)

  (from, to) = (@tape()[first], @tape()[second])
  most = min(from, @shrinker.best.draws[second].limit - to)
  if most == 0 { return }
  var edited = copy @tape()

  // Swapping them comes first, for a failure that doesn't depend on their order.
  if 0 < from - to < most {
    (edited[first], edited[second]) = (to, from)
    if @try_edit(edited) { return }
  }

  find_largest_amount(most, amount => {
    (edited[first], edited[second]) = (from - amount, to + amount)
    @try_edit(edited)
  })
}

// A binary search for the largest amount from 1 to `most` that works. Most choices either can go
// all the way or can't move, so it tries both ends first.
fn find_largest_amount(most: Int, works: fn(Int) -> Bool fails OutOfEdits) {
  if works(most) or most == 1 or works(most - 1) or most == 2 or not works(1) { return }
  var good = 1, bad = most - 1
  while bad - good > 1 {
    invariant good >= 1 and bad < most

    amount = good + (bad - good) / 2
    if works(amount) { good = amount } else { bad = amount }
  }
}
