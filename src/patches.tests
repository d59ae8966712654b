type Bit = Choice where it <= 1  // With few values, tapes often have parts in common.

test "any tape is unpacked as it was stored, wherever the baseline goes" (
  steps: List<(List<Bit>, Bool)>,
) {
  var baseline = Baseline([]), kept = List<(StoredTape, List<Choice>)>()
  for (bits, moves) in steps {
    tape = bits.map(bit => Choice(bit))
    kept.push((baseline.store(tape), tape))
    if moves { baseline.move_to(tape) }
  }

  for (stored, tape) in kept { expect stored.unpack() == tape }
}

fn numbers(start: Size, end: Size) -> List<Choice> {
  List.filled_by(end - start, at => Choice(start + at))
}

test "each kind of edit to a long tape takes few changes" {
  (edited, change_count) = each<(List<Choice>, Int)>(
    (numbers(0, 300) + numbers(400, 1000), 0),                               // A deletion.
    (numbers(0, 9) + [2] + numbers(10, 300) + numbers(400, 1000), 1),        // With its length.
    (numbers(0, 100) + numbers(101, 899) + numbers(900, 1000), 0),           // An inner call.
    (numbers(0, 100) + numbers(200, 1000), 0),                               // A last inner call.
    (numbers(0, 100) + [0, 0] + numbers(900, 1000), 2),                      // An emptied call.
    (numbers(0, 9) + [2] + numbers(10, 900) + [3] + numbers(901, 1000), 2),  // A lowered pair.
    (numbers(0, 1000) + [0, 0, 0], 0),                                       // Filled with zeros.
  )
  stored = Baseline(numbers(0, 1000)).store(edited)
  expect stored.unpack() == edited and stored.patches[0].changes.size == change_count
}

test "a chain of patches is cut at the square root of the tape's length" {
  var tape = numbers(1, 101), baseline = Baseline(tape)
  for position in 0..100 {
    tape[position] = 0
    baseline.move_to(tape)
    expect baseline.stored.unpack() == tape and baseline.stored.patches.size == (position + 1) % 11
  }
}
