import ./helpers { property_of }

test "each choice is recorded with its call, and calls without choices are left out" {
  generator = """
    fn main
      call wrapper
      call silent
      x = draw 7
      call leaf
      call leaf
    fn wrapper
      call leaf
    fn leaf
      x = draw 5
    fn silent
    """
  recording = Recording(property_of(generator, "fn main"), [1, 2, 3, 4])
  expect recording.draws == [
    Draw { line: 10, limit: 5, call: 2 },
    Draw { line: 4, limit: 7, call: 0 },
    Draw { line: 10, limit: 5, call: 3 },
    Draw { line: 10, limit: 5, call: 4 },
  ]
  expect recording.calls == [
    Call { function: 0, caller: none, depth: 0, start: 0, end: 4 },
    Call { function: 1, caller: 0, depth: 1, start: 0, end: 1 },
    Call { function: 2, caller: 1, depth: 2, start: 0, end: 1 },
    Call { function: 2, caller: 0, depth: 1, start: 2, end: 3 },
    Call { function: 2, caller: 0, depth: 1, start: 3, end: 4 },
  ]
}
