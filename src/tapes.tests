test "a printed tape reads back" (tape: List<Choice>) { expect parse(format(tape)) == tape }

test "a tape may have blanks around its numbers" {
  expect parse("1, 9223372036854775807\n") == [1, Int.max_value()]
}

test "anything else isn't a tape" {
  expect parse(each("", "1,", "1 2", "-1", "x", "9223372036854775808")) is none
}

test is_simpler {
  [9], [0, 0]    => true
  [0, 0], [9]    => false
  [1, 9], [2, 0] => true
  [2, 0], [1, 9] => false
  [1, 2], [1, 2] => false
  [], []         => false
}
