import ./helpers { property_of, sample }
import ./property { bytecode_kind }

const no_sevens = """
  fn main
    n = size
  again:
    if n == 0 goto done
    n = n - 1
    x = item n
    assert x != 7
    assert x != '7'
    goto again
  done:
  """

// Applies one kind of edit, once, to a tape whose example has a 7.
fn after(
  generator: Str,
  tape: [Choice],
  pass: fn(edit Editor<bytecode_kind>) fails OutOfEdits,
) -> Editor<bytecode_kind> {
  property = property_of(generator, no_sevens)
  failure = property.replay(tape)
  expect failure.tape == tape and failure.outcome is :failed(_)
  var editor = Editor { shrinker: Shrinker.new<bytecode_kind>(property, failure, 1000) }
  pass(edit editor)
  editor
}

const number = "\nfn number\nx = draw 9\nemit x"

test "whole calls are deleted, many at a time" {
  others = [Choice(3), Choice(4)].repeat(1000)
  editor = after(sample("list.gen"), others + [2, 7] + others + [0], Editor.delete_calls)
  expect editor.tape() == [2, 7, 0] and editor.shrinker.effort.tried < 80
}

test "a list's length goes down with its items" {
  tape: List<Choice> = [4, 1, 1, 2, 0, 7, 0, 3, 1]
  expect after(sample("counted.gen"), tape, Editor.delete_calls).tape() == [1, 7, 0]
}

test "a caller's choice to go on is deleted with the call" {
  generator = "fn main\nagain:\ncall number\nmore = draw 1\nif more == 1 goto again" + number
  expect after(generator, [2, 1, 3, 1, 7, 0], Editor.delete_calls).tape() == [7, 0]
}

test "an item that's made by two calls is deleted whole" {
  generator = "fn main\nagain:\nmore = call coin\nif more == 0 goto done\ncall number\ngoto again\n"
    + "done:\nfn coin\nx = draw 1\nreturn x{number}"
  expect after(generator, [1, 0, 1, 0, 1, 7, 0], Editor.delete_calls).tape() == [1, 7, 0]
}

test "a tree is replaced by a subtree, on either side" {
  // This is (1+((2/7)+3)).
  tape: List<Choice> = [1, 0, 1, 1, 2, 0, 2, 0, 7, 0, 3]
  expect after(sample("expression.gen"), tape, Editor.delete_calls).tape() == [0, 7]
}

test "a recursive list loses many items at a time" {
  generator =
    "fn main\nmore = draw 1\nif more == 0 goto done\ncall number\ncall main\ndone:" + number
  others = [Choice(1), Choice(4)].repeat(500)
  editor = after(generator, others + [1, 7] + others + [0], Editor.delete_calls)
  expect editor.tape() == [1, 7, 0] and editor.shrinker.effort.tried < 80
}

test "a call is replaced by the simplest thing that it makes" {
  tape: List<Choice> = [1, 2, 0, 2, 0, 3, 0, 7]
  expect after(sample("expression.gen"), tape, Editor.empty_calls).tape() == [1, 0, 0, 0, 7]
}

test "items are deleted from a list that's made without calls" {
  generator = "fn main\nn = draw 9\nagain:\nx = draw 9\nemit x\nn = n - 1\nif n >= 0 goto again"
  expect after(generator, [4, 1, 2, 3, 7, 5], Editor.delete_choices).tape() == [0, 7]
}
