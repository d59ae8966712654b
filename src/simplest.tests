// How far the edits get, and how soon. shrink.tests has the rules that they have to keep.
import random
import ./helpers { property_of, sample, shrunk_tape }
import ./search
import ./shrink { shrink }
import ./tapes { Choice }

// Searches for a failure and shrinks it as far as it will go.
fn simplest(generator: Str, check: Str, seed: Int) -> List<Int> {
  property = property_of(generator, check)
  failure = search.search(property, seed, 100_000).found else panic("no failure was found")
  shrunk = shrink(property, failure, 5000)
  expect shrunk.is_complete
  shrunk.run.example
}

// A loop that runs its body `count` times. Its labels are named after its counter.
fn repeated(counter: Str, count: Str, body: Str) -> Text {
  "{counter} = 0\n{counter}_again:\nif {counter} == {count} goto {counter}_done\n{body}\n"
    + "{counter} = {counter} + 1\ngoto {counter}_again\n{counter}_done:\n"
}

const cell = "x = draw 1000\nemit x\n"
const row_and_cell: Text = "fn row n\n{repeated("i", "n", "call cell")}fn cell\n{cell}"

const last_is_not_seven = "fn main\nn = size\nn = n - 1\nx = item n\nassert x != 7"

// Fails if this many items are 900 or more.
fn large_items_check(count: Int) -> Text {
  "fn main\nn = size\n{repeated("i", "n", "x = item i\nx = x / 900\ns = s + x")}assert s < {count}"
}

fn sum_check(total: Int) -> Text {
  "fn main\nn = size\n{repeated("i", "n", "x = item i\ns = s + x")}assert s < {total}"
}

// The samples

test "the samples shrink to their simplest failures" (seed: Int) {
  expect simplest(sample("list.gen"), sample("sort.check"), seed) == [1, 1, 1, 1, 0]
  expect simplest(sample("list.gen"), sample("total.check"), seed) == [48, 1000, 1000]
  expect simplest(sample("expression.gen"), sample("calculator.check"), seed)
    == "(0/(0+0))".bytes.map(byte => Int(byte))
}

test "a check that never ends is shrunk like any other failure" {
  check = "fn main\nn = size\nassume n > 0\nx = item 0\nagain:\nif x > 700 goto again"
  expect simplest(sample("list.gen"), check, 1) == [701]
}

// Numbers

// Each is a check on two numbers a and b, of up to 63 bits, and the simplest pair that fails it.
table Challenge | lines: Str                                 | a: Int              | b: Int {
  threshold     | "assert b < 123456789012345"               | 0                   | 123456789012345
  equal         | "assume a >= 10\nassert a != b"            | 10                  | 10
  adjacent      | "assume a >= 10\nd = a - b\nassert d != 1" | 10                  | 9
  total         | "assume a < 9223372036854775807\nd = 5000 - b\nassert a < d" | 0 | 5000
  odd           | "assume a > 100\nd = a & 1\nassert d == 0" | 101                 | 0
  two_bits      | "d = b & 4160\nassert d != 4160"           | 0                   | 4160
  overflow      | "d = a + b"                                | 1                   | 9223372036854775807
}

test "numbers that depend on each other are lowered all the way" (seed: Int) {
  challenge = each(Challenge.all)
  generator = "fn main\n" + "x = draw 9223372036854775807\nemit x\n".repeat(2)
  check = "fn main\na = item 0\nb = item 1\n{challenge.lines}"
  expect simplest(generator, check, seed) == [challenge.a, challenge.b]
}

test "a large number is lowered all the way when the choice after it doesn't matter" {
  second = each("x = draw 1000000000\nemit x", "call other\nfn other\nx = draw 9")
  generator = "fn main\nx = draw 1000000000\nemit x\n{second}"
  check = "fn main\nx = item 0\nassert x < 1000"
  expect shrunk_tape(generator, check, [702_921_834, 5]) == [1000, 0]
}

test "any one of several numbers is lowered to its threshold in a few tries" (seed: Int) {
  var rng = random.new(seed), generator = "fn main\n"
  size = 1 + rng.below(5)
  for _ in 0..size {
    generator.add(if rng.below(2) == 0 { "call number\n" } else { "x = draw 1000000000\nemit x\n" })
  }

  generator.add("fn number\nx = draw 1000000000\nemit x")
  (position, threshold) = (rng.below(size), rng.below(1_000_000))
  check = "fn main\nx = item {position}\nassert x < {threshold}"
  expect simplest(generator, check, seed)
    == List.filled_by(size, at => if at == position { threshold } else { 0 })
}

test "a large number that has to be a multiple of 3 is lowered all the way" {
  generator = "fn main\nx = draw 1000000000000\nemit x"
  check = "fn main\nx = item 0\nassume x > 1000\nx = x % 3\nassert x != 0"
  expect shrunk_tape(generator, check, [102_179_113_230]) == [1002]
}

test "three numbers that have to be equal are lowered together, even if that shortens the tape" {
  generator = "fn main\n"
    + "x = draw 999\nemit x\n".repeat(3)
    + "if x < 100 goto done\nx = draw 5\nx = draw 5\ndone:"
  check =
    "fn main\na = item 0\nb = item 1\nc = item 2\nassume a >= 10\nassume a == b\nassert b != c"
  expect shrunk_tape(generator, check, [500, 500, 500, 0, 0]) == [10, 10, 10]
}

// Lines that tie the numbers a, b and c together in some way that these values meet.
fn random_tie(edit rng: random.Rng, values: [Choice]) -> Text {
  first = rng.below(2)
  second = first + 1 + rng.below(2 - first)
  (x, y) = (["a", "b", "c"][first], ["a", "b", "c"][second])
  n = 2 + rng.below(7)
  match rng.below(4) {
    0 => "d = {y} % {n}\nassume d == {values[second] % n}\n"
    1 => "d = {x} % {n}\nassume d == {values[first] % n}\n"
    2 => {
      near = values[second] - values[first] - rng.below(n)
      "d = {y} - {x}\nassume d >= {near}\nassume d < {near + n}\n"
    }
    else => "d = {y} / {n}\nd = d - {x}\nassume d == {values[second] / n - values[first]}\n"
  }
}

test "the edits that a failure takes don't grow with the size of its numbers" (seed: Int) {
  var rng = random.new(seed)
  values = List.filled_by(3, _ => Choice(1000 + rng.below(1 << 50)))
  var check = "fn main\na = item 0\nb = item 1\nc = item 2\nassume a >= 1000\n"
  for _ in 0..1 + rng.below(3) { check.add(random_tie(edit rng, values)) }
  generator = "fn main\n" + "x = draw 9223372036854775807\nemit x\n".repeat(3)
  property = property_of(generator, check + "assert 0 == 1")
  failure = property.replay(values)
  expect failure.outcome is :failed(_) and shrink(property, failure, 100_000).is_complete
}

// Lists

// The usual ways to write a list.
type ListStyle = coin_first | coin_call_first | length_first | length_call_first | recursive

// A generator of a list, each of whose items is made by the lines in `item`. It either draws a
// length of up to `longest`, or goes on until a draw of up to `coin_limit` is 0.
fn ListStyle.generator(self, item: Str, coin_limit: Int, longest: Int) -> Text {
  if_more = "if more == 0 goto done\n{item}"
  count_down = "again:\nif n == 0 goto done\n{item}n = n - 1\ngoto again"
  body: Text = match self {
    :coin_first => "again:\nmore = draw {coin_limit}\n{if_more}goto again"
    :coin_call_first => "again:\nmore = call number {coin_limit}\n{if_more}goto again"
    :length_first => "n = draw {longest}\n{count_down}"
    :length_call_first => "n = call number {longest}\n{count_down}"
    :recursive => "more = call number {coin_limit}\n{if_more}call main"
  }

  "fn main\n{body}\ndone:\nfn number limit\nx = draw limit\nreturn x\n"
}

test "however a list is written, the items that don't matter are deleted" (seed: Int) {
  var rng = random.new(seed), item = "x = call number 9\nemit x\n"
  style = ListStyle.all[rng.below(ListStyle.all.size)]
  for _ in 0..rng.below(3) { item.add("call padding {1 + rng.below(9)}\n") }
  generator = style.generator(item, coin_limit: 19, longest: 40)
    + "fn padding left\nagain:\nx = draw 255\nleft = left - 1\nif left > 0 goto again"
  check = "fn main\nn = size\nagain:\nif i == n goto done\nx = item i\ni = i + 1\n"
    + "if x < 9 goto again\nnines = nines + 1\ngoto again\ndone:\nassert nines < 2"
  expect simplest(generator, check, seed) == [9, 9]
}

test "a deep recursion is shortened before the edits run out" {
  generator = "fn main\nx = draw 9\nif x == 0 goto done\nemit x\ncall main\ndone:"
  property = property_of(generator, last_is_not_seven)
  failure = property.replay(List.filled(2000, Choice(3)) + [Choice(7)])
  expect shrink(property, failure, 200).run.example == [7]
}

test "a long list that's made without calls is shortened before the edits run out" {
  generator = "fn main\nagain:\nx = draw 9\nif x == 0 goto done\nemit x\ngoto again\ndone:"
  property = property_of(generator, last_is_not_seven)
  failure = property.replay(List.filled(2000, Choice(3)) + [Choice(7)])
  expect shrink(property, failure, 200).run.example == [7]
}

test "a failure that has to be long is flattened before the edits run out" {
  property = property_of(sample("list.gen"), "fn main\nn = size\nassert n < 500")
  failure = property.replay([Choice(7), Choice(321)].repeat(800))
  shrunk = shrink(property, failure, 100)
  expect shrunk.run.example == List.filled(500, 0) and not shrunk.is_complete
}

// A list of about 600 numbers, each from `lowest` to 100.
fn long_list(edit rng: random.Rng, lowest: Int) -> Text {
  style = ListStyle.all[rng.below(ListStyle.all.size)]
  entry = "x = draw {100 - lowest}\nx = x + {lowest}\nemit x\n"
  item = if rng.below(2) == 0 { entry } else { "call entry\n" }
  style.generator(item, coin_limit: 600, longest: 1200) + "fn entry\n{entry}"
}

test "however a long list is written, too large a sum ends with the fewest items" (seed: Int) {
  var rng = random.new(seed)
  (first, hundreds) = (1 + rng.below(100), rng.below(6))
  expect simplest(long_list(edit rng, 0), sum_check(first + 100 * hundreds), seed)
    == [first] + List.filled(hundreds, 100)
}

// About six random items make this sum. It takes 300 once they've been lowered.
test "a long list is shortened even if its lowest items add up to too large a sum" (seed: Int) {
  var rng = random.new(seed)
  expect simplest(long_list(edit rng, 1), sum_check(300), seed).size < 30
}

// Shapes that are made from one size

// Their size is n. Each can have one cell, and next `next_size` of them.
table Shape | lines: Text                                  | next_size: Int {
  square    | repeated("i", "n", "call row n")             | 4
  no_calls  | repeated("i", "n", repeated("j", "n", cell)) | 4
  one_loop  | "n = n * n\ncall row n\n"                    | 4
  cube      | repeated("i", "n", repeated("j", "n", "call row n")) | 8
  triangle  | repeated("i", "n", "call row i")             | 3
}

test "however a size is used, it goes down to just what the failure needs" (seed: Int) {
  var rng = random.new(seed)
  shape = Shape.all[rng.below(Shape.all.size)]
  others = ["", "y = draw 9\n", "y = draw 9\nassume y > 3\n"]
  (before, after) = (others[rng.below(3)], others[rng.below(3)])
  generator = "fn main\nn = draw 12\n{before}{shape.lines}{after}{row_and_cell}"
  expect simplest(generator, large_items_check(1), seed) == [900]
  expect simplest(generator, large_items_check(2), seed)
    == List.filled(shape.next_size - 2, 0) + [900, 900]
}

test "a sum that's spread thinly over any shape is gathered into a few items" {
  shape = each(Shape.all)
  property = property_of("fn main\nn = draw 99\n{shape.lines}{row_and_cell}", sum_check(1200))
  side = Choice(if shape == :cube { 11 } else { 50 })
  failure = property.replay([side] + List.filled(2500, Choice(1)))
  expect shrink(property, failure, 1000).run.example
    == List.filled(shape.next_size - 2, 0) + [200, 1000]
}

// Examples of a fixed size

// Generators of 1,200 bytes, by a loop, by a call for each, and by a call for each three.
const blocks: List<Text> = [
  "fn main\nagain:\nx = draw 255\nemit x\ni = i + 1\nif i < 1200 goto again",
  "fn main\nagain:\ncall byte\ni = i + 1\nif i < 1200 goto again\nfn byte\nx = draw 255\nemit x",
  "fn main\nagain:\ncall pixel\ni = i + 1\nif i < 400 goto again\nfn pixel\n"
    + "x = draw 255\nemit x\n".repeat(3),
]

test "a long example of a fixed size takes fewer edits than it has choices" (seed: Int) {
  var rng = random.new(seed), check = "fn main\n", expected = List.filled(1200, 0)
  for _ in 0..1 + rng.below(2) {
    position = rng.below(1200)
    check.add("x = item {position}\nassume x >= 100\n")
    expected[position] = 100
  }

  property = property_of(blocks[rng.below(blocks.size)], check + "assert 0 == 1")
  failure = property.replay(expected.map(least => Choice(least + rng.below(156))))
  shrunk = shrink(property, failure, 1199)
  expect shrunk.run.example == expected and shrunk.is_complete
}

// A part of a record: a list of `fewest` cells, or up to three more.
fn short_list(counter: Str, fewest: Int) -> Text {
  "n = draw 3\nn = n + {fewest}\n{repeated(counter, "n", cell)}"
}

// Shrinks 1,000 records, each made by the lines in `record`, with fewer edits than that.
fn expect_records_shrink(record: Str, seed: Int) {
  generator = "fn main\n{repeated("i", "1000", "call record")}fn record\n{record}{row_and_cell}"
  property = property_of(generator, large_items_check(1), 1_000_000)
  failure = search.search(property, seed, 100).found else panic("no failure was found")
  shrunk = shrink(property, failure, 999)
  expect shrunk.is_complete
    and shrunk.run.tape == List.filled(shrunk.run.tape.size - 1, Choice(0)) + [Choice(900)]
}

test "whatever a record holds, a fixed number of them takes few edits" (seed: Int) {
  var rng = random.new(seed), record = ""
  for part in 0..1 + rng.below(3) {
    size = 1 + rng.below(12)
    record.add(match rng.below(3) {
      0 => cell.repeat(size)
      1 => "call row {size}\n"
      else => short_list("i{part}", size)
    })
  }

  expect_records_shrink(record, seed)
}

test "records take few edits even if their lists can't be shortened until the items are lowered" {
  expect_records_shrink(short_list("i", 10), seed: 13)
  expect_records_shrink(short_list("i", 9) + "call row 12\n", seed: 17)
}

// Calls that only one kind of edit can simplify

// Seven draws that have to be 1 to 7, so that no shorter run of their choices can be changed.
fn locked_draws() -> Text {
  List.filled_by(7, i => "x = draw 9\nassume x == {i + 1}\n").join("")
}

const key: List<Choice> = [1, 2, 3, 4, 5, 6, 7]

test "a call with many choices is deleted whole" {
  generator = "fn main\nagain:\nmore = call element\nif more == 1 goto again\n"
    + "fn element\n{locked_draws()}x = draw 9\nemit x\nmore = draw 1\nreturn more"
  expect shrunk_tape(generator, last_is_not_seven, key + [3, 1] + key + [7, 0]) == key + [7, 0]
}

test "a call with many choices is replaced by zeros" {
  generator = "fn main\ncall part\nx = draw 9\nemit x\n"
    + "fn part\nx = draw 1\nif x == 0 goto simple\n{locked_draws()}return\n"
    + "simple:\nx = draw 9\ny = draw 9\nx = x + y\nassume x == 0"
  expect shrunk_tape(generator, last_is_not_seven, [Choice(1)] + key + [7]) == [0, 0, 0, 7]
}
