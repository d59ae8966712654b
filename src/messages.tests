import random

fn message_of(stream: [u8]) -> List<u8> {
  var last_line = LastLine()
  last_line.add(stream)
  last_line.message()
}

test "the message is the last line that isn't blank, trimmed" {
  expect message_of("trying 1\n  sum is 5 \r\n\n \t\r\n") == "sum is 5"
  expect message_of("first\nno  line  feed") == "no  line  feed"
  expect message_of("").is_empty() and message_of(" \n\n ").is_empty()
}

test "it's trimmed first, and then cut to 200 bytes" {
  (spaces, start) = (" ".repeat(500), "x".repeat(190))
  expect message_of(spaces + "y".repeat(201)) == "y".repeat(200)
  expect message_of("{start}{spaces}\n{spaces}") == start
  expect message_of("{start}{spaces}y") == start + " ".repeat(10)
}

test "the cut doesn't split a character" {
  expect message_of("é".repeat(150)) == "é".repeat(100)
  expect message_of("x" + "é".repeat(150)) == "x" + "é".repeat(99)
}

test "however the stream arrives, its message is the one that the whole text has" (seed: Int) {
  var rng = random.new(seed), text = ""
  for _ in 0..rng.below(12) {
    piece = ["\n", "\n", " ", "\t", "\r", "a", "b", "é", "€"][rng.below(9)]
    text.add(piece.repeat([1, 1, 2, 66, 99, 198, 199, 200][rng.below(8)]))
  }

  var last_line = LastLine(), at = 0
  while at < text.size {
    chunk = text.bytes[at..].first_items(1 + rng.below(300))
    last_line.add(chunk)
    at += chunk.size
  }

  lines = text.split('\n').map(line => line.trim())
  expect last_line.message() == (lines.last_where(line => line != "") else "").first_bytes(200)
}

expect label("too large: 900") == "too large" and label("sum is 12: no") == "sum is "
expect label("lost") == "lost" and label("7 is odd") == "" and label("") == ""
