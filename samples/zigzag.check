# Tests that zigzag decoding undoes zigzag encoding. This one has no bug.
fn main
  count = size
again:
  if i == count goto done
  number = item i
  code = call encode number
  assert code >= 0
  decoded = call decode code
  assert decoded == number
  i = i + 1
  goto again
done:

fn encode number
  sign = number >> 63
  code = number << 1
  code = code ^ sign
  return code

fn decode code
  sign = code & 1
  sign = 0 - sign
  number = code >> 1
  number = number ^ sign
  return number
