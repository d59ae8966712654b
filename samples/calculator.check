# Tests a calculator on expression.gen's text. It has a bug: it refuses to divide by the digit 0,
# but not by an expression whose value is 0.
fn main
  position = alloc 1
  call evaluate position

fn evaluate position
  first = call next position
  if first == '(' goto pair
  value = first - '0'
  return value
pair:
  left = call evaluate position
  operator = call next position
  at = load position
  right_begins = item at
  right = call evaluate position
  close = call next position
  assert close == ')'
  if operator == '/' goto divide
  value = left + right
  return value
divide:
  assume right_begins != '0'
  value = left / right
  return value

# Returns the character at the position that a cell holds, and moves past it.
fn next position
  at = load position
  character = item at
  at = at + 1
  store position at
  return character
