# Tests a running total that has a bug: it's kept in 12 bits, so it wraps at 2048.
fn main
  count = size
again:
  if i == count goto done
  number = item i
  exact = exact + number
  total = call add_12_bits total number
  i = i + 1
  goto again
done:
  assert total == exact  # the total is right

fn add_12_bits a b
  sum = a + b
  sum = sum + 2048
  sum = sum & 4095
  sum = sum - 2048
  return sum
