fn main
  left = size
again:
  if left == 0 goto done
  left = left - 1
  number = item left
  if number < 950 goto again
  seen = seen + 1
  goto again
done:
  assert seen < 2
