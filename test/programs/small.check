fn main
  n = size
again:
  if i == n goto done
  x = item i
  assert x < 900
  i = i + 1
  goto again
done:
