fn main
  n = size
again:
  if i == n goto done
  x = item i
  s = s + x
  i = i + 1
  goto again
done:
  assert s < 65536
