fn main
  n = draw 100000
again:
  if n == 0 goto done
  call number
  n = n - 1
  goto again
done:
fn number
  x = draw 1000
  emit x
