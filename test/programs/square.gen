fn main
  n = draw 40
again:
  if i == n goto done
  call row n
  i = i + 1
  goto again
done:
fn row n
again:
  if i == n goto done
  call cell
  i = i + 1
  goto again
done:
fn cell
  x = draw 1000
  emit x
