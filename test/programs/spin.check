fn main
  left = size
again:
  if left == 0 goto done
  left = left - 1
  number = item left
  total = total + number
  goto again
done:
  if total >= 30000 goto done
