# A list of up to 100 numbers from -1000 to 1000, whose length is drawn first.
fn main
  left = draw 100
again:
  if left == 0 goto done
  number = call signed 1000
  emit number
  left = left - 1
  goto again
done:

fn signed limit
  number = draw limit
  is_negative = draw 1
  if is_negative == 0 goto done
  number = 0 - number
done:
  return number
