# A list of numbers from 0 to 1000, with 19 of them on average.
fn main
again:
  more = call element
  if more != 0 goto again

# Emits a number, or returns 0 to end the list. Since 0 is the simplest choice, lists shrink.
fn element
  more = draw 19
  if more == 0 goto done
  number = draw 1000
  emit number
done:
  return more
