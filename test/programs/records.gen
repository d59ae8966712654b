fn main
again:
  call record
  i = i + 1
  if i < 20 goto again
fn record
again:
  x = draw 1000
  emit x
  i = i + 1
  if i < 8 goto again
